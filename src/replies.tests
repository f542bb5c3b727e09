import ./helpers { walk }
import ./orrery { Orrery, Placement }

test "set words each move from any tooth to any other" {
  for wheel in Wheel.all {
    var before = Orrery.cranked_to(0), after = Orrery.cranked_to(0)
    for from in 0..wheel.teeth {
      for to in 0..wheel.teeth {
        before.set([Placement { wheel, tooth: from }])
        after.set([Placement { wheel, tooth: to }])
        expect move_line(Sight.of(before), Sight.of(after), wheel) == walk(wheel, from, to).1
      }
    }
  }
}
