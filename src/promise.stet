// The spec's promises, from the player's side: crank to a day, nudge some wheels and hand it back.
// They have their own numbers and arithmetic, so that a change to the code's can't weaken them.
import ./reader { Reading }
import ./wheels { Day, Nudge, Orrery, Wheel, total_turn }

pub proof fn untouched_reads_back(day: Day) {
  claim reader.read(Orrery.cranked_to(day)) == Reading { day, offsets: [0; 10] }
}

// There may be any number of nudges, of any size, as long as at most three wheels end up moved.
pub proof fn three_wheels_are_put_right(day: Day, nudges: [Nudge]) {
  require Wheel.all.count(wheel => total_turn(nudges, wheel) % wheel.teeth != 0) <= 3
  claim reader.read(Orrery.cranked_to(day).after(nudges)) is some(reading)
    and reading.day == day
    and every wheel: Wheel {
      reading.offsets[Int(wheel)] == shorter_way(total_turn(nudges, wheel), wheel)
    }

  orrery = Orrery.cranked_to(day).after(nudges)
  prove every wheel: Wheel {
    orrery.offset(wheel, day) == shorter_way(total_turn(nudges, wheel), wheel)
  } by {
    offset_is_the_shorter_way(orrery, wheel, day, total_turn(nudges, wheel))
  }

  count_same(
    Wheel.all,
    wheel => orrery.position(wheel) != day % wheel.teeth,
    wheel => total_turn(nudges, wheel) % wheel.teeth != 0,
  )
  prove orrery.wheels_against(day) <= 3
}

proof fn offset_is_the_shorter_way(orrery: Orrery, wheel: Wheel, day: Day, teeth: Int) {
  require orrery.position(wheel) == (day % wheel.teeth + teeth).floor_mod(wheel.teeth)
  claim orrery.offset(wheel, day) == shorter_way(teeth, wheel)
}

// The movement that a turn of this many teeth comes to. It's 0 just for whole turns.
spec fn shorter_way(teeth: Int, wheel: Wheel) -> Int {
  claim (result == 0) == (teeth % wheel.teeth == 0)
  claim if -wheel.teeth < 2 * teeth <= wheel.teeth { result == teeth }

  forward = teeth.floor_mod(wheel.teeth)
  back = wheel.teeth - forward
  if forward <= back { forward } else { -back }
}

pub proof fn no_date_means_that_none_fits(orrery: Orrery) {
  claim (reader.read(orrery) is none) == every day: Day {
    Wheel.all.count(wheel => orrery.positions[Int(wheel)] != day % wheel.teeth) > 3
  }
}

// This would fail if an Orrery remembered its day, and the reader looked.
pub proof fn only_the_positions_matter(a: Orrery, b: Orrery) {
  require a.positions == b.positions
  claim reader.read(a) == reader.read(b)
}
