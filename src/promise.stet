// The spec's promises, from the player's side: crank to a day, nudge some wheels and hand it back.
// They have their own numbers and arithmetic, so that a change to the code's can't weaken them.
import ./reader { Reading }
import ./wheels { Day, Nudge, Orrery, Sight, Wheel, total_turn }

pub proof fn untouched_reads_back(day: Day) {
  claim reader.read(Orrery.cranked_to(day).sight()) == Reading { day, offsets: [0; 10] }
}

// There may be any number of nudges, of any size, as long as at most three wheels end up moved.
pub proof fn three_wheels_are_put_right(day: Day, nudges: [Nudge]) {
  require Wheel.all.count(wheel => total_turn(nudges, wheel) % wheel.teeth != 0) <= 3
  claim reader.read(Orrery.cranked_to(day).after(nudges).sight()) is some(reading)
    and reading.day == day
    and every wheel: Wheel {
      reading.offsets[Int(wheel)] == shorter_way(total_turn(nudges, wheel), wheel)
    }

  sight = Orrery.cranked_to(day).after(nudges).sight()
  prove every wheel: Wheel {
    sight.offset(wheel, day) == shorter_way(total_turn(nudges, wheel), wheel)
  } by {
    offset_is_the_shorter_way(sight, wheel, day, total_turn(nudges, wheel))
  }

  count_same(
    Wheel.all,
    wheel => sight.is_against(wheel, day),
    wheel => total_turn(nudges, wheel) % wheel.teeth != 0,
  )
  prove sight.wheels_against(day) <= 3
}

proof fn offset_is_the_shorter_way(sight: Sight, wheel: Wheel, day: Day, teeth: Int) {
  require sight.position(wheel) == (day % wheel.teeth + teeth).floor_mod(wheel.teeth)
  claim sight.offset(wheel, day) == shorter_way(teeth, wheel)
}

// The movement that a turn of this many teeth comes to. It's 0 just for whole turns.
spec fn shorter_way(teeth: Int, wheel: Wheel) -> Int {
  claim (result == 0) == (teeth % wheel.teeth == 0)
  claim if -wheel.teeth < 2 * teeth <= wheel.teeth { result == teeth }

  forward = teeth.floor_mod(wheel.teeth)
  back = wheel.teeth - forward
  if forward <= back { forward } else { -back }
}

pub proof fn no_date_means_that_none_fits(orrery: Orrery) {
  claim (reader.read(orrery.sight()) is none) == every day: Day {
    2 * Wheel.all.count(
      wheel => not orrery.covered[Int(wheel)] and orrery.positions[Int(wheel)] != day % wheel.teeth
    ) + Wheel.all.count(wheel => orrery.covered[Int(wheel)]) > 6
  }
}

// This would fail if an Orrery remembered its day, and the reader looked.
pub proof fn only_the_positions_matter(a: Orrery, b: Orrery) {
  require a.positions == b.positions, a.covered == b.covered
  claim reader.read(a.sight()) == reader.read(b.sight())
}
