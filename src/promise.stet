// The spec's promises, from the player's side: crank to a day, nudge some wheels, cover some and
// hand it back. They have their own numbers and arithmetic, so that a change to the code's can't
// weaken them.
import ./distance
import ./limits
import ./orrery { Nudge, Orrery, total_turn }
import ./reader { Reading }
import ./sight { Sight }
import ./vote
import ./wheels { Day, Wheel }

pub proof fn untouched_reads_back(day: Day) {
  claim reader.read(Sight.of(Orrery.cranked_to(day))) == Reading { day, offsets: [0; 10] }
}

fn handed_back(day: Day, nudges: [Nudge], covers: [Wheel]) -> Sight {
  claim every wheel: Wheel {
    result.position(wheel)
      == if covers.has(wheel) {
        none
      } else {
        (day % wheel.teeth + total_turn(nudges, wheel)).floor_mod(wheel.teeth)
      }
  }

  claim never panics

  var orrery = Orrery.cranked_to(day).after(nudges)
  orrery.cover(covers)
  Sight.of(orrery)
}

spec fn is_moved_in_sight(wheel: Wheel, nudges: [Nudge], covers: [Wheel]) -> Bool {
  not covers.has(wheel) and total_turn(nudges, wheel) % wheel.teeth != 0
}

// There may be any number of nudges, of any size, as long as twice the wheels in sight that end up
// moved, plus the covered ones, come to six or less. With no covers, that's three wheels.
pub proof fn six_spares_are_put_right(day: Day, nudges: [Nudge], covers: [Wheel]) {
  require 2 * Wheel.all.count(wheel => is_moved_in_sight(wheel, nudges, covers))
      + Wheel.all.count(wheel => covers.has(wheel))
    <= 6
  claim reader.read(handed_back(day, nudges, covers)) is some(reading)
    and reading.day == day
    and every wheel: Wheel {
      reading.offsets[Int(wheel)]
        == if covers.has(wheel) { 0 } else { shorter_way(total_turn(nudges, wheel), wheel) }
    }

  sight = handed_back(day, nudges, covers)
  prove every wheel: Wheel {
    if not covers.has(wheel) {
      sight.offset(wheel, day) == shorter_way(total_turn(nudges, wheel), wheel)
    }
  } by {
    offset_is_the_shorter_way(sight, wheel, day, total_turn(nudges, wheel))
  }

  count_same(
    Wheel.all,
    wheel => sight.is_against(wheel, day),
    wheel => is_moved_in_sight(wheel, nudges, covers),
  )
  count_same(Wheel.all, wheel => sight.is_covered(wheel), wheel => covers.has(wheel))
  prove limits.fits(sight, day)
}

proof fn offset_is_the_shorter_way(sight: Sight, wheel: Wheel, day: Day, teeth: Int) {
  require sight.position(wheel) == (day % wheel.teeth + teeth).floor_mod(wheel.teeth)
  claim sight.offset(wheel, day) == shorter_way(teeth, wheel)
}

// The movement that a turn of this many teeth comes to. It's 0 just for whole turns.
spec fn shorter_way(teeth: Int, wheel: Wheel) -> Int {
  claim (result == 0) == (teeth % wheel.teeth == 0)
  claim if -wheel.teeth < 2 * teeth <= wheel.teeth { result == teeth }

  forward = teeth.floor_mod(wheel.teeth)
  back = wheel.teeth - forward
  if forward <= back { forward } else { -back }
}

spec fn count_covered(sight: Sight) -> Int {
  Wheel.all.count(wheel => sight.position(wheel) is none)
}

// The wheels in sight that must have been nudged, if this is the true day.
spec fn count_nudged(sight: Sight, day: Day) -> Int {
  Wheel.all.count(wheel => sight.position(wheel) is some(tooth) and tooth != day % wheel.teeth)
}

proof fn counts_agree(sight: Sight, day: Day) {
  claim count_covered(sight) == sight.cover_count()
  claim count_nudged(sight, day) == vote.wheels_against(sight, day)
}

proof fn limits_agree(sight: Sight) {
  claim every day: Day {
    limits.fits(sight, day) == (2 * count_nudged(sight, day) + count_covered(sight) <= 6)
  } by {
    counts_agree(sight, day)
  }
}

pub proof fn no_date_means_that_none_fits(sight: Sight) {
  claim (reader.read(sight) is none)
    == every day: Day { 2 * count_nudged(sight, day) + count_covered(sight) > 6 }

  limits_agree(sight)
}

pub proof fn a_named_date_fits_four_wheels_or_more(sight: Sight) {
  claim if reader.read(sight) is some(reading) {
    10 - count_covered(sight) >= 4
      and count_nudged(sight, reading.day) <= (6 - count_covered(sight)) / 2
  }

  limits_agree(sight)
}

// `nudges_to_fool` is the number in the game's "It takes 4 wheels to fool it".
pub proof fn fewer_nudges_never_fool_it(sight: Sight, day: Day) {
  require reader.read(sight) is some(reading) and reading.day != day
  claim limits.nudges_to_fool(sight) == [4, 4, 3, 3, 2, 2, 1][count_covered(sight)]
  claim count_nudged(sight, day) >= limits.nudges_to_fool(sight)

  counts_agree(sight, day)
  if reader.read(sight) is some(reading) { distance.days_are_far_apart(sight, day, reading.day) }
}

// This would fail if a Sight remembered its day, or where a covered wheel stands.
pub proof fn only_the_positions_in_sight_matter(a: Orrery, b: Orrery) {
  require a.cover_flags == b.cover_flags
  require every at in 0..10 { a.cover_flags[at] or a.positions[at] == b.positions[at] }
  claim Sight.of(a) == Sight.of(b)
  claim reader.read(Sight.of(a)) == reader.read(Sight.of(b))
}
