// Why nudges within the limit can't disguise a day: any two days differ on at least seven wheels.
import ./limits
import ./sight { Sight }
import ./vote
import ./wheels { Day, Wheel, wheel_count }

pub proof fn no_other_day_fits(sight: Sight, day: Day) {
  require limits.fits(sight, day)
  claim every other: Day {
    if limits.fits(sight, other) { other == day }
  } by {
    only_one_day_fits(sight, day, other)
  }
}

// No positions are within the limit of two different days.
pub proof fn only_one_day_fits(sight: Sight, a: Day, b: Day) {
  require limits.fits(sight, a), limits.fits(sight, b)
  claim a == b

  if a != b { days_are_far_apart(sight, a, b) }
}

pub proof fn days_are_far_apart(sight: Sight, a: Day, b: Day) {
  require a != b
  claim vote.wheels_against(sight, a) + vote.wheels_against(sight, b) + sight.cover_count() >= 7

  // A wheel in sight that's against neither day turns a whole number of times between them. Four
  // wheels like that would put the days further apart than the calendar is long.
  (early, late) = (min(a, b), max(a, b))
  others_divide_the_gap(sight, early, late, wheel_count)
  multiple_is_large(late - early, wheel_count)
}

proof fn others_divide_the_gap(sight: Sight, early: Day, late: Day, first_wheels: Int) {
  require early < late, 0 <= first_wheels <= wheel_count
  claim divisor_count(late - early, first_wheels)
      + Wheel.all[..first_wheels].count(wheel => sight.is_against(wheel, early))
      + Wheel.all[..first_wheels].count(wheel => sight.is_against(wheel, late))
      + Wheel.all[..first_wheels].count(wheel => sight.is_covered(wheel))
    >= first_wheels
  decreases first_wheels

  if first_wheels > 0 { others_divide_the_gap(sight, early, late, first_wheels - 1) }
}

// Counts the wheels, among the first few, that make a whole number of turns in this many days.
spec fn divisor_count(days: Int, first_wheels: Int) -> Int {
  claim 0 <= result <= max(first_wheels, 0)

  if not (0 < first_wheels <= wheel_count) { return 0 }
  divisor_count(days, first_wheels - 1) + Int(days % Wheel.all[first_wheels - 1].teeth == 0)
}

// The product of that many of the smallest tooth counts, up to four of them.
spec fn least_product(count: Int) -> Int {
  match count {
    0 => 1
    1 => 41
    2 => 41 * 43
    3 => 41 * 43 * 45
    else => 41 * 43 * 45 * 47
  }
}

proof fn multiple_is_large(days: Int, first_wheels: Int) {
  require days > 0, 0 <= first_wheels <= wheel_count
  claim days >= least_product(divisor_count(days, first_wheels))
  decreases first_wheels

  if first_wheels > 0 {
    last = Wheel.all[first_wheels - 1]
    if days % last.teeth == 0 {
      turns = days / last.teeth
      same_divisors(turns, last, first_wheels - 1)
      multiple_is_large(turns, first_wheels - 1)
    } else {
      multiple_is_large(days, first_wheels - 1)
    }
  }
}

proof fn same_divisors(turns: Int, wheel: Wheel, first_wheels: Int) {
  require turns > 0, 0 <= first_wheels <= Int(wheel)
  claim divisor_count(turns * wheel.teeth, first_wheels) == divisor_count(turns, first_wheels)
  decreases first_wheels

  if first_wheels > 0 {
    coprime(turns, wheel, Wheel.all[first_wheels - 1])
    same_divisors(turns, wheel, first_wheels - 1)
  }
}

// This is where it matters that no two tooth counts share a factor.
proof fn coprime(turns: Int, wheel: Wheel, other: Wheel) {
  require turns > 0, wheel != other
  claim ((turns * wheel.teeth) % other.teeth == 0) == (turns % other.teeth == 0)
}
