// Recovers the day from the positions of the wheels in sight alone.
//
// Any four untouched wheels give the true day, by the Chinese remainder theorem. There are 210 sets
// of four, but ten are enough. Take the wheels in sight as pairs: there are two more pairs than the
// limit on nudges, so two of them are whole. So each two pairs form a panel, each panel proposes a
// day, and a day wins if the wheels in sight that are against it are within the limit.
part proofs/panels

import ./distance
import ./limits
import ./sight { Sight }
import ./vote
import ./wheels { Day, Wheel, calendar_days, needed_wheels, spare_wheels, wheel_count }

// A wheel is a culprit if its offset isn't 0. The offsets are in the order of `Wheel`.
pub data Reading { day: Day, offsets: [Int; wheel_count] }

// Returns none if no day fits, as none does with too few wheels in sight.
pub fn read(sight: Sight) -> Reading? uses nothing {
  claim every day: Day {
    if limits.fits(sight, day) { result is some(reading) and reading.day == day }
  }

  claim if result is some(reading) { limits.fits(sight, reading.day) }
  claim if result is some(reading) {
    every wheel: Wheel {
      reading.offsets[Int(wheel)] == sight.offset(wheel, reading.day)
    }
  }

  claim never panics
  claim terminates
  claim vote.wheels_against.calls.size <= 10  // It puts at most ten days to the vote.

  day = try find_day(sight)
  var offsets = [0; wheel_count]
  for at, wheel in Wheel.all { offsets[at] = sight.offset(wheel, day) }
  Reading { day, offsets }
}

// The panel's wheels come back to the same positions every `period` days. A wheel's weight leaves a
// remainder of 1 on that wheel, and of 0 on the other three.
pub type Panel {
  pub readonly wheels: [Wheel; needed_wheels],
  weights: [u32; needed_wheels],
  period: u32,
} where weights_are_right(wheels, weights, period)

type Panels = List<Panel> where it.size <= 10

// Each set of covered wheels has its panels. The build tests that they're enough.
type PanelTable { by_cover: List<Panels> }
  where by_cover.size == 1 << wheel_count,
    every covered_bits in 0..1 << wheel_count { are_enough(by_cover[covered_bits], covered_bits) }

// A set of wheels, as a number with a bit for each.
type WheelSet = Int where 0 <= it < 1 << wheel_count

fn covered_set(sight: Sight) -> WheelSet {
  claim every wheel: Wheel { is_in(result, wheel) == sight.is_covered(wheel) }

  var set = 0
  for at, wheel in Wheel.all { set += Int(sight.is_covered(wheel)) << at }
  set
}

fn is_in(set: WheelSet, wheel: Wheel) -> Bool { (set >> Int(wheel)) & 1 == 1 }

// The build works out the panels for each set of covered wheels, so that a reading needn't.
const panel_table = PanelTable {
  by_cover: List.filled_by(1 << wheel_count, covered_bits => panels_of_two_pairs(covered_bits)),
}

const panels_with_all_in_sight = panel_table.by_cover[0]

pub fn panels(sight: Sight) -> [Panel] {
  claim result.size <= 10

  panel_table.by_cover[covered_set(sight)]
}

// An odd last wheel is in no panel.
fn panels_of_two_pairs(covered_bits: WheelSet) -> Panels {
  var found = List<Panel>()
  wheels = Wheel.all.filter(wheel => not is_in(covered_bits, wheel))
  for second in 2..wheels.size - 1 by 2 {
    for first in 0..second by 2 {
      found.push(Panel([wheels[first], wheels[first + 1], wheels[second], wheels[second + 1]]))
    }
  }

  found
}

fn Panel.new(wheels: [Wheel; needed_wheels]) -> Panel {
  var period = 1, weights = [u32(0); needed_wheels]
  for wheel in wheels { period *= wheel.teeth }
  for at, wheel in wheels { weights[at] = weight(wheel, period) }
  Panel { wheels, weights, period: u32(period) }
}

// This only runs when the program is built, so it can try each multiple in turn.
fn weight(wheel: Wheel, period: Int) -> u32 {
  others = period / wheel.teeth
  for multiple in others..period by others {
    if multiple % wheel.teeth == 1 { return u32(multiple) }
  }

  panic("two wheels' tooth counts share a factor")
}

// All four of the panel's wheels are in sight, and where this day would put them.
pub spec fn Panel.supports(self, sight: Sight, day: Day) -> Bool {
  every wheel in @wheels { sight.position(wheel) == day % wheel.teeth }
}

// Returns the day that puts the panel's wheels where they are, unless it's beyond the calendar.
pub fn Panel.proposal(self, sight: Sight) -> Day? {
  claim every day: Day { (result == day) == @supports(sight, day) }

  claim never panics

  // The weights are right, so the sum's remainder is the one day that these four wheels show.
  proof supported_day_is_the_remainder(self, sight)
  proof remainder_fits_each_wheel(self, sight)
  proof sum_fits(self, sight)
  var sum: u32 = 0
  for at, wheel in @wheels { sum += @weights[at] * u32(try sight.position(wheel)) }
  Day.of(sum % @period)
}

// Returns the day that fits within the limit, or none if there's no such day.
fn find_day(sight: Sight) -> Day? {
  claim if result is some(day) { limits.fits(sight, day) }
  claim every day: Day {
    if limits.fits(sight, day) { result == day }
  }

  claim never allocates

  proof some_panel_is_untouched(sight)

  // The compiler unrolls the vote on a constant list, which makes `trials` a sixth quicker.
  if sight.cover_count() == 0 { return first_winner(panels_with_all_in_sight, sight) }
  first_winner(panels(sight), sight)
}

inline fn first_winner(voting: [Panel], sight: Sight) -> Day? {
  limit = limits.nudge_limit(sight)
  for panel in voting {
    if panel.proposal(sight) is some(day) and vote.wheels_against(sight, day) <= limit {
      proof distance.no_other_day_fits(sight, day)
      return day
    }
  }

  none
}
