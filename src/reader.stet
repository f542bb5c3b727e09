// Recovers the day from the wheels' positions alone.
//
// Any four untouched wheels give the true day, by the Chinese remainder theorem. There are 210 sets
// of four, but ten are enough. Take the wheels as five pairs: three nudges spoil at most three of
// them, which leaves two whole. So each two pairs form a panel, each panel proposes a day, and a
// day wins if at most three of all the wheels are against it.
part proofs/panels

import ./distance
import ./wheels { Day, Orrery, Wheel, calendar_days, needed_wheels, nudge_limit, wheel_count }

// A wheel is a culprit if its offset isn't 0. The offsets are in the order of `Wheel`.
pub data Reading { day: Day, offsets: [Int; wheel_count] }

// Returns none if no day fits.
pub fn read(orrery: Orrery) -> Reading? uses nothing {
  claim every day: Day {
    if orrery.wheels_against(day) <= nudge_limit { result is some(reading) and reading.day == day }
  }

  claim if result is some(reading) { orrery.wheels_against(reading.day) <= nudge_limit }
  claim if result is some(reading) {
    every wheel: Wheel {
      reading.offsets[Int(wheel)] == orrery.offset(wheel, reading.day)
    }
  }

  claim never panics
  claim terminates
  claim Orrery.wheels_against.calls.size <= 10  // It puts at most ten days to the vote.

  day = try find_day(orrery)
  var offsets = [0; wheel_count]
  for at, wheel in Wheel.all { offsets[at] = orrery.offset(wheel, day) }
  Reading { day, offsets }
}

// The panel's wheels come back to the same positions every `period` days. A wheel's weight leaves a
// remainder of 1 on that wheel, and of 0 on the other three.
pub type Panel {
  pub readonly wheels: [Wheel; needed_wheels],
  weights: [u32; needed_wheels],
  period: u32,
}

pub const panels: List<Panel> = panels_of_two_pairs()

fn panels_of_two_pairs() -> List<Panel> {
  var found = List<Panel>()
  wheels = Wheel.all
  for second in 2..wheel_count by 2 {
    for first in 0..second by 2 {
      found.push(Panel([wheels[first], wheels[first + 1], wheels[second], wheels[second + 1]]))
    }
  }

  found
}

fn Panel.new(wheels: [Wheel; needed_wheels]) -> Panel {
  var period = 1, weights = [u32(0); needed_wheels]
  for wheel in wheels { period *= wheel.teeth }
  for at, wheel in wheels { weights[at] = weight(wheel, period) }
  Panel { wheels, weights, period: u32(period) }
}

// This only runs when the program is built, so it can try each multiple in turn.
fn weight(wheel: Wheel, period: Int) -> u32 {
  others = period / wheel.teeth
  for multiple in others..period by others {
    if multiple % wheel.teeth == 1 { return u32(multiple) }
  }

  panic("two wheels' tooth counts share a factor")
}

// All four of the panel's wheels are where this day would put them.
pub spec fn Panel.supports(self, orrery: Orrery, day: Day) -> Bool {
  every wheel in @wheels { orrery.position(wheel) == day % wheel.teeth }
}

// Returns the day that puts the panel's wheels where they are, unless it's beyond the calendar.
pub fn Panel.proposal(self, orrery: Orrery) -> Day? {
  proved require panels.has(self)
  claim every day: Day { (result == day) == @supports(orrery, day) }

  claim never panics

  // The weights are right, so the sum's remainder is the one day that these four wheels show.
  proof panel_is_sound(self)
  proof supported_day_is_the_remainder(self, orrery)
  proof remainder_fits_each_wheel(self, orrery)
  var sum: u32 = 0
  for at, wheel in @wheels { sum += @weights[at] * u32(orrery.position(wheel)) }
  Day.of(sum % @period)
}

// Returns the day that at most three wheels are against, or none if there's no such day.
fn find_day(orrery: Orrery) -> Day? {
  claim if result is some(day) { orrery.wheels_against(day) <= nudge_limit }
  claim every day: Day {
    if orrery.wheels_against(day) <= nudge_limit { result == day }
  }

  claim never allocates

  proof some_panel_is_untouched(orrery)
  for panel in panels {
    if panel.proposal(orrery) is some(day) and orrery.wheels_against(day) <= nudge_limit {
      proof distance.no_other_day_fits(orrery, day)
      return day
    }
  }

  none
}
