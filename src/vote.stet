// Counts the wheels' votes on a day. A covered wheel has no vote.
import ./sight { Sight }
import ./wheels { Day, Wheel, WheelCount, wheel_count }

pub fn wheels_against(sight: Sight, day: Day) -> Int {
  claim result == Wheel.all.count(wheel => sight.is_against(wheel, day))
  claim sight.wheels_in_sight() - result
    == Wheel.all.count(wheel => sight.position(wheel) == day % wheel.teeth)

  proof every_wheel_votes(sight, day, wheel_count)
  var count = sight.wheels_in_sight()
  for wheel in Wheel.all { count -= Int(sight.agrees_with(wheel, day)) }
  count
}

// Each wheel is either covered, against the day or for it.
proof fn every_wheel_votes(sight: Sight, day: Day, first_wheels: WheelCount) {
  claim Wheel.all[..first_wheels].count(wheel => sight.is_covered(wheel))
      + Wheel.all[..first_wheels].count(wheel => sight.is_against(wheel, day))
      + Wheel.all[..first_wheels].count(wheel => sight.position(wheel) == day % wheel.teeth)
    == first_wheels
  decreases first_wheels

  if first_wheels > 0 { every_wheel_votes(sight, day, first_wheels - 1) }
}
