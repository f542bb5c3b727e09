// The gears: the ten wheels, their teeth, and the span of days that they can tell apart.

// No two tooth counts share a factor. The four smallest multiply to 3,728,745, which is more than
// the days in the calendar, so any four wheels determine the day, and the other six are spare.
pub table Wheel | teeth: Teeth | title: Str {
  mercury       | 41           | "Mercury"
  venus         | 43           | "Venus"
  earth         | 45           | "Earth"
  mars          | 47           | "Mars"
  ceres         | 49           | "Ceres"
  jupiter       | 52           | "Jupiter"
  saturn        | 53           | "Saturn"
  uranus        | 59           | "Uranus"
  neptune       | 61           | "Neptune"
  pluto         | 67           | "Pluto"
}

pub type Teeth = Int where 41 <= it <= 67

pub const wheel_count = 10
pub const needed_wheels = 4
pub const spare_wheels = wheel_count - needed_wheels

pub type WheelCount = Int where 0 <= it <= wheel_count

// The days from 0001-01-01, which is day 0, to 9999-12-31.
pub const calendar_days = 3_652_059

pub type Day = Int where 0 <= it < calendar_days

// How many teeth the wheel turns from one tooth to another, by the shorter way and forward on a
// tie. It's negative if that's back.
pub fn Wheel.shorter_turn(self, from: Int, to: Int) -> Int {
  require 0 <= from < @teeth, 0 <= to < @teeth
  claim (from + result).floor_mod(@teeth) == to
  claim -@teeth < 2 * result <= @teeth

  gap = to - from
  ahead = if gap < 0 { gap + @teeth } else { gap }
  if 2 * ahead > @teeth { ahead - @teeth } else { ahead }
}
