// The machine: its wheels, where a day puts them, what a nudge does, and what a cover hides.

// No two tooth counts share a factor. The four smallest multiply to 3,728,745, which is more than
// the days in the calendar, so any four wheels determine the day, and the other six are spare.
pub table Wheel | teeth: Teeth | title: Str {
  mercury       | 41           | "Mercury"
  venus         | 43           | "Venus"
  earth         | 45           | "Earth"
  mars          | 47           | "Mars"
  ceres         | 49           | "Ceres"
  jupiter       | 52           | "Jupiter"
  saturn        | 53           | "Saturn"
  uranus        | 59           | "Uranus"
  neptune       | 61           | "Neptune"
  pluto         | 67           | "Pluto"
}

pub type Teeth = Int where 41 <= it <= 67

pub const wheel_count = 10
pub const needed_wheels = 4
pub const spare_wheels = wheel_count - needed_wheels

pub type WheelCount = Int where 0 <= it <= wheel_count

// The days from 0001-01-01, which is day 0, to 9999-12-31.
pub const calendar_days = 3_652_059

pub type Day = Int where 0 <= it < calendar_days

// The tooth that each wheel is on, and whether it's covered, in the order of `Wheel`. An Orrery
// keeps no other record of its day, so nothing that's handed one can peek.
pub type Orrery {
  pub readonly positions: [u8; wheel_count],
  pub readonly covered: [Bool; wheel_count] = [false; wheel_count],
}
  claim every wheel: Wheel { @positions[Int(wheel)] < wheel.teeth }

pub fn Orrery.cranked_to(day: Day) -> Orrery {
  claim every wheel: Wheel { result.position(wheel) == day % wheel.teeth }
  claim every wheel: Wheel { not result.is_covered(wheel) }
  claim never panics

  var positions = [u8(0); wheel_count]
  for wheel in Wheel.all { positions[Int(wheel)] = u8(day % wheel.teeth) }
  Orrery { positions }
}

pub fn Orrery.position(self, wheel: Wheel) -> Int { @positions[Int(wheel)] }

pub fn Orrery.is_covered(self, wheel: Wheel) -> Bool { @covered[Int(wheel)] }

// Turns one wheel by itself. A negative number of teeth turns it back.
pub fn Orrery.nudge(edit self, wheel: Wheel, teeth: Int) {
  claim (@position(wheel) - (old self).position(wheel) - teeth) % wheel.teeth == 0
  claim every other: Wheel {
    other == wheel or @position(other) == (old self).position(other)
  }

  claim @covered == old @covered

  // Whole turns are dropped first, so that a huge nudge can't overflow the sum.
  ahead = @position(wheel) + teeth.floor_mod(wheel.teeth)
  @positions[Int(wheel)] = u8(if ahead < wheel.teeth { ahead } else { ahead - wheel.teeth })
}

pub data Nudge { wheel: Wheel, teeth: Int }

// How many teeth these nudges turn the wheel in all.
pub spec fn total_turn(nudges: [Nudge], wheel: Wheel) -> Int {
  nudges.sum(nudge => if nudge.wheel == wheel { nudge.teeth } else { 0 })
}

pub fn Orrery.after(self, nudges: [Nudge]) -> Orrery {
  claim every wheel: Wheel {
    result.position(wheel) == (@position(wheel) + total_turn(nudges, wheel)).floor_mod(wheel.teeth)
  }

  claim result.covered == @covered
  claim never panics

  var nudged = self
  for done, nudge in nudges {
    invariant every wheel: Wheel {
      nudged.position(wheel)
        == (@position(wheel) + total_turn(nudges[..done], wheel)).floor_mod(wheel.teeth)
    }

    nudged.nudge(nudge.wheel, nudge.teeth)
  }

  nudged
}

// A wheel, and the tooth to put it on.
pub data Placement { wheel: Wheel, tooth: Int } where 0 <= tooth < wheel.teeth

// The last tooth that these placements give the wheel, or none if they don't name it.
pub spec fn last_tooth(placements: [Placement], wheel: Wheel) -> Int? {
  last = placements.last() else return none
  if last.wheel == wheel {
    last.tooth
  } else {
    last_tooth(placements[..placements.size - 1], wheel)
  }
}

// Turns each wheel straight to its tooth. If a wheel comes twice, its last tooth counts.
pub fn Orrery.set(edit self, placements: [Placement]) {
  claim every wheel: Wheel {
    @position(wheel) == (last_tooth(placements, wheel) else (old self).position(wheel))
  }

  claim @covered == old @covered
  claim never panics

  for placement in placements { @positions[Int(placement.wheel)] = u8(placement.tooth) }
}

pub fn Orrery.cover(edit self, wheels: [Wheel]) {
  claim @positions == old @positions
  claim every wheel: Wheel {
    @is_covered(wheel) == ((old self).is_covered(wheel) or wheels.has(wheel))
  }

  for wheel in wheels { @covered[Int(wheel)] = true }
}

pub fn Orrery.uncover(edit self, wheels: [Wheel]) {
  claim @positions == old @positions
  claim every wheel: Wheel {
    @is_covered(wheel) == ((old self).is_covered(wheel) and not wheels.has(wheel))
  }

  for wheel in wheels { @covered[Int(wheel)] = false }
}

// What can be seen of an orrery: each wheel's tooth, or `hidden` if it's covered. Whatever is
// printed is made from this and not from the Orrery, so that it can't give a covered wheel away.
pub type Sight { positions: [u8; wheel_count] }
  claim every wheel: Wheel {
    @positions[Int(wheel)] < wheel.teeth or @positions[Int(wheel)] == hidden
  }

// No wheel has this tooth. It makes the vote quicker than optional positions do.
const hidden: u8 = 255

pub fn Orrery.sight(self) -> Sight {
  claim every wheel: Wheel {
    result.position(wheel) == if @is_covered(wheel) { none } else { @position(wheel) }
  }

  claim never panics

  var positions = @positions
  for at in 0..wheel_count {
    if @covered[at] { positions[at] = hidden }
  }

  Sight { positions }
}

pub data NoSuchTooth { wheel: Wheel }

pub fn Sight.showing(shown: [Int?; wheel_count]) -> Sight {
  claim fails == any wheel: Wheel {
    shown[Int(wheel)] is some(tooth) and not (0 <= tooth < wheel.teeth)
  }

  claim if succeeds {
    every wheel: Wheel { result.position(wheel) == shown[Int(wheel)] }
  }

  var positions = [hidden; wheel_count]
  for at, wheel in Wheel.all {
    tooth = shown[at] else continue
    if not (0 <= tooth < wheel.teeth) { fail NoSuchTooth { wheel } }
    positions[at] = u8(tooth)
  }

  Sight { positions }
}

pub fn Sight.position(self, wheel: Wheel) -> Int? {
  if @is_covered(wheel) { none } else { Int(@positions[Int(wheel)]) }
}

pub fn Sight.is_covered(self, wheel: Wheel) -> Bool { @positions[Int(wheel)] == hidden }

pub fn Sight.covered_count(self) -> WheelCount { Wheel.all.count(wheel => @is_covered(wheel)) }

pub fn Sight.wheels_in_sight(self) -> WheelCount { wheel_count - @covered_count() }

// The wheel is in sight, and is where this day would put it.
pub fn Sight.agrees_with(self, wheel: Wheel, day: Day) -> Bool {
  @positions[Int(wheel)] == day % wheel.teeth
}

// The wheel is in sight, and isn't where this day would put it.
pub fn Sight.is_against(self, wheel: Wheel, day: Day) -> Bool {
  @position(wheel) is some(tooth) and tooth != day % wheel.teeth
}

// How many teeth the wheel is ahead of where this day would put it, or behind if that's negative.
// It goes the shorter way round, and forward on a tie. It's 0 for a covered wheel.
pub fn Sight.offset(self, wheel: Wheel, day: Day) -> Int {
  claim if @position(wheel) is some(tooth) { (day + result).floor_mod(wheel.teeth) == tooth }
  claim -wheel.teeth < 2 * result <= wheel.teeth
  claim (result != 0) == @is_against(wheel, day)

  tooth = @position(wheel) else return 0
  wheel.shorter_turn(day % wheel.teeth, tooth)
}

// How many teeth the wheel turns from one tooth to another, by the shorter way and forward on a
// tie. It's negative if that's back.
pub fn Wheel.shorter_turn(self, from: Int, to: Int) -> Int {
  require 0 <= from < @teeth, 0 <= to < @teeth
  claim (from + result).floor_mod(@teeth) == to
  claim -@teeth < 2 * result <= @teeth

  gap = to - from
  ahead = if gap < 0 { gap + @teeth } else { gap }
  if 2 * ahead > @teeth { ahead - @teeth } else { ahead }
}
