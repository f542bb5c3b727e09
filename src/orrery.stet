// The machine: where a day puts its wheels, and what nudging, setting and covering do to them.
import ./wheels { Day, Wheel, wheel_count }

// The tooth that each wheel is on, and whether it's covered, in the order of `Wheel`. An Orrery
// keeps no other record of its day, so nothing that's handed one can peek.
pub type Orrery {
  pub readonly positions: [u8; wheel_count],
  pub readonly cover_flags: [Bool; wheel_count] = [false; wheel_count],
}
  claim every wheel: Wheel { @positions[Int(wheel)] < wheel.teeth }

pub fn Orrery.cranked_to(day: Day) -> Orrery {
  claim every wheel: Wheel { result.position(wheel) == day % wheel.teeth }
  claim every wheel: Wheel { not result.is_covered(wheel) }
  claim never panics

  var positions = [u8(0); wheel_count]
  for wheel in Wheel.all { positions[Int(wheel)] = u8(day % wheel.teeth) }
  Orrery { positions }
}

pub fn Orrery.position(self, wheel: Wheel) -> Int { @positions[Int(wheel)] }

pub fn Orrery.is_covered(self, wheel: Wheel) -> Bool { @cover_flags[Int(wheel)] }

// Turns one wheel by itself. A negative number of teeth turns it back.
pub fn Orrery.nudge(edit self, wheel: Wheel, teeth: Int) {
  claim (@position(wheel) - (old self).position(wheel) - teeth) % wheel.teeth == 0
  claim every other: Wheel {
    other == wheel or @position(other) == (old self).position(other)
  }

  claim @cover_flags == old @cover_flags

  // Whole turns are dropped first, so that a huge nudge can't overflow the sum.
  ahead = @position(wheel) + teeth.floor_mod(wheel.teeth)
  @positions[Int(wheel)] = u8(if ahead < wheel.teeth { ahead } else { ahead - wheel.teeth })
}

pub data Nudge { wheel: Wheel, teeth: Int }

// How many teeth these nudges turn the wheel in all.
pub spec fn total_turn(nudges: [Nudge], wheel: Wheel) -> Int {
  nudges.sum(nudge => if nudge.wheel == wheel { nudge.teeth } else { 0 })
}

pub fn Orrery.after(self, nudges: [Nudge]) -> Orrery {
  claim every wheel: Wheel {
    result.position(wheel) == (@position(wheel) + total_turn(nudges, wheel)).floor_mod(wheel.teeth)
  }

  claim result.cover_flags == @cover_flags
  claim never panics

  var nudged = self
  for done, nudge in nudges {
    invariant every wheel: Wheel {
      nudged.position(wheel)
        == (@position(wheel) + total_turn(nudges[..done], wheel)).floor_mod(wheel.teeth)
    }

    nudged.nudge(nudge.wheel, nudge.teeth)
  }

  nudged
}

// A wheel, and the tooth to put it on.
pub data Placement { wheel: Wheel, tooth: Int } where 0 <= tooth < wheel.teeth

// The last tooth that these placements give the wheel, or none if they don't name it.
pub spec fn last_tooth(placements: [Placement], wheel: Wheel) -> Int? {
  last = placements.last() else return none
  if last.wheel == wheel {
    last.tooth
  } else {
    last_tooth(placements[..placements.size - 1], wheel)
  }
}

// Turns each wheel straight to its tooth. If a wheel comes twice, its last tooth counts.
pub fn Orrery.set(edit self, placements: [Placement]) {
  claim every wheel: Wheel {
    @position(wheel) == (last_tooth(placements, wheel) else (old self).position(wheel))
  }

  claim @cover_flags == old @cover_flags
  claim never panics

  for placement in placements { @positions[Int(placement.wheel)] = u8(placement.tooth) }
}

pub fn Orrery.cover(edit self, wheels: [Wheel]) {
  claim @positions == old @positions
  claim every wheel: Wheel {
    @is_covered(wheel) == ((old self).is_covered(wheel) or wheels.has(wheel))
  }

  for wheel in wheels { @cover_flags[Int(wheel)] = true }
}

pub fn Orrery.uncover(edit self, wheels: [Wheel]) {
  claim @positions == old @positions
  claim every wheel: Wheel {
    @is_covered(wheel) == ((old self).is_covered(wheel) and not wheels.has(wheel))
  }

  for wheel in wheels { @cover_flags[Int(wheel)] = false }
}
