// What can be seen of an orrery. This is what keeps a covered wheel secret: `Sight.of` leaves its
// position behind, and the reader and all that's printed work from a Sight, never from the Orrery.
import ./orrery { Orrery }
import ./wheels { Day, Wheel, WheelCount, wheel_count }

// Each wheel's tooth, or `cover_marker` if it's covered, in the order of `Wheel`.
pub type Sight { positions: [u8; wheel_count] }
  claim every wheel: Wheel {
    @positions[Int(wheel)] < wheel.teeth or @positions[Int(wheel)] == cover_marker
  }

// No wheel has this tooth. It makes the vote quicker than optional positions do.
const cover_marker: u8 = 255

pub fn Sight.of(orrery: Orrery) -> Sight {
  claim every wheel: Wheel {
    result.position(wheel) == if orrery.is_covered(wheel) { none } else { orrery.position(wheel) }
  }

  claim never panics

  var positions = orrery.positions
  for at in 0..wheel_count {
    if orrery.cover_flags[at] { positions[at] = cover_marker }
  }

  Sight { positions }
}

// Takes each wheel's tooth, or none if it's covered.
pub fn Sight.showing(shown: [Int?]) -> Sight {
  proved require shown.size == wheel_count
  proved require every wheel: Wheel {
    if shown[Int(wheel)] is some(tooth) { 0 <= tooth < wheel.teeth }
  }

  claim every wheel: Wheel { result.position(wheel) == shown[Int(wheel)] }

  var positions = [cover_marker; wheel_count]
  for at in 0..wheel_count {
    if shown[at] is some(tooth) { positions[at] = u8(tooth) }
  }

  Sight { positions }
}

pub fn Sight.position(self, wheel: Wheel) -> Int? {
  if @is_covered(wheel) { none } else { Int(@positions[Int(wheel)]) }
}

pub fn Sight.is_covered(self, wheel: Wheel) -> Bool { @positions[Int(wheel)] == cover_marker }

pub fn Sight.cover_count(self) -> WheelCount { Wheel.all.count(wheel => @is_covered(wheel)) }

pub fn Sight.wheels_in_sight(self) -> WheelCount { wheel_count - @cover_count() }

// The wheel is in sight, and is where this day would put it.
pub fn Sight.agrees_with(self, wheel: Wheel, day: Day) -> Bool {
  @positions[Int(wheel)] == day % wheel.teeth
}

// The wheel is in sight, and isn't where this day would put it.
pub fn Sight.is_against(self, wheel: Wheel, day: Day) -> Bool {
  @position(wheel) is some(tooth) and tooth != day % wheel.teeth
}

// How many teeth the wheel is ahead of where this day would put it, or behind if that's negative.
// It goes the shorter way round, and forward on a tie. It's 0 for a covered wheel.
pub fn Sight.offset(self, wheel: Wheel, day: Day) -> Int {
  claim if @position(wheel) is some(tooth) { (day + result).floor_mod(wheel.teeth) == tooth }
  claim -wheel.teeth < 2 * result <= wheel.teeth
  claim (result != 0) == @is_against(wheel, day)

  tooth = @position(wheel) else return 0
  wheel.shorter_turn(day % wheel.teeth, tooth)
}
