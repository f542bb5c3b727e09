// This isn't in src/helpers.tests, because exhaustive.stet needs it too, and can't import that.
import /src/wheels { Wheel }

// The wheels whose bits are set, in wheel order. Mercury's is the lowest bit.
pub fn wheels_in(bits: Int) -> List<Wheel> {
  Wheel.all.filter(wheel => (bits >> Int(wheel)) & 1 == 1)
}

// All 1,024 sets of wheels, from none to all ten.
pub fn every_wheel_set() -> List<List<Wheel>> { List.filled_by(1 << 10, bits => wheels_in(bits)) }
