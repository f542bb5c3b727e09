import ./wheels { Orrery, Wheel }

// Covers just the wheels whose bits are set. A generated Orrery nearly always has some covered, so
// tests also try it with none.
pub fn with_covers(orrery: Orrery, covered: Int) -> Orrery {
  var changed = orrery
  for at, wheel in Wheel.all { changed.set_covered([wheel], (covered >> at) & 1 == 1) }
  changed
}
