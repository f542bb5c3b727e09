import ./orrery { Nudge, Orrery }
import ./wheels { Wheel }

// Covers just these wheels. A generated Orrery nearly always has some covered, so tests also try it
// with none.
pub fn with_covers(orrery: Orrery, covers: [Wheel]) -> Orrery {
  var changed = orrery
  changed.uncover(Wheel.all)
  changed.cover(covers)
  changed
}

pub type FewNudges = List<Nudge> where it.size <= 3

// Turns the wheel a tooth at a time, both ways at once, until one of them gets there. Returns that
// nudge, and the line that `set` should give for it.
pub fn walk(wheel: Wheel, from: Int, to: Int) -> (Nudge, Text) {
  var steps = 0, ahead = from, behind = from
  while ahead != to and behind != to {
    steps += 1
    ahead = if ahead == wheel.teeth - 1 { 0 } else { ahead + 1 }
    behind = if behind == 0 { wheel.teeth - 1 } else { behind - 1 }
  }

  nudge = Nudge { wheel, teeth: if ahead == to { steps } else { -steps } }
  if steps == 0 { return (nudge, "{wheel.title} was already at {to}.") }

  distance = if steps == 1 { "1 tooth" } else { "{steps} teeth" }
  direction = if ahead == to { "forward" } else { "back" }
  (nudge, "{wheel.title} moved {distance} {direction}, from {from} to {to}.")
}
