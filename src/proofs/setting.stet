// Why `set` is only a shorthand for nudging.
part of session

// Any nudges that take the named wheels to their teeth, and the others nowhere, leave the very
// same game as `set` does.
//
// This isn't a `proof fn`, because a claim can't call `obey`, which edits its game. So it makes the
// calls itself, and is proved always to return true. Nothing calls it.
pub fn setting_is_nudging(game: Session, placements: List<Placement>, nudges: List<Nudge>) -> Bool {
  proved require every wheel: Wheel {
    (game.orrery.position(wheel) + total_turn(nudges, wheel)).floor_mod(wheel.teeth)
      == (last_tooth(placements, wheel) else game.orrery.position(wheel))
  }

  claim result

  var set = copy game, nudged = copy game
  _ = set.obey(:set(placements))
  _ = nudged.obey(:nudge(nudges))
  set == nudged
}
