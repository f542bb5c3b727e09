// What each of the game's orders promises, as `Session.obey` claims.
part of session

// The order took the game from `before` to `now`, and got this reply.
spec fn is_after_order(now: Session, before: Session, order: Order, reply: Text?) -> Bool {
  keeps_day = now.day == before.day
  now.has_color == before.has_color and match order {
    :crank(day) => now.day == day and now.orrery == Orrery.cranked_to(day) and reply == now.view()
    :nudge(nudges) =>
      keeps_day and now.orrery == before.orrery.after(nudges) and reply == now.view()
    :set(placements) => keeps_day
      and is_after_setting(now.orrery, before.orrery, placements)
      and reply is some(text)
      and text.starts_with(now.view())
      and text == replies.with_moves(
        now.view(),
        Sight.of(before.orrery),
        Sight.of(now.orrery),
        placements.map(placement => placement.wheel),
      )
    :cover(wheels) =>
      keeps_day and is_after_covering(now.orrery, before.orrery, wheels) and reply == now.view()
    :uncover(wheels) =>
      keeps_day and is_after_uncovering(now.orrery, before.orrery, wheels) and reply == now.view()
    :read => now == before and reply == replies.judged_verdict(Sight.of(now.orrery), now.day)
    :explain => now == before and reply == replies.explanation(Sight.of(now.orrery))
    :repair => reply is some(text) and is_after_repair(now, before, text)
    :show => now == before and reply == now.view()
    :help => now == before and reply == replies.help
    :quit => now == before and reply is none
  }
}

spec fn is_after_repair(now: Session, before: Session, reply: Str) -> Bool {
  // It cranks to the date that it reads, and adds a line if that's another date. If it reads none,
  // it gives the verdict and changes nothing.
  follows_the_reading = match reader.read(Sight.of(before.orrery)) {
    some(reading) => now.day == reading.day
      and now.orrery == Orrery.cranked_to(reading.day)
      and if now.day == before.day {
        reply == now.view()
      } else {
        reply == "{now.view()}\nYou fooled it! The date was really {calendar.date_of(before.day)}."
      }
    none => now == before and reply == report.verdict(Sight.of(now.orrery), none)
  }

  // Within the limit, it keeps the date, and leaves no wheel wrong or covered.
  spares_spent = 2 * vote.wheels_against(Sight.of(before.orrery), before.day)
    + Sight.of(before.orrery).cover_count()
  is_right_within_the_limit =
    spares_spent > 6 or (now.day == before.day and now.orrery == Orrery.cranked_to(now.day))

  // A player never loses their date without being told, and is never told so while they have it.
  is_honest = reply.ends_with("You fooled it! The date was really {calendar.date_of(before.day)}.")
    == (now.day != before.day)

  follows_the_reading and is_right_within_the_limit and is_honest
}

// Each wheel that was named is on its last tooth, no other has moved, and no cover has changed.
spec fn is_after_setting(now: Orrery, before: Orrery, placements: [Placement]) -> Bool {
  now.cover_flags == before.cover_flags and every wheel: Wheel {
    now.position(wheel) == (last_tooth(placements, wheel) else before.position(wheel))
  }
}

// No wheel has moved, and only these have been covered.
spec fn is_after_covering(now: Orrery, before: Orrery, wheels: [Wheel]) -> Bool {
  now.positions == before.positions and every wheel: Wheel {
    now.is_covered(wheel) == (before.is_covered(wheel) or wheels.has(wheel))
  }
}

// No wheel has moved, and only these have been uncovered.
spec fn is_after_uncovering(now: Orrery, before: Orrery, wheels: [Wheel]) -> Bool {
  now.positions == before.positions and every wheel: Wheel {
    now.is_covered(wheel) == (before.is_covered(wheel) and not wheels.has(wheel))
  }
}
