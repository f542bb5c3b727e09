// Why nothing that the game prints depends on where a covered wheel stands.
part of session

// Two games that only differ in where covered wheels stand get the same reply, and still only
// differ in that afterwards. So no run of orders can tell them apart, until one of those wheels is
// uncovered.
//
// This isn't a `proof fn`, because a claim can't call `obey`, which edits its game. So it makes the
// calls itself, and is proved always to return true. Nothing calls it.
pub fn covered_wheels_stay_secret(a: Session, b: Session, order: Order) -> Bool {
  proved require a.looks_like(b)
  proved require if order is :uncover(wheels) {
    every wheel in wheels { a.orrery.position(wheel) == b.orrery.position(wheel) }
  }

  claim result

  var first = copy a, second = copy b
  (first_reply, second_reply) = (first.obey(order), second.obey(order))

  prove every wheel: Wheel {
    first.sight().position(wheel) == second.sight().position(wheel)
  }

  proof same_words(first, second)
  first_reply == second_reply and first.looks_like(second)
}

proof fn same_words(a: Session, b: Session) {
  require a.looks_like(b)
  claim if a.view() returns one and b.view() returns other { one == other }
  claim replies.judged_verdict(a.sight(), a.day) == replies.judged_verdict(b.sight(), b.day)
  claim replies.explanation(a.sight()) == replies.explanation(b.sight())
}

fn Session.looks_like(self, other: Session) -> Bool {
  @day == other.day
    and @has_color == other.has_color
    and Sight.of(@orrery) == Sight.of(other.orrery)
}
