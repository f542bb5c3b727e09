// The puzzle, played a line at a time.
part proofs/secrecy

import ./calendar
import ./orrery { Nudge, Orrery, Placement, last_tooth, total_turn }
import ./reader { Reading }
import ./replies
import ./report
import ./sight { Sight }
import ./vote
import ./wheels { Day, Wheel }
import ./words { Order }

// `day` is the player's secret. It's used to judge a reading, and the reader never gets it.
pub type Session { day: Day, pub readonly orrery: Orrery, has_color: Bool }

const opening_day: Day = 718_997  // 1969-07-20

pub fn Session.new(has_color: Bool = false) -> Session {
  Session { day: opening_day, orrery: Orrery.cranked_to(opening_day), has_color }
}

// Returns what to print, or none if the game is over.
pub fn Session.obey(edit self, order: Order) -> Text? {
  claim match order {
    :crank(day) => @day == day and @orrery == Orrery.cranked_to(day)
    :nudge(nudges) => @day == old @day and @orrery == (old @orrery).after(nudges)
    :set(placements) => @day == old @day and is_after_setting(@orrery, old @orrery, placements)
    :cover(wheels) => @day == old @day and is_after_covering(@orrery, old @orrery, wheels)
    :uncover(wheels) => @day == old @day and is_after_uncovering(@orrery, old @orrery, wheels)
    :repair => match reader.read(Sight.of(old @orrery)) {
      some(reading) => @day == reading.day and @orrery == Orrery.cranked_to(reading.day)
      none => self == old self
    }
    else => self == old self
  }

  claim @has_color == old @has_color
  claim match order {
    :crank(_) | :nudge(_) | :cover(_) | :uncover(_) | :show => result == @view()
    :set(placements) => result == replies.with_moves(
      @view(),
      Sight.of(old @orrery),
      @sight(),
      placements.map(placement => placement.wheel),
    )
    :read => result == replies.judged_verdict(@sight(), @day)
    :explain => result == replies.explanation(@sight())
    :help => result == replies.help
    :quit => result is none
    :repair => true  // The claims below give its reply.
  }

  // Within the limit, a repair keeps the date, and leaves no wheel wrong or covered.
  claim if order is :repair
      and 2 * vote.wheels_against(Sight.of(old @orrery), old @day)
          + Sight.of(old @orrery).covered_count()
        <= 6 {
    @day == old @day and @orrery == Orrery.cranked_to(@day)
  }

  // A repair replies with the picture or the verdict, and adds a line if the date changed.
  claim if order is :repair {
    result is some(reply)
      and if @day != old @day {
        reply == "{@view()}\nYou fooled it! The date was really {calendar.date_of(old @day)}."
      } else {
        reply
          == if reader.read(Sight.of(old @orrery)) is none {
            report.verdict(@sight(), none)
          } else {
            @view()
          }
      }
  }

  // A player never loses their date without being told, and is never told so while they have it.
  claim if order is :repair and result is some(reply) {
    reply.ends_with("You fooled it! The date was really {calendar.date_of(old @day)}.")
      == (@day != old @day)
  }

  match order {
    :crank(day) => @crank(day)
    :nudge(nudges) => {
      @orrery = @orrery.after(nudges)
      @view()
    }
    :set(placements) => @set(placements)
    :cover(wheels) => @cover(wheels)
    :uncover(wheels) => @uncover(wheels)
    :read => replies.judged_verdict(@sight(), @day)
    :explain => replies.explanation(@sight())
    :repair => @repair()
    :show => @view()
    :help => replies.help
    :quit => none
  }
}

// Each wheel that was named is on its last tooth, no other has moved, and no cover has changed.
spec fn is_after_setting(now: Orrery, before: Orrery, placements: [Placement]) -> Bool {
  now.covered == before.covered and every wheel: Wheel {
    now.position(wheel) == (last_tooth(placements, wheel) else before.position(wheel))
  }
}

// No wheel has moved, and only these have been covered.
spec fn is_after_covering(now: Orrery, before: Orrery, wheels: [Wheel]) -> Bool {
  now.positions == before.positions and every wheel: Wheel {
    now.is_covered(wheel) == (before.is_covered(wheel) or wheels.has(wheel))
  }
}

// No wheel has moved, and only these have been uncovered.
spec fn is_after_uncovering(now: Orrery, before: Orrery, wheels: [Wheel]) -> Bool {
  now.positions == before.positions and every wheel: Wheel {
    now.is_covered(wheel) == (before.is_covered(wheel) and not wheels.has(wheel))
  }
}

// Any nudges that take the named wheels to their teeth, and the others nowhere, leave the very
// same game as `set` does.
pub fn setting_is_nudging(game: Session, placements: List<Placement>, nudges: List<Nudge>) -> Bool {
  proved require every wheel: Wheel {
    (game.orrery.position(wheel) + total_turn(nudges, wheel)).floor_mod(wheel.teeth)
      == (last_tooth(placements, wheel) else game.orrery.position(wheel))
  }

  claim result

  var set = copy game, nudged = copy game
  _ = set.obey(:set(placements))
  _ = nudged.obey(:nudge(nudges))
  set == nudged
}

pub fn Session.view(self) -> Text { replies.view(@sight(), @day, @has_color) }

fn Session.sight(self) -> Sight { Sight.of(@orrery) }

fn Session.crank(edit self, day: Day) -> Text {
  @day = day
  @orrery = Orrery.cranked_to(day)
  @view()
}

fn Session.set(edit self, placements: [Placement]) -> Text {
  before = @sight()
  @orrery.set(placements)
  replies.with_moves(@view(), before, @sight(), placements.map(placement => placement.wheel))
}

fn Session.cover(edit self, wheels: [Wheel]) -> Text {
  @orrery.cover(wheels)
  @view()
}

fn Session.uncover(edit self, wheels: [Wheel]) -> Text {
  @orrery.uncover(wheels)
  @view()
}

// A fooled orrery repairs itself to the wrong day, which is its day from then on.
fn Session.repair(edit self) -> Text {
  found = reader.read(@sight())
  reading = found else return report.verdict(@sight(), found)
  true_day = @day
  view = @crank(reading.day)
  if reading.day == true_day { view } else { "{view}\n{replies.fooled_line(true_day)}" }
}
