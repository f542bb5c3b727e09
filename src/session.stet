// The puzzle, played a line at a time.
part proofs/secrecy

import ./calendar
import ./limits
import ./orrery { Nudge, Orrery, Placement, last_tooth, total_turn }
import ./phrases
import ./picture
import ./reader { Reading }
import ./report
import ./sight { Sight }
import ./vote
import ./wheels { Day, Wheel }
import ./words { Order }

// `day` is the player's secret. It's used to judge a reading, and the reader never gets it.
pub type Session { day: Day, pub readonly orrery: Orrery, has_color: Bool }

const opening_day: Day = 718_997  // 1969-07-20

pub const greeting = "Try \"nudge mars+3 venus-10\" and then \"read\", or ask for \"help\"."

const help = """
  crank 1969-07-20       uncover every wheel, and turn it to a date
  nudge mars+3 venus-10  move single wheels by some teeth
  set mars=41 venus=27   turn single wheels straight to a tooth
  cover venus pluto      hide wheels, at one spare each, where a nudge costs two
  uncover venus          bring them back into sight
  read                   hand it back, to find the date and the culprits
  explain                see how it works that out
  repair                 let it put its wheels right
  show                   draw it again, with () where a nudged wheel belongs
  quit
  """

pub fn Session.new(has_color: Bool = false) -> Session {
  Session { day: opening_day, orrery: Orrery.cranked_to(opening_day), has_color }
}

// Returns what to print, or none if the game is over.
pub fn Session.obey(edit self, order: Order) -> Text? {
  claim match order {
    :crank(day) => @day == day and @orrery == Orrery.cranked_to(day)
    :nudge(nudges) => @day == old @day and @orrery == (old @orrery).after(nudges)
    :set(placements) => @day == old @day and is_after_setting(@orrery, old @orrery, placements)
    :cover(wheels) => @day == old @day and is_after_covering(@orrery, old @orrery, wheels)
    :uncover(wheels) => @day == old @day and is_after_uncovering(@orrery, old @orrery, wheels)
    :repair => match reader.read(Sight.of(old @orrery)) {
      some(reading) => @day == reading.day and @orrery == Orrery.cranked_to(reading.day)
      none => self == old self
    }
    else => self == old self
  }

  claim @has_color == old @has_color
  claim match order {
    :crank(_) | :nudge(_) | :cover(_) | :uncover(_) | :show => result == @view()
    :set(placements) => result
      == @view() + report.moves(
        Sight.of(old @orrery),
        Sight.of(@orrery),
        placements.map(placement => placement.wheel),
      )
    :read => result == @hand_back()
    :explain => result == @explanation()
    :help => result == help
    :quit => result is none
    :repair => true  // The claims below give its reply.
  }

  // Within the limit, a repair keeps the date, and leaves no wheel wrong or covered.
  claim if order is :repair
      and 2 * vote.wheels_against(Sight.of(old @orrery), old @day)
          + Sight.of(old @orrery).covered_count()
        <= 6 {
    @day == old @day and @orrery == Orrery.cranked_to(@day)
  }

  // A repair replies with the picture or the verdict, and adds a line if the date changed.
  claim if order is :repair {
    result is some(reply)
      and if @day != old @day {
        reply == "{@view()}\nYou fooled it! The date was really {calendar.date_of(old @day)}."
      } else {
        reply
          == if reader.read(Sight.of(old @orrery)) is none {
            report.verdict(Sight.of(@orrery), none)
          } else {
            @view()
          }
      }
  }

  // A player never loses their date without being told, and is never told so while they have it.
  claim if order is :repair and result is some(reply) {
    reply.ends_with("You fooled it! The date was really {calendar.date_of(old @day)}.")
      == (@day != old @day)
  }

  match order {
    :crank(day) => @crank(day)
    :nudge(nudges) => {
      @orrery = @orrery.after(nudges)
      @view()
    }
    :set(placements) => @set(placements)
    :cover(wheels) => @cover(wheels)
    :uncover(wheels) => @uncover(wheels)
    :read => @hand_back()
    :explain => @explanation()
    :repair => @repair()
    :show => @view()
    :help => help
    :quit => none
  }
}

// Each wheel that was named is on its last tooth, no other has moved, and no cover has changed.
spec fn is_after_setting(now: Orrery, before: Orrery, placements: [Placement]) -> Bool {
  now.covered == before.covered and every wheel: Wheel {
    now.position(wheel) == (last_tooth(placements, wheel) else before.position(wheel))
  }
}

// No wheel has moved, and only these have been covered.
spec fn is_after_covering(now: Orrery, before: Orrery, wheels: [Wheel]) -> Bool {
  now.positions == before.positions and every wheel: Wheel {
    now.is_covered(wheel) == (before.is_covered(wheel) or wheels.has(wheel))
  }
}

// No wheel has moved, and only these have been uncovered.
spec fn is_after_uncovering(now: Orrery, before: Orrery, wheels: [Wheel]) -> Bool {
  now.positions == before.positions and every wheel: Wheel {
    now.is_covered(wheel) == (before.is_covered(wheel) and not wheels.has(wheel))
  }
}

// Any nudges that take the named wheels to their teeth, and the others nowhere, leave the very
// same game as `set` does.
pub fn setting_is_nudging(game: Session, placements: List<Placement>, nudges: List<Nudge>) -> Bool {
  proved require every wheel: Wheel {
    (game.orrery.position(wheel) + total_turn(nudges, wheel)).floor_mod(wheel.teeth)
      == (last_tooth(placements, wheel) else game.orrery.position(wheel))
  }

  claim result

  var set = copy game, nudged = copy game
  _ = set.obey(:set(placements))
  _ = nudged.obey(:nudge(nudges))
  set == nudged
}

pub fn Session.view(self) -> Text {
  sight = Sight.of(@orrery)
  sky = picture.draw(sight, @day, @has_color)
  nudged = vote.wheels_against(sight, @day).with_noun("wheel")
  and_covered = phrases.and_covered(sight.covered_count())
  "{sky}\nCranked to {calendar.date_of(@day)}, with {nudged} nudged{and_covered}."
}

fn Session.crank(edit self, day: Day) -> Text {
  @day = day
  @orrery = Orrery.cranked_to(day)
  @view()
}

fn Session.set(edit self, placements: [Placement]) -> Text {
  before = Sight.of(@orrery)
  @orrery.set(placements)
  @view() + report.moves(before, Sight.of(@orrery), placements.map(placement => placement.wheel))
}

fn Session.cover(edit self, wheels: [Wheel]) -> Text {
  @orrery.cover(wheels)
  @view()
}

fn Session.uncover(edit self, wheels: [Wheel]) -> Text {
  @orrery.uncover(wheels)
  @view()
}

fn Session.explanation(self) -> Text {
  report.working(Sight.of(@orrery)) else report.verdict(Sight.of(@orrery), none)
}

fn Session.hand_back(self) -> Text {
  found = reader.read(Sight.of(@orrery))
  "{report.verdict(Sight.of(@orrery), found)}\n{@judgment(found)}"
}

fn Session.judgment(self, found: Reading?) -> Text {
  match found {
    none => "It's stumped, but it isn't fooled."
    some(reading) if reading.day != @day => fooled_line(@day)
    some(_) => {
      fewest = limits.nudges_to_fool(Sight.of(@orrery)).with_noun("wheel")
      "It's right. It takes {fewest} to fool it, if you can find how."
    }
  }
}

fn fooled_line(true_day: Day) -> Text {
  "You fooled it! The date was really {calendar.date_of(true_day)}."
}

// A fooled orrery repairs itself to the wrong day, which is its day from then on.
fn Session.repair(edit self) -> Text {
  found = reader.read(Sight.of(@orrery))
  reading = found else return report.verdict(Sight.of(@orrery), found)
  true_day = @day
  view = @crank(reading.day)
  if reading.day == true_day { view } else { "{view}\n{fooled_line(true_day)}" }
}
