// The puzzle, played a line at a time.
import ./calendar
import ./picture
import ./reader { Reading }
import ./report
import ./wheels { Day, Orrery, nudge_limit }
import ./words { Order }

// `day` is the player's secret. It's used to judge a reading, and the reader never gets it.
pub type Session { day: Day, orrery: Orrery, has_color: Bool }

const opening_day: Day = 718_997  // 1969-07-20

pub const greeting = "Try \"nudge mars+3 venus-10\" and then \"read\", or ask for \"help\"."

const help = """
  crank 1969-07-20       turn every wheel to a date
  nudge mars+3 venus-10  move single wheels by some teeth
  read                   hand it back, to find the date and the culprits
  explain                see how it works that out
  repair                 let it put its wheels right
  show                   draw it again, with () where a nudged wheel belongs
  quit
  """

pub fn Session.new(has_color: Bool = false) -> Session {
  Session { day: opening_day, orrery: Orrery.cranked_to(opening_day), has_color }
}

// Returns what to print, or none if the game is over.
pub fn Session.obey(edit self, order: Order) -> Text? {
  claim match order {
    :crank(day) => @day == day and @orrery == Orrery.cranked_to(day)
    :nudge(nudges) => @day == old @day and @orrery == (old @orrery).after(nudges)
    :repair => match reader.read((old @orrery).sight()) {
      some(reading) => @day == reading.day and @orrery == Orrery.cranked_to(reading.day)
      none => self == old self
    }
    else => self == old self
  }

  // Within the limit, a repair never costs the player their date, and leaves no wheel wrong.
  claim if order is :repair and (old @orrery).sight().wheels_against(old @day) <= 3 {
    @day == old @day and @orrery.sight().wheels_against(@day) == 0
  }

  // A repair replies with the picture or "No date fits", and adds a line if the date changed.
  claim if order is :repair {
    result is some(reply)
      and if @day != old @day {
        reply == "{@view()}\nYou fooled it! The date was really {calendar.date_of(old @day)}."
      } else {
        reply
          == if reader.read((old @orrery).sight()) is none {
            report.verdict(@orrery.sight(), none)
          } else {
            @view()
          }
      }
  }

  // A player never loses their date without being told, and is never told so while they have it.
  claim if order is :repair and result is some(reply) {
    reply.ends_with("You fooled it! The date was really {calendar.date_of(old @day)}.")
      == (@day != old @day)
  }

  match order {
    :crank(day) => @crank(day)
    :nudge(nudges) => {
      @orrery = @orrery.after(nudges)
      @view()
    }
    :read => @hand_back()
    :explain => report.working(@orrery.sight()) else report.verdict(@orrery.sight(), none)
    :repair => @repair()
    :show => @view()
    :help => help
    :quit => none
  }
}

pub fn Session.view(self) -> Text {
  sky = picture.draw(@orrery.sight(), @day, @has_color)
  nudged = @orrery.sight().wheels_against(@day).with_noun("wheel")
  "{sky}\nCranked to {calendar.date_of(@day)}, with {nudged} nudged."
}

fn Session.crank(edit self, day: Day) -> Text {
  @day = day
  @orrery = Orrery.cranked_to(day)
  @view()
}

fn Session.hand_back(self) -> Text {
  found = reader.read(@orrery.sight())
  "{report.verdict(@orrery.sight(), found)}\n{@judgment(found)}"
}

fn Session.judgment(self, found: Reading?) -> Text {
  match found {
    none => "It's stumped, but it isn't fooled."
    some(reading) if reading.day != @day => fooled_line(@day)
    some(_) => "It's right. It takes {nudge_limit(0) + 1} wheels to fool it, if you can find how."
  }
}

fn fooled_line(true_day: Day) -> Text {
  "You fooled it! The date was really {calendar.date_of(true_day)}."
}

// A fooled orrery repairs itself to the wrong day, which is its day from then on.
fn Session.repair(edit self) -> Text {
  found = reader.read(@orrery.sight())
  reading = found else return report.verdict(@orrery.sight(), found)
  true_day = @day
  view = @crank(reading.day)
  if reading.day == true_day { view } else { "{view}\n{fooled_line(true_day)}" }
}
