// The puzzle, played a line at a time.
import ./calendar
import ./reader { Reading }
import ./report
import ./wheels { Day, Orrery, Wheel, nudge_limit }
import ./words { Order }

// `day` is the player's secret. It's used to judge a reading, and the reader never gets it.
pub type Session { day: Day, orrery: Orrery }

const opening_day: Day = 718_997  // 1969-07-20

pub const help = """
  crank 1969-07-20       turn every wheel to a date
  nudge mars+3 venus-10  move single wheels by some teeth
  read                   hand it back, to find the date and the culprits
  explain                see how it works that out
  repair                 let it put its wheels right
  show, help, quit
  """

pub fn Session.new(day: Day = opening_day) -> Session {
  Session { day, orrery: Orrery.cranked_to(day) }
}

// Returns what to print, or none if the game is over.
pub fn Session.obey(edit self, order: Order) -> Text? {
  match order {
    :crank(day) => {
      self = Session(day)
      @view()
    }
    :nudge(nudges) => {
      for nudge in nudges { @orrery.nudge(nudge.wheel, nudge.teeth) }
      @view()
    }
    :read => @hand_back()
    :explain => report.working(@orrery)
    :repair => @repair()
    :show => @view()
    :help => help
    :quit => none
  }
}

pub fn Session.view(self) -> Text {
  positions = Wheel.all.map(wheel => "{wheel.title} {@orrery.position(wheel)}").join(", ")
  nudged = @orrery.wheels_against(@day).with_noun("wheel")
  "{positions}\nCranked to {calendar.date_of(@day)}, with {nudged} nudged."
}

fn Session.hand_back(self) -> Text {
  found = reader.read(@orrery)
  "{report.verdict(found)}\n{@judgment(found)}"
}

fn Session.judgment(self, found: Reading?) -> Text {
  match found {
    none => "It's stumped, but it isn't fooled."
    some(reading) if reading.day != @day => {
      "You fooled it! The date was really {calendar.date_of(@day)}."
    }
    some(_) => "It's right. It takes {nudge_limit + 1} wheels to fool it, if you can find how."
  }
}

// A fooled orrery repairs itself to the wrong day, which is its day from then on.
fn Session.repair(edit self) -> Text {
  found = reader.read(@orrery)
  reading = found else return report.verdict(found)
  self = Session(reading.day)
  @view()
}
