// The puzzle, played a line at a time. What each order promises is in proofs/orders.stet.
part proofs/orders, proofs/secrecy, proofs/setting

import ./calendar
import ./orrery { Nudge, Orrery, Placement, last_tooth, total_turn }
import ./reader
import ./replies
import ./report
import ./sight { Sight }
import ./vote
import ./wheels { Day, Wheel }
import ./words { Order }

// `day` is the player's secret. It's used to judge a reading, and the reader never gets it.
pub type Session { day: Day, pub readonly orrery: Orrery, has_color: Bool }

const opening_day: Day = 718_997  // 1969-07-20

pub fn Session.new(has_color: Bool = false) -> Session {
  Session { day: opening_day, orrery: Orrery.cranked_to(opening_day), has_color }
}

// Returns what to print, or none if the game is over.
pub fn Session.obey(edit self, order: Order) -> Text? {
  claim is_after_order(self, old self, order, result)

  match order {
    :crank(day) => @crank(day)
    :nudge(nudges) => @nudge(nudges)
    :set(placements) => @set(placements)
    :cover(wheels) => @cover(wheels)
    :uncover(wheels) => @uncover(wheels)
    :read => replies.judged_verdict(@sight(), @day)
    :explain => replies.explanation(@sight())
    :repair => @repair()
    :show => @view()
    :help => replies.help
    :quit => none
  }
}

pub fn Session.view(self) -> Text { replies.view(@sight(), @day, @has_color) }

fn Session.sight(self) -> Sight { Sight.of(@orrery) }

fn Session.crank(edit self, day: Day) -> Text {
  @day = day
  @orrery = Orrery.cranked_to(day)
  @view()
}

fn Session.nudge(edit self, nudges: [Nudge]) -> Text {
  @orrery = @orrery.after(nudges)
  @view()
}

fn Session.set(edit self, placements: [Placement]) -> Text {
  before = @sight()
  @orrery.set(placements)
  replies.with_moves(@view(), before, @sight(), placements.map(placement => placement.wheel))
}

fn Session.cover(edit self, wheels: [Wheel]) -> Text {
  @orrery.cover(wheels)
  @view()
}

fn Session.uncover(edit self, wheels: [Wheel]) -> Text {
  @orrery.uncover(wheels)
  @view()
}

// A fooled orrery repairs itself to the wrong day, which is its day from then on.
fn Session.repair(edit self) -> Text {
  claim is_after_repair(self, old self, result)

  found = reader.read(@sight())
  reading = found else return report.verdict(@sight(), found)
  true_day = @day
  view = @crank(reading.day)
  if reading.day == true_day { view } else { "{view}\n{replies.fooled_line(true_day)}" }
}
