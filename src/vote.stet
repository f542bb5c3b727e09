// The whole vote, which `explain` shows. The reader itself stops at the first day that wins.
import ./reader { Panel }
import ./wheels { Day, Orrery, Wheel, needed_wheels, nudge_limit, wheel_count }

pub const votes_to_win = wheel_count - nudge_limit

// A day, and the number of wheels that agree with it.
pub data Tally { day: Day, votes: Int }

// There's no tally if the panel points beyond the calendar.
pub data Row { wheels: [Wheel; needed_wheels], tally: Tally? }

spec fn Row.elects(self, day: Day) -> Bool {
  @tally is some(tally) and tally.day == day and tally.votes >= votes_to_win
}

// Returns a row for each panel.
pub fn count(orrery: Orrery) -> List<Row> {
  // A day wins in some row exactly if it's the day that the reader names.
  claim every day: Day {
    result.any(row => row.elects(day))
      == (reader.read(orrery) is some(reading) and reading.day == day)
  }

  claim every row in result {
    if row.tally is some(tally) {
      tally.votes == Wheel.all.count(wheel => orrery.position(wheel) == tally.day % wheel.teeth)
    }
  }

  // A row has a day exactly if that day puts the row's four wheels where they are.
  claim every row in result {
    every day: Day {
      (row.tally is some(tally) and tally.day == day)
        == every wheel in row.wheels { orrery.position(wheel) == day % wheel.teeth }
    }
  }

  proof reader.some_panel_is_untouched(orrery)
  proof every_wheel_votes(orrery)
  reader.panels.map(panel => row_of(panel, orrery))
}

fn row_of(panel: Panel, orrery: Orrery) -> Row {
  proved require reader.panels.has(panel)
  claim result.wheels == panel.wheels
  claim every day: Day {
    (result.tally is some(tally) and tally.day == day) == panel.supports(orrery, day)
  }

  claim if result.tally is some(tally) {
    tally.votes == wheel_count - orrery.wheels_against(tally.day)
  }

  tally = panel.proposal(orrery)
    .map(day => Tally { day, votes: wheel_count - orrery.wheels_against(day) })
  Row { wheels: panel.wheels, tally }
}

proof fn every_wheel_votes(orrery: Orrery) {
  claim every day: Day {
    Wheel.all.count(wheel => orrery.position(wheel) == day % wheel.teeth)
      == wheel_count - orrery.wheels_against(day)
  }
}
