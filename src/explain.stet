// The whole vote, which `explain` shows. The reader itself stops at the first day that wins.
import ./limits
import ./reader { Panel }
import ./sight { Sight }
import ./vote
import ./wheels { Day, Wheel, needed_wheels }

// A day, and the number of wheels that agree with it.
pub data Tally { day: Day, votes: Int }

// There's no tally if the panel points beyond the calendar.
pub data Row { wheels: [Wheel; needed_wheels], tally: Tally? }

spec fn Row.elects(self, sight: Sight, day: Day) -> Bool {
  @tally is some(tally) and tally.day == day and tally.votes >= limits.votes_to_win(sight)
}

// Returns a row for each panel.
pub fn rows(sight: Sight) -> List<Row> {
  // A day wins in some row exactly if it's the day that the reader names.
  claim every day: Day {
    result.any(row => row.elects(sight, day))
      == (reader.read(sight) is some(reading) and reading.day == day)
  }

  claim every row in result {
    if row.tally is some(tally) {
      tally.votes == Wheel.all.count(wheel => sight.position(wheel) == tally.day % wheel.teeth)
    }
  }

  // A row has a day exactly if that day puts the row's four wheels where they are.
  claim every row in result {
    every day: Day {
      (row.tally is some(tally) and tally.day == day)
        == every wheel in row.wheels { sight.position(wheel) == day % wheel.teeth }
    }
  }

  proof reader.some_panel_is_untouched(sight)
  reader.panels(sight).map(panel => row_of(panel, sight))
}

fn row_of(panel: Panel, sight: Sight) -> Row {
  claim result.wheels == panel.wheels
  claim every day: Day {
    (result.tally is some(tally) and tally.day == day) == panel.supports(sight, day)
  }

  claim if result.tally is some(tally) {
    tally.votes == sight.wheels_in_sight() - vote.wheels_against(sight, tally.day)
  }

  tally = panel.proposal(sight)
    .map(day => Tally { day, votes: sight.wheels_in_sight() - vote.wheels_against(sight, day) })
  Row { wheels: panel.wheels, tally }
}
