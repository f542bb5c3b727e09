// Puts the reader's findings into words.
import unicode
import ./calendar
import ./reader { Reading }
import ./trials { Score }
import ./vote
import ./wheels { Sight, Wheel, nudge_limit, wheel_count }

pub fn position(sight: Sight, wheel: Wheel) -> Text {
  if sight.position(wheel) is some(tooth) { "{tooth}" } else { "x" }
}

pub fn positions(sight: Sight) -> Text { Wheel.all.map(wheel => position(sight, wheel)).join(" ") }

pub fn verdict(found: Reading?) -> Text {
  claim match found {
    some(reading) => result.starts_with("The date is {calendar.date_of(reading.day)} ")
    none => result.starts_with("No date fits")
  }

  reading =
    found else return "No date fits: more than {nudge_limit(0)} wheels must have been nudged."

  support = reading.offsets.count(offset => offset == 0)
  var text = "The date is {calendar.date_of(reading.day)} (day {reading.day}). "
  if support == wheel_count { return text + "All {wheel_count} wheels agree." }

  text.add("{support} of the {wheel_count} wheels agree.")
  for at, offset in reading.offsets {
    if offset != 0 {
      text.add("\n  {Wheel.all[at].title} was nudged {movement(offset)}.")
    }
  }

  text
}

fn movement(offset: Int) -> Text {
  "{offset.abs().with_noun("tooth", "teeth")} {if offset > 0 { "forward" } else { "back" }}"
}

// Shows the vote.
pub fn working(sight: Sight) -> Text {
  var rows: List<List<Text>> = [["these four wheels", "point to", "wheels that agree"]]
  for row in vote.count(sight) {
    names = row.wheels.map(wheel => wheel.title).join(" ")
    rows.push(match row.tally {
      some(tally) => [names, "{calendar.date_of(tally.day)}", bar(tally.votes)]
      none => [names, "past 9999"]
    })
  }

  unicode.format_table(rows, []) + "A date needs {vote.votes_to_win(sight)} wheels to win."
}

fn bar(votes: Int) -> Text { "{"#".repeat(votes).pad_end(wheel_count, '.')} {votes}" }

pub fn scoreboard(scores: [Score]) -> Text {
  var rows: List<List<Text>> = [["nudged", "trials", "exact", "no date fits", "fooled"]]
  for score in scores {
    counts = [score.nudged, score.total(), score.exact, score.no_date, score.fooled]
    rows.push(counts.map(count => count.with_commas()))
  }

  unicode.format_table(rows, [unicode.Align.right; 5]).trim_end()
}
