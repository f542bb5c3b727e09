// Puts the reader's findings into words.
import unicode
import ./calendar
import ./explain
import ./limits
import ./phrases
import ./reader { Reading }
import ./sight { Sight }
import ./wheels { Wheel, needed_wheels }

pub fn verdict(sight: Sight, found: Reading?) -> Text {
  claim match found {
    some(reading) => result.starts_with("The date is {calendar.date_of(reading.day)} ")
    none => result.starts_with(
      if sight.wheels_in_sight() < 4 { "Too few wheels" } else { "No date fits" }
    )
  }

  // With a date, it says where each covered wheel belongs.
  claim if found is some(reading) {
    every wheel: Wheel {
      if sight.is_covered(wheel) {
        result.contains("\n  {wheel.title} is covered, and belongs at {reading.day % wheel.teeth}.")
      }
    }
  }

  reading = found else return no_date(sight)

  culprits = reading.offsets.count(offset => offset != 0)
  support = if culprits == 0 { "All" } else { "{sight.wheels_in_sight() - culprits} of the" }
  var text = "The date is {calendar.date_of(reading.day)} (day {reading.day}). "
  text.add("{support} {voters(sight)} agree.")
  for at, wheel in Wheel.all {
    invariant every done in Wheel.all[..at] {
      if sight.is_covered(done) {
        text.contains("\n  {done.title} is covered, and belongs at {reading.day % done.teeth}.")
      }
    }

    if sight.is_covered(wheel) {
      text.add("\n  {wheel.title} is covered, and belongs at {reading.day % wheel.teeth}.")
    } else if reading.offsets[at] != 0 {
      text.add("\n  {wheel.title} was nudged {phrases.movement(reading.offsets[at])}.")
    }
  }

  if sight.wheels_in_sight() == needed_wheels {
    text.add("\nNo wheel is spare, so a nudge could go unnoticed.")
  }

  text
}

fn no_date(sight: Sight) -> Text {
  limit = limits.nudge_limit(sight)
  if limits.has_too_few_wheels(sight) {
    "Too few wheels: it needs {needed_wheels}, and can see {sight.wheels_in_sight()}."
  } else if sight.cover_count() == 0 {
    "No date fits: more than {limit} wheels must have been nudged."
  } else {
    "No date fits: at least {limit + 1} of the {voters(sight)} must have been nudged."
  }
}

fn voters(sight: Sight) -> Text {
  "{sight.wheels_in_sight()} wheels{if sight.cover_count() == 0 { "" } else { " in sight" }}"
}

// Shows the vote. Returns none if too few wheels are in sight to hold one.
pub fn working(sight: Sight) -> Text? {
  if limits.has_too_few_wheels(sight) { return none }

  var rows: List<List<Text>> = [["these four wheels", "point to", "wheels that agree"]]
  for row in explain.rows(sight) {
    names = row.wheels.map(wheel => wheel.title).join(" ")
    rows.push(match row.tally {
      some(tally) => [
        names,
        "{calendar.date_of(tally.day)}",
        bar(tally.votes, sight.wheels_in_sight()),
      ]
      none => [names, "past 9999"]
    })
  }

  unicode.format_table(rows, []) + "A date needs {limits.votes_to_win(sight)} wheels to win."
}

fn bar(votes: Int, marks: Int) -> Text { "{"#".repeat(votes).pad_end(marks, '.')} {votes}" }
