// What the game says. Nothing here is given an Orrery, so nothing can give a covered wheel away.
import ./calendar
import ./limits
import ./phrases
import ./picture
import ./reader { Reading }
import ./report
import ./sight { Sight }
import ./vote
import ./wheels { Day, Wheel }

pub const greeting = "Try \"nudge mars+3 venus-10\" and then \"read\", or ask for \"help\"."

pub const help = """
  crank 1969-07-20       uncover every wheel, and turn it to a date
  nudge mars+3 venus-10  move single wheels by some teeth
  set mars=41 venus=27   turn single wheels straight to a tooth
  cover venus pluto      hide wheels, at one spare each, where a nudge costs two
  uncover venus          bring them back into sight
  read                   hand it back, to find the date and the culprits
  explain                see how it works that out
  repair                 let it put its wheels right
  show                   draw it again, with () where a nudged wheel belongs
  quit
  """

// The picture, and the line under it.
pub fn view(sight: Sight, true_day: Day, has_color: Bool) -> Text {
  sky = picture.draw(sight, true_day, has_color)
  some_wheels = vote.wheels_against(sight, true_day).with_noun("wheel")
  and_covered = phrases.and_covered(sight.cover_count())
  "{sky}\nCranked to {calendar.date_of(true_day)}, with {some_wheels} nudged{and_covered}."
}

// The view, and then a line for each wheel that was named, in wheel order, on what became of it.
pub fn with_moves(view_after: Str, before: Sight, after: Sight, named: [Wheel]) -> Text {
  claim result.starts_with(view_after)

  var text = Text(view_after)
  for wheel in Wheel.all {
    if named.has(wheel) { text.add("\n{move_line(before, after, wheel)}") }
  }

  text
}

fn move_line(before: Sight, after: Sight, wheel: Wheel) -> Text {
  match (before.position(wheel), after.position(wheel)) {
    (some(from), some(to)) if from == to => "{wheel.title} was already at {to}."
    (some(from), some(to)) => {
      "{wheel.title} moved {phrases.movement(wheel.shorter_turn(from, to))}, from {from} to {to}."
    }
    // Even "was already at" would tell where a covered wheel stands.
    else => "{wheel.title} is covered, so its move isn't shown."
  }
}

pub fn explanation(sight: Sight) -> Text { report.working(sight) else report.verdict(sight, none) }

// The reader's verdict, and then whether it was right, stumped or fooled.
pub fn judged_verdict(sight: Sight, true_day: Day) -> Text {
  found = reader.read(sight)
  "{report.verdict(sight, found)}\n{judgment(sight, found, true_day)}"
}

fn judgment(sight: Sight, found: Reading?, true_day: Day) -> Text {
  match found {
    none => "It's stumped, but it isn't fooled."
    some(reading) if reading.day != true_day => fooled_line(true_day)
    some(_) => {
      fewest = limits.nudges_to_fool(sight).with_noun("wheel")
      "It's right. It takes {fewest} to fool it, if you can find how."
    }
  }
}

pub fn fooled_line(true_day: Day) -> Text {
  "You fooled it! The date was really {calendar.date_of(true_day)}."
}
