// These read the printed words back, since the proofs stop at the values that they're made from.
import random
import ./helpers { with_covers }
import ./reader
import ./wheels { Day, Orrery }

// Sieves for the first day, in the calendar or after it, that puts these wheels where they are.
fn first_day_shown(orrery: Orrery, titles: [Str]) -> Int {
  var day = 0, step = 1
  for wheel in Wheel.all {
    if not titles.has(wheel.title) { continue }
    while day % wheel.teeth != orrery.position(wheel) { day += step }
    step *= wheel.teeth
  }

  day
}

// Checks each printed row against the wheels, and the rows with 7 votes against the verdict.
// Returns whether a date won.
fn check_table(orrery: Orrery) -> Bool {
  table_text = working(orrery.sight())
  lines = table_text.lines()
  expect lines.size == 12 and lines[11] == "A date needs 7 wheels to win."

  var winners = List<Text>()
  for line in lines[1..11] {
    cells = line.words().list()
    if cells[4..] == ["past", "9999"] {
      expect first_day_shown(orrery, cells[..4]) > 3_652_058
      continue
    }

    day = calendar.parse(cells[4]) else panic("a row has no date")
    agreeing = Wheel.all.filter(wheel => orrery.position(wheel) == day % wheel.teeth)
    expect cells[..4].all(name => agreeing.any(wheel => wheel.title == name))

    votes = agreeing.size
    expect cells[5..].join(" ") == "{"#".repeat(votes)}{".".repeat(10 - votes)} {votes}"
    if votes >= 7 { winners.push("The date is {cells[4]} ") }
  }

  said = verdict(orrery.sight(), reader.read(orrery.sight()))
  expect winners.is_empty() == said.starts_with("No date fits")
  for winner in winners { expect said.starts_with(winner) }
  not winners.is_empty()
}

// Random positions seldom come near any day, so this starts from one. It covers 7 votes and 6.
test "the table's winner is the verdict's date, however many wheels move" (day: Day, seed: Int) {
  var orrery = Orrery.cranked_to(day), order = Wheel.all, rng = random.new(seed)
  rng.shuffle(edit order)
  for nudged, wheel in order {
    has_winner = check_table(orrery)
    if nudged <= 3 { expect has_winner }
    orrery.nudge(wheel, 1 + rng.below(wheel.teeth - 1))
  }
}

test "the table and the verdict agree on any positions" (orrery: Orrery) {
  _ = check_table(with_covers(orrery, 0))
}

test "the table and the verdict agree on each split between the two closest days" {
  for chosen in 0..1 << 7 {
    var orrery = Orrery.cranked_to(0)
    for at, wheel in Wheel.all[3..] {
      if (chosen >> at) & 1 == 1 { orrery.nudge(wheel, 41 * 43 * 45) }
    }

    expect check_table(orrery)
  }
}
