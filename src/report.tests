// These read the printed words back, since the proofs stop at the values that they're made from.
import random
import /test/wheel_sets { every_wheel_set }
import ./helpers { with_covers }
import ./orrery { Orrery }
import ./reader
import ./wheels { Day }

// Sieves for the first day, in the calendar or after it, that puts these wheels where they are.
fn first_day_shown(orrery: Orrery, titles: [Str]) -> Int {
  var day = 0, step = 1
  for wheel in Wheel.all {
    if not titles.has(wheel.title) { continue }
    while day % wheel.teeth != orrery.position(wheel) { day += step }
    step *= wheel.teeth
  }

  day
}

// The names in each row: the wheels in sight pair off, and each pair meets each earlier one.
fn expected_rows(in_sight: [Wheel]) -> List<Text> {
  var pairs = List<Text>(), rows = List<Text>()
  for at in 0..in_sight.size / 2 {
    pair = "{in_sight[2 * at].title} {in_sight[2 * at + 1].title}"
    for earlier in pairs { rows.push("{earlier} {pair}") }
    pairs.push(pair)
  }

  rows
}

// Checks each printed row against the wheels, and the rows with enough votes against the verdict.
// Returns whether a date won.
fn check_table(orrery: Orrery) -> Bool {
  in_sight = Wheel.all.filter(wheel => not orrery.is_covered(wheel))
  said = verdict(Sight.of(orrery), reader.read(Sight.of(orrery)))
  table_text = working(Sight.of(orrery)) else {
    expect in_sight.size < 4 and said.starts_with("Too few wheels")
    return false
  }

  lines = table_text.lines()
  rows = expected_rows(in_sight)
  to_win = [7, 7, 6, 6, 5, 5, 4][10 - in_sight.size]
  expect lines.size == rows.size + 2 and lines.last() == "A date needs {to_win} wheels to win."

  var winners = List<Text>()
  for at, names in rows {
    cells = lines[at + 1].words().list()
    expect cells[..4].join(" ") == names
    if cells[4..] == ["past", "9999"] {
      expect first_day_shown(orrery, cells[..4]) > 3_652_058
      continue
    }

    day = calendar.parse(cells[4]) else panic("a row has no date")
    agreeing = in_sight.filter(wheel => orrery.position(wheel) == day % wheel.teeth)
    expect cells[..4].all(name => agreeing.any(wheel => wheel.title == name))

    votes = agreeing.size
    expect cells[5..].join(" ") == "{"#".repeat(votes)}{".".repeat(in_sight.size - votes)} {votes}"
    if votes >= to_win { winners.push("The date is {cells[4]} ") }
  }

  expect winners.is_empty() == said.starts_with("No date fits")
  for winner in winners { expect said.starts_with(winner) }
  not winners.is_empty()
}

// Random positions seldom come near any day, so this starts from one. It covers 7 votes and 6.
test "the table's winner is the verdict's date, however many wheels move" (day: Day, seed: Int) {
  var orrery = Orrery.cranked_to(day), order = Wheel.all, rng = random.new(seed)
  rng.shuffle(edit order)
  for nudged, wheel in order {
    has_winner = check_table(orrery)
    if nudged <= 3 { expect has_winner }
    orrery.nudge(wheel, 1 + rng.below(wheel.teeth - 1))
  }
}

test "the table and the verdict agree on any positions" (orrery: Orrery) {
  _ = check_table(orrery)
  _ = check_table(with_covers(orrery, []))
}

test "the table and the verdict agree whichever wheels are covered" {
  var rng = random.new(1)
  for covers in every_wheel_set() {
    var orrery = with_covers(Orrery.cranked_to(rng.below(3_652_059)), covers)
    expect check_table(orrery) == (covers.size <= 6)
    for _ in 0..3 {
      orrery.nudge(Wheel.all[rng.below(10)], 1 + rng.below(40))
      _ = check_table(orrery)
    }
  }
}

test "the table and the verdict agree on each split between the two closest days" {
  for chosen in every_wheel_set() {
    // These three stand alike on both days.
    if chosen.any(wheel => wheel is :mercury | :venus | :earth) { continue }

    var orrery = Orrery.cranked_to(0)
    for wheel in chosen { orrery.nudge(wheel, 41 * 43 * 45) }
    expect check_table(orrery)
  }
}
