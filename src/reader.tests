import random
import ./wheels { calendar_days }

// The plain version, written from the spec's words with its own numbers. It shares no code with the
// reader: it tries every four wheels, and sieves for their day without any weights.
const plain_teeth = [41, 43, 45, 47, 49, 52, 53, 59, 61, 67]

fn plain_find_day(positions: [u8]) -> Int? {
  for chosen in 0..1 << 10 {
    if chosen.count_ones() != 4 { continue }

    var day = 0, step = 1
    for at, teeth in plain_teeth {
      if (chosen >> at) & 1 == 0 { continue }
      while day % teeth != positions[at] { day += step }
      step *= teeth
    }

    var support = 0
    for at, teeth in plain_teeth { support += Int(day % teeth == positions[at]) }
    if day <= 3_652_058 and support >= 7 { return day }
  }

  none
}

fn expect_plain_answer(orrery: Orrery) {
  expect find_day(orrery).map(day => Int(day)) == plain_find_day(orrery.positions)
}

// Moves each wheel whose bit is set to where the number would put it.
fn drag_toward(edit orrery: Orrery, number: Int, chosen: Int) {
  for at, wheel in Wheel.all {
    if (chosen >> at) & 1 == 1 { orrery.nudge(wheel, number - orrery.position(wheel)) }
  }
}

test "there are only ten panels, and one of them avoids any three wheels" {
  expect panels.size == 10
  for a in Wheel.all {
    for b in Wheel.all {
      for c in Wheel.all {
        expect panels.any(panel => panel.wheels.all(wheel => not [a, b, c].has(wheel)))
      }
    }
  }
}

test "each weight counts on its own wheel alone, and their sum can't overflow" {
  for panel in panels {
    var period = 1, largest_sum = 0
    for at, wheel in panel.wheels {
      period *= wheel.teeth
      largest_sum += Int(panel.weights[at]) * (wheel.teeth - 1)
      for other in panel.wheels {
        expect Int(panel.weights[at]) % other.teeth == Int(other == wheel)
      }
    }

    expect panel.period == period and period >= calendar_days and largest_sum <= u32.max_value()
  }
}

test "an untouched orrery reads back its day" (day: Day) {
  expect read(Orrery.cranked_to(day)) == Reading { day, offsets: [0; 10] }
}

test "the reading is exact whichever three wheels or fewer are nudged" (day: Day, seed: Int) {
  var rng = random.new(seed)
  for chosen in 0..1 << wheel_count {
    if chosen.count_ones() > 3 { continue }

    var orrery = Orrery.cranked_to(day), offsets = [0; 10]
    for at, wheel in Wheel.all {
      if (chosen >> at) & 1 == 0 { continue }
      forward = 1 + rng.below(wheel.teeth / 2)
      back = 1 + rng.below((wheel.teeth - 1) / 2)
      offsets[at] = if rng.chance(0.5) { forward } else { -back }
      orrery.nudge(wheel, offsets[at])
    }

    expect read(orrery) == Reading { day, offsets }
  }
}

test "agrees with the plain version on any positions" (orrery: Orrery) {
  expect_plain_answer(orrery)
}

// Random positions seldom come near any day, so this splits the wheels between two days.
test "agrees with the plain version when two days compete" (day: Day, rival: Day, seed: Int) {
  var orrery = Orrery.cranked_to(day), rng = random.new(seed)
  drag_toward(edit orrery, rival, rng.below(1 << wheel_count))
  expect_plain_answer(orrery)
}

test "a number just outside the calendar isn't a day, though every wheel supports it" {
  var orrery = Orrery.cranked_to(0)
  drag_toward(edit orrery, each(-1, calendar_days), 0b11111_11111)
  expect find_day(orrery) is none
}

test "between the two closest days, the fourth nudge tips the answer" {
  rival = 41 * 43 * 45  // The first three wheels can't tell this from day 0.
  var orrery = Orrery.cranked_to(0)
  drag_toward(edit orrery, rival, 0b11100_00000)
  expect find_day(orrery) == 0
  drag_toward(edit orrery, rival, 0b00010_00000)
  expect find_day(orrery) == rival
}
