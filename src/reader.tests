import random
import /test/wheel_sets { every_wheel_set, wheels_in }
import ./helpers { with_covers }
import ./orrery { Orrery }
import ./wheels { calendar_days }

// The plain version, written from the spec's words with its own numbers. It shares no code with the
// reader: it tries every four wheels, and sieves for their day without any weights.
const plain_teeth = [41, 43, 45, 47, 49, 52, 53, 59, 61, 67]

fn plain_find_day(orrery: Orrery) -> Int? {
  positions = orrery.positions
  for bits in 0..1 << 10 {
    if bits.count_ones() != 4 { continue }
    chosen = wheels_in(bits)
    if chosen.any(wheel => orrery.is_covered(wheel)) { continue }

    var day = 0, step = 1
    for wheel in chosen {
      teeth = plain_teeth[Int(wheel)]
      while day % teeth != positions[Int(wheel)] { day += step }
      step *= teeth
    }

    var spares_spent = 0
    for at, teeth in plain_teeth {
      spares_spent += if orrery.cover_flags[at] {
        1
      } else if day % teeth != positions[at] {
        2
      } else {
        0
      }
    }

    if day <= 3_652_058 and spares_spent <= 6 { return day }
  }

  none
}

fn expect_plain_answer(orrery: Orrery) {
  expect find_day(Sight.of(orrery)).map(day => Int(day)) == plain_find_day(orrery)
}

// Moves each of these wheels to where the number would put it.
fn drag_toward(edit orrery: Orrery, number: Int, chosen: [Wheel]) {
  for wheel in chosen { orrery.nudge(wheel, number - orrery.position(wheel)) }
}

test "there are only ten panels, and one of them avoids any three wheels" {
  all_panels = panels(Sight.of(Orrery.cranked_to(0)))
  expect all_panels.size == 10
  for a in Wheel.all {
    for b in Wheel.all {
      for c in Wheel.all {
        expect all_panels.any(panel => panel.wheels.all(wheel => not [a, b, c].has(wheel)))
      }
    }
  }
}

test "each weight counts on its own wheel alone, and their sum can't overflow" {
  for panel in panel_table.by_cover.flat_map(listed => copy listed) {
    var period = 1, largest_sum = 0
    for at, wheel in panel.wheels {
      period *= wheel.teeth
      largest_sum += Int(panel.weights[at]) * (wheel.teeth - 1)
      for other in panel.wheels {
        expect Int(panel.weights[at]) % other.teeth == Int(other == wheel)
      }
    }

    expect panel.period == period and period >= calendar_days and largest_sum <= u32.max_value()
  }
}

test "an untouched orrery reads back its day" (day: Day) {
  expect read(Sight.of(Orrery.cranked_to(day))) == Reading { day, offsets: [0; 10] }
}

test "the reading is exact whichever three wheels or fewer are nudged" (day: Day, seed: Int) {
  var rng = random.new(seed)
  for chosen in every_wheel_set() {
    if chosen.size > 3 { continue }

    var orrery = Orrery.cranked_to(day), offsets = [0; 10]
    for wheel in chosen {
      forward = 1 + rng.below(wheel.teeth / 2)
      back = 1 + rng.below((wheel.teeth - 1) / 2)
      offsets[Int(wheel)] = if rng.chance(0.5) { forward } else { -back }
      orrery.nudge(wheel, offsets[Int(wheel)])
    }

    expect read(Sight.of(orrery)) == Reading { day, offsets }
  }
}

test "whichever wheels are covered, it reads nudges up to the limit, and not one more" {
  var rng = random.new(1)
  for covers in every_wheel_set() {
    var truth = Reading { day: rng.below(calendar_days), offsets: [0; 10] }
    var orrery = with_covers(Orrery.cranked_to(truth.day), covers), order = Wheel.all
    var spares_spent = covers.size
    rng.shuffle(edit order)
    for wheel in order {
      expect (read(Sight.of(orrery)) == truth) == (spares_spent <= 6)

      teeth = 1 + rng.below(20)
      orrery.nudge(wheel, teeth)
      if not orrery.is_covered(wheel) {
        truth.offsets[Int(wheel)] = teeth
        spares_spent += 2
      }
    }
  }
}

test "agrees with the plain version on any positions" (orrery: Orrery) {
  expect_plain_answer(orrery)
  expect_plain_answer(with_covers(orrery, []))
}

// Random positions seldom come near any day, so this splits the wheels between two days.
test "agrees with the plain version when two days compete" (day: Day, rival: Day, seed: Int) {
  var orrery = Orrery.cranked_to(day), rng = random.new(seed)
  drag_toward(edit orrery, rival, wheels_in(rng.below(1 << wheel_count)))
  var order = Wheel.all
  rng.shuffle(edit order)
  for wheel in order {
    expect_plain_answer(orrery)
    orrery.cover([wheel])
  }
}

test "a number just outside the calendar isn't a day, though every wheel supports it" {
  var orrery = Orrery.cranked_to(0)
  drag_toward(edit orrery, each(-1, calendar_days), Wheel.all)
  expect find_day(Sight.of(orrery)) is none
}

test "between the two closest days, the fourth nudge tips the answer" {
  rival = 41 * 43 * 45  // The first three wheels can't tell this from day 0.
  var orrery = Orrery.cranked_to(0)
  drag_toward(edit orrery, rival, [:uranus, :neptune, :pluto])
  expect find_day(Sight.of(orrery)) == 0
  drag_toward(edit orrery, rival, [:saturn])
  expect find_day(Sight.of(orrery)) == rival
}
