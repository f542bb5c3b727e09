// Sweeps that are too long for an unoptimized test. The proofs cover these cases in the source, and
// this tries them on optimized machine code.
import /src/orrery { Orrery }
import /src/reader { Reading }
import /src/sight { Sight }
import /src/wheels { Day, Wheel, calendar_days, wheel_count }
import ./wheel_sets { every_wheel_set }

fn check_every_day() {
  for day in 0..calendar_days {
    sight = Sight.of(Orrery.cranked_to(day))
    if reader.read(sight) != (Reading { day, offsets: [0; wheel_count] }) {
      panic("day {day} doesn't read back")
    }

    for panel in reader.panels(sight) {
      if panel.proposal(sight) != day { panic("{panel.wheels} is wrong on day {day}") }
    }
  }
}

// Checks this orrery, and each way to nudge up to `more` of the wheels in sight from `first_wheel`
// on. Returns the number of orreries that it checked.
fn check_nudges(orrery: Orrery, expected: Reading, first_wheel: Int, more: Int) -> Int {
  if reader.read(Sight.of(orrery)) != expected {
    panic("day {expected.day} with {expected.offsets} is misread, under {orrery.cover_flags}")
  }

  if more == 0 { return 1 }

  var checked = 1
  for at in first_wheel..wheel_count {
    wheel = Wheel.all[at]
    if orrery.is_covered(wheel) { continue }
    for teeth in -((wheel.teeth - 1) / 2)..=wheel.teeth / 2 {
      if teeth == 0 { continue }
      var nudged = orrery, reading = expected
      nudged.nudge(wheel, teeth)
      reading.offsets[at] = teeth
      checked += check_nudges(nudged, reading, at + 1, more - 1)
    }
  }

  checked
}

// Tries each way to cover up to six wheels, with each way to spend the other spares on nudges.
fn check_every_tampering(day: Day) {
  var with_no_covers = 0, with_covers = 0
  for covers in every_wheel_set() {
    if covers.size > 6 { continue }

    var orrery = Orrery.cranked_to(day)
    orrery.cover(covers)
    untouched = Reading { day, offsets: [0; wheel_count] }
    checked = check_nudges(orrery, untouched, 0, (6 - covers.size) / 2)
    if covers.is_empty() { with_no_covers += checked } else { with_covers += checked }
  }

  if with_no_covers != 15_625_732 or with_covers != 4_282_804 {
    panic("checked {with_no_covers} tamperings and {with_covers} with covers, which isn't all")
  }
}

fn main() {
  check_every_day()
  check_every_tampering(0)
  check_every_tampering(calendar_days - 1)
}
