import ./helpers { with_covers }

const three_nudges: [u8] = embed "golden/three_nudges.txt"

test "draws the planets, where the nudged ones belong, and the key" {
  var orrery = Orrery.cranked_to(718_997)
  orrery.nudge(:mars, 9)
  orrery.nudge(:neptune, -20)
  orrery.nudge(:pluto, 1)
  expect (draw(orrery, 718_997, false) + "\n").bytes == three_nudges
}

test "tooth 0 is at the top, and the teeth go clockwise" {
  expect cell_of(:jupiter, 0) == Cell { x: 0, y: -6 }
  expect cell_of(:jupiter, 13) == Cell { x: 6, y: 0 }
  expect cell_of(:jupiter, 26) == Cell { x: 0, y: 6 }
  expect cell_of(:jupiter, 39) == Cell { x: -6, y: 0 }
}

test "every planet is visible, and the picture fits a terminal" (orrery: Orrery, day: Day) {
  picture = draw(orrery, day, false)
  expect picture.lines().size == 21
  expect picture.lines().all(line => line.char_count() < 80)

  // Each one's first two letters are once in the sky, and once in the key.
  for wheel in Wheel.all { expect picture.count(wheel.title[..2]) == 2 }
}

test "color changes nothing but the color" (orrery: Orrery, day: Day) {
  var colored = draw(orrery, day, true).replace("\u{1b}[0m", "")
  for ink in Ink.all { colored = colored.replace("\u{1b}[{ink.escape_code}m", "") }
  expect colored.lines().map(line => line.trim_end()).join("\n") == draw(orrery, day, false)
}

test "a nudged wheel is red, and any other is cyan" (orrery: Orrery, day: Day) {
  picture = draw(with_covers(orrery, 0), day, true)
  for wheel in Wheel.all {
    color = if orrery.position(wheel) == day % wheel.teeth { "1;36" } else { "1;31" }

    // It's in the sky and in the key.
    expect picture.count("\u{1b}[{color}m{wheel.title[..2]}") == 2
  }
}
