import ./helpers { with_covers }
import ./orrery { Orrery }

const three_nudges: [u8] = embed "golden/three_nudges.txt"
const two_covers: [u8] = embed "golden/two_covers.txt"

test "draws the planets, where the nudged ones belong, and the key" {
  var orrery = Orrery.cranked_to(718_997)
  orrery.nudge(:mars, 9)
  orrery.nudge(:neptune, -20)
  orrery.nudge(:pluto, 1)
  expect (draw(Sight.of(orrery), 718_997, false) + "\n").bytes == three_nudges
}

test "draws the wheels in sight beside two covered ones" {
  var orrery = Orrery.cranked_to(718_997)
  orrery.cover([:venus, :pluto])
  orrery.nudge(:venus, -10)
  orrery.nudge(:mars, 3)
  orrery.nudge(:ceres, -1)
  expect (draw(Sight.of(orrery), 718_997, false) + "\n").bytes == two_covers
}

test "tooth 0 is at the top, and the teeth go clockwise" {
  expect cell_of(:jupiter, 0) == Cell { x: 0, y: -6 }
  expect cell_of(:jupiter, 13) == Cell { x: 6, y: 0 }
  expect cell_of(:jupiter, 26) == Cell { x: 0, y: 6 }
  expect cell_of(:jupiter, 39) == Cell { x: -6, y: 0 }
}

// The orrery as it is, or with nothing covered.
fn each_sight(orrery: Orrery) -> Sight { Sight.of(each(orrery, with_covers(orrery, []))) }

test "every planet in sight is visible, and the picture fits a terminal" (
  orrery: Orrery,
  day: Day,
) {
  sight = each_sight(orrery)
  picture = draw(sight, day, false)
  expect picture.lines().size == 21
  expect picture.lines().all(line => line.char_count() < 80)

  // Each one's first two letters are once in the key, and once in the sky unless it's covered.
  for wheel in Wheel.all {
    expect picture.count(wheel.title[..2]) == if sight.is_covered(wheel) { 1 } else { 2 }
  }
}

test "color changes nothing but the color" (orrery: Orrery, day: Day) {
  sight = each_sight(orrery)
  var colored = draw(sight, day, true).replace("\u{1b}[0m", "")
  for ink in Ink.all { colored = colored.replace("\u{1b}[{ink.escape_code}m", "") }
  expect colored.lines().map(line => line.trim_end()).join("\n") == draw(sight, day, false)
}

test "a nudged wheel in sight is red, and any other is cyan" (orrery: Orrery, day: Day) {
  sight = each_sight(orrery)
  picture = draw(sight, day, true)
  for wheel in Wheel.all {
    is_covered = sight.is_covered(wheel)
    color = if is_covered or orrery.position(wheel) == day % wheel.teeth { "1;36" } else { "1;31" }

    // It's in the key, and in the sky unless it's covered.
    expect picture.count("\u{1b}[{color}m{wheel.title[..2]}") == if is_covered { 1 } else { 2 }
  }
}

test "a covered wheel that's nudged has no planet, no () and no red" {
  var orrery = Orrery.cranked_to(718_997)
  orrery.cover([:venus])
  orrery.nudge(:venus, -10)
  picture = draw(Sight.of(orrery), 718_997, false)
  expect picture.contains("   Venus    x of 43\n")
  expect picture.count("Ve") == 1 and not picture.contains("()")
  expect not draw(Sight.of(orrery), 718_997, true).contains("\u{1b}[1;31m")
}
