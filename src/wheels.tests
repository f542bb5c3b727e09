test "no two tooth counts share a factor" {
  for a in Wheel.all {
    for b in Wheel.all { expect a == b or a.teeth.gcd(b.teeth) == 1 }
  }
}

test "the calendar needs four wheels, and any four will do" {
  teeth = Wheel.all.map(wheel => Int(wheel.teeth)).sorted()
  expect teeth.size == wheel_count and needed_wheels == 4
  expect teeth[7] * teeth[8] * teeth[9] < calendar_days
  expect teeth[0] * teeth[1] * teeth[2] * teeth[3] >= calendar_days
}

test "each wheel shows the day's remainder" {
  expect Orrery.cranked_to(0).positions == [0; 10]
  expect Orrery.cranked_to(50).positions == [9, 7, 5, 3, 1, 50, 50, 50, 50, 50]
}

test "a nudge wraps around in both directions, however large it is" {
  var orrery = Orrery.cranked_to(0)
  orrery.nudge(:mercury, -1)
  orrery.nudge(:venus, 45)
  orrery.nudge(:earth, 45)
  orrery.nudge(:mars, Int.min_value())
  orrery.nudge(:pluto, 1)
  orrery.nudge(:pluto, Int.max_value())
  expect orrery.positions == [40, 2, 0, 11, 0, 0, 0, 0, 0, 42]
}

test "an offset goes the shorter way round, and forward on a tie" {
  (teeth, expected) = each((25, 25), (26, 26), (-26, 26), (27, -25), (52, 0), (-53, -1))
  var orrery = Orrery.cranked_to(1000)
  orrery.nudge(:jupiter, teeth)
  expect orrery.sight().offset(:jupiter, 1000) == expected
}

test "nudges of one wheel add up, even past the largest Int" {
  huge = Nudge { wheel: :pluto, teeth: Int.max_value() }  // 41 teeth more than whole turns
  nudges = [huge, Nudge { wheel: :mars, teeth: 3 }, huge, Nudge { wheel: :mars, teeth: -4 }]
  expect Orrery.cranked_to(0).after(nudges).positions == [0, 0, 0, 46, 0, 0, 0, 0, 0, 15]
}

test "a covered wheel is out of sight, but keeps its position and can be nudged" {
  var orrery = Orrery.cranked_to(50)
  orrery.cover([:venus, :pluto, :venus])
  orrery.nudge(:venus, 2)
  expect orrery.sight() == Sight.showing([9, none, 5, 3, 1, 50, 50, 50, 50, none])

  orrery.uncover([:venus, :mars])
  expect orrery.sight() == Sight.showing([9, 9, 5, 3, 1, 50, 50, 50, 50, none])
}
