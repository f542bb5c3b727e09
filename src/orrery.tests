test "each wheel shows the day's remainder" {
  expect Orrery.cranked_to(0).positions == [0; 10]
  expect Orrery.cranked_to(50).positions == [9, 7, 5, 3, 1, 50, 50, 50, 50, 50]
}

test "a nudge wraps around in both directions, however large it is" {
  var orrery = Orrery.cranked_to(0)
  orrery.nudge(:mercury, -1)
  orrery.nudge(:venus, 45)
  orrery.nudge(:earth, 45)
  orrery.nudge(:mars, Int.min_value())
  orrery.nudge(:pluto, 1)
  orrery.nudge(:pluto, Int.max_value())
  expect orrery.positions == [40, 2, 0, 11, 0, 0, 0, 0, 0, 42]
}

test "nudges of one wheel add up, even past the largest Int" {
  huge = Nudge { wheel: :pluto, teeth: Int.max_value() }  // 41 teeth more than whole turns
  nudges = [huge, Nudge { wheel: :mars, teeth: 3 }, huge, Nudge { wheel: :mars, teeth: -4 }]
  expect Orrery.cranked_to(0).after(nudges).positions == [0, 0, 0, 46, 0, 0, 0, 0, 0, 15]
}
