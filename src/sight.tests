test "an offset goes the shorter way round, and forward on a tie" {
  (teeth, expected) = each((25, 25), (26, 26), (-26, 26), (27, -25), (52, 0), (-53, -1))
  var orrery = Orrery.cranked_to(1000)
  orrery.nudge(:jupiter, teeth)
  expect Sight.of(orrery).offset(:jupiter, 1000) == expected
}

test "a covered wheel is out of sight, but keeps its position and can be nudged" {
  var orrery = Orrery.cranked_to(50)
  orrery.cover([:venus, :pluto, :venus])
  orrery.nudge(:venus, 2)
  expect Sight.of(orrery) == Sight.showing([9, none, 5, 3, 1, 50, 50, 50, 50, none])

  orrery.uncover([:venus, :mars])
  expect Sight.of(orrery) == Sight.showing([9, 9, 5, 3, 1, 50, 50, 50, 50, none])
}
