test "no two tooth counts share a factor" {
  for a in Wheel.all {
    for b in Wheel.all { expect a == b or a.teeth.gcd(b.teeth) == 1 }
  }
}

test "the calendar needs four wheels, and any four will do" {
  teeth = Wheel.all.map(wheel => Int(wheel.teeth)).sorted()
  expect teeth.size == wheel_count and needed_wheels == 4
  expect teeth[7] * teeth[8] * teeth[9] < calendar_days
  expect teeth[0] * teeth[1] * teeth[2] * teeth[3] >= calendar_days
}
