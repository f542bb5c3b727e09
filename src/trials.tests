test "a trial moves exactly as many wheels as it says" (seed: Int, nudged: NudgeCount) {
  var rng = random.new(seed)
  (orrery, truth) = tampered(edit rng, nudged)
  expect truth.offsets.count(offset => offset != 0) == nudged
  for at, wheel in Wheel.all {
    expect orrery.position(wheel) == (truth.day + truth.offsets[at]).floor_mod(wheel.teeth)
  }
}

test "every wheel gets nudged to each of its other teeth" {
  var rng = random.new(1), seen = Set<(Int, Int)>()
  for _ in 0..10_000 {
    (_, truth) = tampered(edit rng, 1)
    for at, offset in truth.offsets {
      if offset != 0 { seen.add((at, offset)) }
    }
  }

  expect seen.size == Wheel.all.sum(wheel => wheel.teeth - 1)
}

test "the trials' days are spread over the whole calendar" {
  var rng = random.new(1), by_tenth = [0; 10]
  for _ in 0..10_000 {
    (_, truth) = tampered(edit rng, 0)
    by_tenth[truth.day * 10 / 3_652_059] += 1
  }

  expect by_tenth.all(count => 850 <= count <= 1150)  // five standard deviations either way
}

test "a reading is exact only if its culprits are right too" {
  truth = Reading { day: 5, offsets: [1, 0, 0, 0, 0, 0, 0, 0, 0, 0] }
  var score = Score { nudged: 1 }
  score.record(truth, truth)
  expect not score.breaks_guarantee()

  score.record(none, truth)
  score.record(Reading { ..truth, day: 6 }, truth)
  score.record(Reading { ..truth, offsets: [0; 10] }, truth)
  expect score == Score { nudged: 1, exact: 1, no_date: 1, fooled: 2 }
  expect score.breaks_guarantee()
}

test "every trial is run, and those within the limit are exact" (count: u8, seed: Int) {
  scores = run(count, [0, 1, 2, 3, 4], seed)
  expect scores.sum(score => score.total()) == count
  for score in scores {
    expect score.exact == if score.nudged <= 3 { score.total() } else { 0 }
  }
}
