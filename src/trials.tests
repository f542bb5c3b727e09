test "a trial covers and moves exactly as many wheels as it says" (seed: Int, nudged: NudgeCount) {
  var rng = random.new(seed)
  for cover_count in 0..=min(6, 10 - nudged) {
    (sight, truth) = tampered(edit rng, nudged, cover_count)
    expect truth.offsets.count(offset => offset != 0) == nudged
    expect Wheel.all.count(wheel => sight.position(wheel) is none) == cover_count
    for at, wheel in Wheel.all {
      match sight.position(wheel) {
        some(tooth) => expect tooth == (truth.day + truth.offsets[at]).floor_mod(wheel.teeth)
        none => expect truth.offsets[at] == 0
      }
    }
  }
}

test "any two wheels get covered, beside any other that's nudged" {
  var rng = random.new(1), seen = Set<(List<Wheel>, Int?)>()
  for _ in 0..10_000 {
    (sight, truth) = tampered(edit rng, 1, 2)
    covers = Wheel.all.filter(wheel => sight.is_covered(wheel))
    seen.add((covers, truth.offsets.find_where(offset => offset != 0)))
  }

  expect seen.size == 45 * 8
}

test "every wheel gets nudged to each of its other teeth" {
  var rng = random.new(1), seen = Set<(Int, Int)>()
  for _ in 0..10_000 {
    (_, truth) = tampered(edit rng, 1, 0)
    for at, offset in truth.offsets {
      if offset != 0 { seen.add((at, offset)) }
    }
  }

  expect seen.size == Wheel.all.sum(wheel => wheel.teeth - 1)
}

test "the trials' days are spread over the whole calendar" {
  var rng = random.new(1), by_tenth = [0; 10]
  for _ in 0..10_000 {
    (_, truth) = tampered(edit rng, 0, 0)
    by_tenth[truth.day * 10 / 3_652_059] += 1
  }

  expect by_tenth.all(count => 850 <= count <= 1150)  // five standard deviations either way
}

test "a reading is exact only if its culprits are right too" {
  truth = Reading { day: 5, offsets: [1, 0, 0, 0, 0, 0, 0, 0, 0, 0] }
  var score = Score { nudged: 1 }
  score.record(truth, truth)
  expect not score.breaks_guarantee(0)

  score.record(none, truth)
  score.record(Reading { ..truth, day: 6 }, truth)
  score.record(Reading { ..truth, offsets: [0; 10] }, truth)
  expect score == Score { nudged: 1, exact: 1, no_date: 1, fooled: 2 }
  expect score.breaks_guarantee(0)
}

test "every trial is run, and those within the limit are exact" (count: u8, seed: Int) {
  cover_count = each(0..=6)
  scores = run(count, [0, 1, 2, 3, 4], cover_count, seed)
  expect scores.sum(score => score.total()) == count
  for score in scores {
    expect score.exact == if 2 * score.nudged + cover_count <= 6 { score.total() } else { 0 }
  }
}
