// Tampers with orreries at random, and scores the reader against what was really done.
import random
import ./limits
import ./orrery { Orrery }
import ./reader { Reading }
import ./sight { Sight }
import ./wheels { Wheel, calendar_days, spare_wheels, wheel_count }

pub type NudgeCount = Int where 0 <= it <= wheel_count
pub type CoverCount = Int where 0 <= it <= spare_wheels

// How the trials with one number of nudged wheels ended.
pub data Score { nudged: NudgeCount, exact: Int = 0, no_date: Int = 0, fooled: Int = 0 }

pub fn Score.total(self) -> Int { @exact + @no_date + @fooled }

// Only a bug could make this true.
pub fn Score.breaks_guarantee(self, cover_count: CoverCount) -> Bool {
  @nudged <= limits.nudge_limit_under(cover_count) and @exact != @total()
}

// Shares the trials as evenly as possible among these numbers of nudged wheels.
pub fn run(
  count: Int,
  nudge_counts: [NudgeCount],
  cover_count: CoverCount,
  seed: Int,
) -> List<Score> {
  require count >= 0, nudge_counts.all(nudged => nudged + cover_count <= wheel_count)

  // Each trial is a new tampering, which is put to the reader and scored by the reader's answer.
  claim tampered.calls.size == Score.record.calls.size
  claim reader.read.calls.size == Score.record.calls.size
  claim before Score.record(score, found, truth) {
    last tampered(_, nudged, trial_cover_count) returned (sight, done)
      and nudged == score.nudged
      and trial_cover_count == cover_count
      and done == truth
      and last reader.read(sight) returned found
  }

  // The table counts those trials and no others, and nothing else changes a row.
  claim result.sum(row => row.exact + row.no_date + row.fooled) == Score.record.calls.size
  claim every row in result { is_as_recorded(row) }

  var rng = random.new(seed), scores = List<Score>()
  for at, nudged in nudge_counts {
    invariant scores.sum(row => row.exact + row.no_date + row.fooled) == Score.record.calls.size

    share = count / nudge_counts.size + Int(at < count % nudge_counts.size)
    var score = Score { nudged }
    for _ in 0..share {
      invariant scores.sum(row => row.exact + row.no_date + row.fooled)
          + score.exact
          + score.no_date
          + score.fooled
        == Score.record.calls.size
      invariant is_as_recorded(score)

      (sight, truth) = tampered(edit rng, nudged, cover_count)
      score.record(reader.read(sight), truth)
    }

    scores.push(score)
  }

  scores
}

// The row has no trials, or is just as the scoring of a trial left it.
spec fn is_as_recorded(row: Score) -> Bool {
  row == (Score { nudged: row.nudged }) or any Score.record(score) returned _ { score == row }
}

fn Score.record(edit self, found: Reading?, truth: Reading) {
  claim @nudged == old @nudged
  claim @exact == old @exact + Int(found == truth)
  claim @no_date == old @no_date + Int(found is none)
  claim @fooled == old @fooled + Int(found is not none and found != truth)

  match found {
    none => @no_date += 1
    some(reading) if reading == truth => @exact += 1
    some(_) => @fooled += 1
  }
}

// Covers this many wheels of an orrery on a random day, and moves exactly this many of the others.
// Returns what's in sight, and what was done. A change to the order of the draws would change the
// table that a seed gives.
fn tampered(edit rng: random.Rng, nudged: NudgeCount, cover_count: CoverCount) -> (Sight, Reading) {
  var truth = Reading { day: rng.below(calendar_days), offsets: [0; wheel_count] }
  var orrery = Orrery.cranked_to(truth.day), order = Wheel.all
  for done in 0..cover_count { order.swap(done, done + rng.below(wheel_count - done)) }
  orrery.cover(order[..cover_count])

  for done in cover_count..cover_count + nudged {
    order.swap(done, done + rng.below(wheel_count - done))
    wheel = order[done]
    teeth = random_movement(edit rng, wheel)
    orrery.nudge(wheel, teeth)
    truth.offsets[Int(wheel)] = teeth
  }

  (Sight.of(orrery), truth)
}

// Picks any other tooth, and returns the shorter way to it.
fn random_movement(edit rng: random.Rng, wheel: Wheel) -> Int {
  teeth = rng.below(wheel.teeth - 1) - (wheel.teeth - 1) / 2
  teeth + Int(teeth >= 0)
}
