// The reader's limits, which all come from how the six spare wheels are spent. A covered wheel
// costs one spare, and a nudge costs two.
import ./sight { Sight }
import ./vote
import ./wheels { Day, WheelCount, needed_wheels, spare_wheels }

// The most nudged wheels in sight that can always be put right. It's negative if too few wheels are
// in sight, so that no day is within it.
pub fn nudge_limit(sight: Sight) -> Int { nudge_limit_under(sight.cover_count()) }

pub fn nudge_limit_under(cover_count: WheelCount) -> Int {
  (spare_wheels - cover_count).floor_div(2)
}

pub fn has_too_few_wheels(sight: Sight) -> Bool { sight.wheels_in_sight() < needed_wheels }

pub fn votes_to_win(sight: Sight) -> Int { sight.wheels_in_sight() - nudge_limit(sight) }

// The fewest nudges in sight that can pass for another day. That day can share three wheels with
// the true one, and the reader forgives it as many more as the limit.
pub fn nudges_to_fool(sight: Sight) -> Int {
  sight.wheels_in_sight() - (needed_wheels - 1) - nudge_limit(sight)
}

pub spec fn fits(sight: Sight, day: Day) -> Bool {
  vote.wheels_against(sight, day) <= nudge_limit(sight)
}
