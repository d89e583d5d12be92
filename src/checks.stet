// Spot checks: jobs whose true scores the validator knows, so that it can catch a false result.
import ./scores { Scores, Tolerance, are_close, matches }

pub type StrikeLimit = u32 where it >= 1

pub data Checks {
  truths: List<Scores?> = [],     // by job, with none for one that isn't a check. Empty if none is.
  margin: Tolerance = 0,          // how far from the truth a score may be
  strike_limit: StrikeLimit = 3,  // how many failed results get an owner banned
}

pub fn Checks.has(self, id: Size) -> Bool { id < @truths.size and @truths[id] is not none }

// Whether the job is a check, and the scores are too far from its truth, or too few or too many.
pub spec fn Checks.refute(self, id: Int, scores: [Int]) -> Bool {
  0 <= id < @truths.size and @truths[id] is some(truth) and not are_close(scores, truth, @margin)
}

// A result can only fail if its job is a check.
pub fn Checks.is_failed_by(self, id: Size, scores: [Int]) -> Bool {
  claim result == @refute(id, scores)

  id < @truths.size and @truths[id] is some(truth) and not matches(scores, truth, @margin)
}

test "a result fails if a score is beyond the margin, or it has too few or too many" {
  checks = Checks { truths: [[100, 200], none], margin: 7 }
  expect not checks.is_failed_by(0, [107, 193])
  expect checks.is_failed_by(0, [108, 200]) and checks.is_failed_by(0, [100, 192])
  expect checks.is_failed_by(0, [100]) and checks.is_failed_by(0, [100, 200, 300])
  expect checks.is_failed_by(0, [Int.min_value(), Int.max_value()])
  expect not checks.is_failed_by(each(1, 2), [])
}
