// Stands in for the science: it makes up each job's true scores, and what hosts get in their place.
import random { Rng }
import ./ledger { JobId }
import ./scores { Scores }

const score_limit = 10_000

// Machines round differently, so an honest score may be up to `noise` away from the true one.
pub data Folding { seed: u64, score_count: Size, noise: u32 }

pub fn Folding.true_scores(self, job: JobId) -> Scores { @made_up(job, 0) }

// Hosts that use the same recipe forge the same scores.
pub fn Folding.forged_scores(self, job: JobId, recipe: Size) -> Scores { @made_up(job, recipe + 1) }

pub fn Folding.computed_scores(self, job: JobId, edit rng: Rng) -> Scores {
  @true_scores(job).map(score => score + rng.between(-Int(@noise), @noise))
}

fn Folding.made_up(self, job: JobId, source: Int) -> Scores {
  var rng = random.stream(i128(random.stream(@seed, source).next()), job)
  List.filled_by(@score_count, _ => rng.below(score_limit))
}
