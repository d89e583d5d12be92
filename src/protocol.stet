// The messages between hosts and the validator. The network may lose, repeat or reorder any of
// them, so each is safe to handle twice. It does say truly which host a request came from.
import ./ledger { JobId }
import ./scores { Scores }

pub type Request = want_work | upload(JobId, Scores)

pub type Reply =
  | work(JobId)
  | no_work
  | received(JobId)   // The assignment has a result, from this upload or from an earlier one.
  | not_yours(JobId)  // The host was never assigned this job.
