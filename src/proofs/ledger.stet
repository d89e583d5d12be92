// Why the verdicts that are set aside are just those on suspect answers.
part of ledger

// The job isn't a check, and it has an answer whose quorum has the owner.
spec fn rests_on(job: Job, owner: OwnerId) -> Bool {
  not job.is_check
    and job.accepted is some(accepted)
    and any ballot in accepted.quorum { ballot.owner == owner }
}

// Whether the list has each job that rests on the owner once, and nothing else.
spec fn lists_resting(ids: [JobId], jobs: [Job], owner: OwnerId) -> Bool {
  every id: JobId {
    ids.count(listed => listed == id) == Int(id < jobs.size and rests_on(jobs[id], owner))
  }
}

// Whether the owner's list has gained the job if they're in the quorum, and otherwise nothing.
spec fn is_added_for(
  owner: OwnerId,
  before: Map<OwnerId, List<JobId>>,
  after: Map<OwnerId, List<JobId>>,
  id: JobId,
  quorum: [Ballot],
) -> Bool {
  earlier = before.get(owner) else []
  (after.get(owner) else [])
    == if quorum.any(ballot => ballot.owner == owner) { earlier + [id] } else { earlier }
}

// Whether the host has this verdict on the job, and its answer isn't suspect.
spec fn still_counts(
  jobs: [Job],
  id: Int,
  bans: Map<OwnerId, Ban>,
  host: Int,
  verdict: Verdict,
  tolerance: Int,
) -> Bool {
  jobs.get(id) is some(job)
    and has_verdict(job, host, verdict, tolerance)
    and not has_suspect_answer(job, bans)
}

// Whether each record has gained its host's verdicts on those of the jobs that aren't suspect.
spec fn has_added(
  before: [Record],
  after: [Record],
  jobs: [Job],
  ids: [JobId],
  bans: Map<OwnerId, Ban>,
  tolerance: Int,
) -> Bool {
  after.size == before.size and every host, record in after {
    every verdict: Verdict {
      record.count(verdict)
        == before[host].count(verdict)
          + ids.count(id => still_counts(jobs, id, bans, host, verdict, tolerance))
    }
  }
}

// After a ban, the suspect answers are those from before, and those that rest on the owner. This
// says so of the jobs before `end`.
proof fn suspicion_spreads(
  jobs: [Job],
  ids: [JobId],
  before: Map<OwnerId, Ban>,
  after: Map<OwnerId, Ban>,
  owner: OwnerId,
  host: Int,
  verdict: Verdict,
  tolerance: Int,
  end: Size,
) {
  require end <= jobs.size, lists_resting(ids, jobs, owner)
  require every other: OwnerId { after.has(other) == (other == owner or before.has(other)) }
  claim suspect_count(jobs[..end], after, host, verdict, tolerance)
    == suspect_count(jobs[..end], before, host, verdict, tolerance)
      + ids.count(id => id < end and still_counts(jobs, id, before, host, verdict, tolerance))

  if end > 0 {
    suspicion_spreads(jobs, ids, before, after, owner, host, verdict, tolerance, end - 1)
    one_more_job(jobs, ids, before, host, verdict, tolerance, end - 1)
  }
}

proof fn one_more_job(
  jobs: [Job],
  ids: [JobId],
  bans: Map<OwnerId, Ban>,
  host: Int,
  verdict: Verdict,
  tolerance: Int,
  last: Size,
) {
  claim ids.count(id => id < last + 1 and still_counts(jobs, id, bans, host, verdict, tolerance))
    == ids.count(id => id < last and still_counts(jobs, id, bans, host, verdict, tolerance))
      + if still_counts(jobs, last, bans, host, verdict, tolerance) {
        ids.count(listed => listed == last)
      } else {
        0
      }
}

// Each verdict is on an answer that's suspect, or on one that isn't.
proof fn verdicts_split(jobs: [Job], bans: Map<OwnerId, Ban>, host: Int, tolerance: Int) {
  claim every verdict: Verdict {
    jobs.count(job => has_verdict(job, host, verdict, tolerance))
      == suspect_count(jobs, bans, host, verdict, tolerance) + jobs.count(
        job => has_verdict(job, host, verdict, tolerance) and not has_suspect_answer(job, bans)
      )
  }
}
