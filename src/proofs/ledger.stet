// Why the verdicts that are set aside are just those on suspect answers.
part of ledger

// Whether the job's answer isn't suspect yet, and will be if the owner is banned.
spec fn falls_with(job: Job, owner: OwnerId, bans: Map<OwnerId, Ban>) -> Bool {
  not job.is_check
    and job.accepted is some(accepted)
    and (any ballot in accepted.quorum { ballot.owner == owner })
    and not is_in_doubt(job, bans)
}

// Whether each record has gained its host's verdicts on the answers that fall with the owner.
spec fn has_added(
  before: [Record],
  after: [Record],
  jobs: [Job],
  bans: Map<OwnerId, Ban>,
  owner: OwnerId,
  tolerance: Int,
) -> Bool {
  after.size == before.size and every host, record in after {
    record.valid
        == before[host].valid
          + jobs.count(job => is_valid(job, host, tolerance) and falls_with(job, owner, bans))
      and record.invalid
        == before[host].invalid
          + jobs.count(job => is_invalid(job, host, tolerance) and falls_with(job, owner, bans))
  }
}

// After a ban, the suspect answers are those from before, and those that fell with the owner.
proof fn doubt_spreads(
  jobs: [Job],
  end: Size,
  before: Map<OwnerId, Ban>,
  after: Map<OwnerId, Ban>,
  owner: OwnerId,
  host: Int,
  tolerance: Int,
) {
  require end <= jobs.size, every id, job in jobs { id < end or job.accepted is none }
  require every other: OwnerId { after.has(other) == (other == owner or before.has(other)) }
  claim jobs.count(job => is_valid(job, host, tolerance) and is_in_doubt(job, after))
    == jobs.count(job => is_valid(job, host, tolerance) and is_in_doubt(job, before))
      + jobs[..end].count(job => is_valid(job, host, tolerance) and falls_with(job, owner, before))
  claim jobs.count(job => is_invalid(job, host, tolerance) and is_in_doubt(job, after))
    == jobs.count(job => is_invalid(job, host, tolerance) and is_in_doubt(job, before))
      + jobs[..end].count(
        job => is_invalid(job, host, tolerance) and falls_with(job, owner, before)
      )

  if jobs.size > 0 {
    doubt_spreads(
      jobs[..jobs.size - 1],
      min(end, jobs.size - 1),
      before,
      after,
      owner,
      host,
      tolerance,
    )
  }
}

// Each verdict is on an answer that's suspect, or on one that isn't.
proof fn verdicts_split(jobs: [Job], bans: Map<OwnerId, Ban>, host: Int, tolerance: Int) {
  claim jobs.count(job => is_valid(job, host, tolerance))
    == jobs.count(job => is_valid(job, host, tolerance) and is_in_doubt(job, bans))
      + jobs.count(job => is_valid(job, host, tolerance) and not is_in_doubt(job, bans))
  claim jobs.count(job => is_invalid(job, host, tolerance))
    == jobs.count(job => is_invalid(job, host, tolerance) and is_in_doubt(job, bans))
      + jobs.count(job => is_invalid(job, host, tolerance) and not is_in_doubt(job, bans))
}
