// When a job needs another result, and which hosts may be asked for it.
import ./ledger { Job, JobId, Ledger, Project, Reason }
import ./quorum { Ballot, HostId, OwnerId }

// How long a host has before the validator stops counting on it. A later result is still taken.
pub const time_allowed = 1m

// A quorum has room for one of an owner's results, so more copies are mostly wasted work.
const copies_per_owner = 2

// The job's results that may join a quorum.
pub fn ballots(ledger: Ledger, id: JobId) -> List<Ballot> {
  ledger.jobs[id].uploads.filter_map((host, _) => ledger.ballot(id, host))
}

// How many of the job's assignments are past their deadlines. Those all come first, since every
// host has the same time. There may be many, so this starts from the other end.
fn expired_count(job: Job, now: Duration) -> Int {
  var count = job.assignments.size
  while count > 0 and now < job.assignments.value_at(count - 1).deadline { count -= 1 }
  count
}

// The next time that one of the job's assignments falls overdue. Until then, time alone can't make
// it need another result, or give an owner a new share of it.
pub fn next_deadline(job: Job, now: Duration) -> Duration {
  job.assignments.value_at(expired_count(job, now)).deadline
}

// Adds up a number for each host that a job waits for. Each is the first of its owner's to be
// asked, and still has time, and the owner isn't banned and has uploaded nothing yet. Waiting for
// an owner's other machines would count that owner twice, or let them hold the job for longer.
fn sum_awaited(ledger: Ledger, id: JobId, now: Duration, worth: fn(HostId) -> Int) -> Int {
  job = ledger.jobs[id]
  owners = ledger.project.owners
  var total = 0
  for at in expired_count(job, now)..job.assignments.size {
    host = job.assignments.key_at(at)
    owner = owners[host]
    if job.uploads.any((uploader, _) => owners[uploader] == owner) { continue }
    if any earlier in 0..at { owners[job.assignments.key_at(earlier)] == owner } { continue }
    if not ledger.is_banned(host) { total += worth(host) }
  }

  total
}

// Whether a job that has no answer would lack a quorum even if every result that it waits for
// agreed. `agreed_votes` are those of the strongest group among its results so far.
pub fn needs_more(ledger: Ledger, id: JobId, agreed_votes: Int, now: Duration) -> Bool {
  Project { rules, owners, .. } = ledger.project
  hoped_for = sum_awaited(ledger, id, now, host => rules.votes(owners[host], ledger.standing(host)))
  agreed_votes + hoped_for < rules.votes_needed()
}

fn weight(project: Project, host: HostId) -> Int { project.rules.weight(project.owners[host]) }

// Says why a job needs more results, given that it does. Failed results are left out, and so are
// banned owners' results and assignments. Results are counted as if every record were good.
pub fn reason_to_ask(ledger: Ledger, id: JobId, now: Duration) -> Reason {
  job = ledger.jobs[id]
  rules = ledger.project.rules
  var counted_on = sum_awaited(ledger, id, now, host => weight(ledger.project, host)), overdue = 0
  for host, _ in job.uploads {
    if ledger.can_vote(id, host) { counted_on += weight(ledger.project, host) }
  }

  for host, assignment in job.assignments {
    if now >= assignment.deadline and not job.uploads.has(host) and not ledger.is_banned(host) {
      overdue += weight(ledger.project, host)
    }
  }

  if counted_on + overdue < rules.quorum { return :too_few }
  if counted_on < rules.quorum { return :overdue }

  uploaded = ballots(ledger, id)
  if rules.has_conflict(uploaded) { return :conflict }
  owners = Set.of(uploaded.map(ballot => ballot.owner))
  if owners.size < uploaded.size { :shared_owner } else { :poor_record }
}

// Once this is false, it stays false.
pub fn is_open_to(job: Job, host: HostId) -> Bool {
  job.accepted is none and not job.assignments.has(host)
}

// Whether the owner has had their share of the job for now. They may have more once those deadlines
// pass, since another of their machines might be the only one that can complete a quorum.
pub fn has_had_share(ledger: Ledger, id: JobId, owner: OwnerId, now: Duration) -> Bool {
  job = ledger.jobs[id]
  var recent = 0
  for at in expired_count(job, now)..job.assignments.size {
    if ledger.project.owners[job.assignments.key_at(at)] == owner { recent += 1 }
  }

  recent >= copies_per_owner
}
