// When a job needs another result, and which hosts may be asked for it.
import ./ledger { Job, JobId, Ledger, Reason }
import ./quorum { Ballot, HostId, OwnerId }
import ./scores { matches }

// How long a host has before the validator stops counting on it. A later result is still taken.
pub const time_allowed = 1m

// A quorum has room for one of an owner's results, so more copies are mostly wasted work.
const copies_per_owner = 2

pub fn ballots(ledger: Ledger, id: JobId) -> List<Ballot> {
  ledger.jobs[id].uploads.filter_map((host, _) => ledger.ballot(id, host))
}

// The hosts that a job waits for. Each is the first of its owner's to be asked, and still has time,
// and the owner has uploaded nothing yet. Waiting for an owner's other machines would count that
// owner twice, or let them hold the job for longer.
fn awaited_hosts(ledger: Ledger, id: JobId, now: Duration) -> List<HostId> {
  job = ledger.jobs[id]
  owners = ledger.project.owners
  var seen = Set.of(job.uploads.map((host, _) => owners[host])), awaited = List<HostId>()
  for host, assignment in job.assignments {
    if now < assignment.deadline and not seen.has(owners[host]) { awaited.push(host) }
    seen.add(owners[host])
  }

  awaited
}

// Whether a job that has no answer would lack a quorum even if every result that it waits for
// agreed. `agreed_votes` are those of the strongest group among its results so far.
pub fn needs_more(ledger: Ledger, id: JobId, agreed_votes: Int, now: Duration) -> Bool {
  awaited = awaited_hosts(ledger, id, now)
  hoped_for = awaited.sum(host => ledger.records[host].standing().votes)
  agreed_votes + hoped_for < ledger.project.rules.votes_needed()
}

// Says why a job needs more results, given that it does.
pub fn reason_to_ask(ledger: Ledger, id: JobId, now: Duration) -> Reason {
  job = ledger.jobs[id]
  rules = ledger.project.rules
  counted_on = job.uploads.size + awaited_hosts(ledger, id, now).size
  overdue = job.assignments.count((host, assignment) => {
    now >= assignment.deadline and not job.uploads.has(host)
  })

  if counted_on + overdue < rules.quorum { return :too_few }
  if counted_on < rules.quorum { return :overdue }

  uploaded = ballots(ledger, id)
  has_conflict = uploaded.any(a => {
    not rules.is_well_formed(a.scores)
      or uploaded.any(b => not matches(a.scores, b.scores, rules.tolerance))
  })

  if has_conflict { return :conflict }
  owners = Set.of(uploaded.map(ballot => ballot.owner))
  if owners.size < uploaded.size { :shared_owner } else { :poor_record }
}

// Once this is false, it stays false.
pub fn is_open_to(job: Job, host: HostId) -> Bool {
  job.accepted is none and not job.assignments.has(host)
}

// Whether the owner has had their share of the job for now. They may have more once those deadlines
// pass, since another of their machines might be the only one that can complete a quorum.
pub fn has_had_share(ledger: Ledger, id: JobId, owner: OwnerId, now: Duration) -> Bool {
  recent = ledger.jobs[id].assignments.count((host, assignment) => {
    ledger.project.owners[host] == owner and now < assignment.deadline
  })

  recent >= copies_per_owner
}
