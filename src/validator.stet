// The validator's decisions. Each one is an Entry, and replaying the entries restores the validator
// after a crash.
import bytes { Bytes }
import ./ledger { Assignment, JobId, Ledger, Project }
import ./protocol { Reply, Request }
import ./quorum { HostId, total_votes }
import ./scheduler
import ./scores { Scores }
import ./search

pub type Entry =
  | assigned(JobId, HostId, Assignment)
  | uploaded(JobId, HostId, Scores)
  | accepted(JobId, List<HostId>)

pub Entry is Bytes

type HostState {
  unfinished: JobId? = none,  // A host has one assignment at a time.
  first_open: JobId = 0,  // No earlier job is open to the host, so the search for work starts here.
}

pub type Validator {
  pub readonly ledger: Ledger,
  hosts: List<HostState>,
  // The votes of each open job's strongest group. The search is too slow to repeat for each
  // request.
  agreed_votes: List<Int>,
  to_review: Deque<JobId> = Deque(),  // jobs whose strongest group may have changed
  new_entries: List<Entry> = [],
}

// Starts from the entries of earlier runs. Fails if the ledger refuses one of them.
pub fn Validator.recover(project: Project, entries: [Entry]) -> Validator {
  hosts = List.filled(project.owners.size, HostState {})
  agreed_votes = List.filled(project.job_count, 0)
  var validator = Validator { ledger: Ledger.new(project), hosts, agreed_votes }
  for entry in entries { validator.apply(entry) }

  // A crash can come between an upload and the acceptance that it led to.
  for id in 0..project.job_count { validator.to_review.push_back(id) }
  validator.review_jobs()
  validator
}

// The reply mustn't be sent until the entries so far are on disk.
pub fn Validator.handle(edit self, now: Duration, host: HostId, request: Request) -> Reply {
  require host < @hosts.size

  match request {
    :want_work => @find_work(now, host)
    :upload(id, scores) => @take_upload(id, host, scores)
  }
}

// Returns the entries that have been made since the last call, for the caller to save.
pub fn Validator.take_entries(edit self) -> List<Entry> { replace(edit @new_entries, []) }

fn Validator.find_work(edit self, now: Duration, host: HostId) -> Reply {
  // The host has crashed, or the last reply was lost.
  if @hosts[host].unfinished is some(id) { return :work(id) }

  owner = @ledger.project.owners[host]
  for id in @hosts[host].first_open..@ledger.jobs.size {
    if not scheduler.is_open_to(@ledger.jobs[id], host) {
      if id == @hosts[host].first_open { @hosts[host].first_open += 1 }
      continue
    }

    if not scheduler.needs_more(@ledger, id, @agreed_votes[id], now) { continue }
    if scheduler.has_had_share(@ledger, id, owner, now) { continue }
    reason = scheduler.reason_to_ask(@ledger, id, now)
    @decide(:assigned(id, host, Assignment { deadline: now + scheduler.time_allowed, reason }))
    return :work(id)
  }

  :no_work
}

fn Validator.take_upload(edit self, id: JobId, host: HostId, scores: Scores) -> Reply {
  job = @ledger.jobs.get(id) else return :not_yours(id)
  if not job.assignments.has(host) { return :not_yours(id) }
  if job.uploads.has(host) { return :received(id) }

  @decide(:uploaded(id, host, scores))
  @to_review.push_back(id)
  @review_jobs()
  :received(id)
}

fn Validator.review_jobs(edit self) {
  rules = @ledger.project.rules
  while @to_review.pop_front() is some(id) {
    if @ledger.jobs[id].accepted is not none { continue }
    group = search.strongest_group(rules, scheduler.ballots(@ledger, id))
    @agreed_votes[id] = total_votes(group)
    if rules.is_quorum(group) { @decide(:accepted(id, group.map(ballot => ballot.host))) }
  }
}

fn Validator.decide(edit self, take entry: Entry) {
  standings = @hosts_judged_by(entry).map(host => (host, @ledger.records[host].standing()))
  @apply(entry) catch refusal { panic("the ledger refused a decision: {refusal}") }
  @new_entries.push(entry)

  // When a host's standing changes, so does the weight of its results for other jobs.
  for (host, before) in standings {
    if @ledger.records[host].standing() == before { continue }
    for id, job in @ledger.jobs {
      if job.accepted is none and job.uploads.has(host) { @to_review.push_back(id) }
    }
  }
}

// The hosts whose records the entry could change.
fn Validator.hosts_judged_by(self, entry: Entry) -> List<HostId> {
  match entry {
    :assigned(_, _, _) => []
    :uploaded(_, host, _) => [host]
    :accepted(id, _) => @ledger.jobs[id].uploads.keys()
  }
}

// New entries and replayed ones both take effect here.
fn Validator.apply(edit self, entry: Entry) {
  match entry {
    :assigned(id, host, assignment) => {
      @ledger.assign(id, host, assignment)
      @hosts[host].unfinished = id
    }
    :uploaded(id, host, scores) => {
      @ledger.upload(id, host, scores)
      @hosts[host].unfinished = none
    }
    :accepted(id, hosts) => @ledger.accept(id, hosts)
  }
}
