// The validator's decisions. Each one is an Entry, and replaying the entries restores the validator
// after a crash.
import bytes { Bytes }
import ./backlog { Backlog }
import ./ledger { Assignment, JobId, Ledger, Project }
import ./protocol { Reply, Request }
import ./quorum { HostId }
import ./review_queue { ReviewQueue }
import ./scheduler
import ./scores { Scores }
import ./search { Search }

pub type Entry =
  | assigned(JobId, HostId, Assignment)
  | uploaded(JobId, HostId, Scores)
  | accepted(JobId, List<HostId>)

pub Entry is Bytes

pub type Validator {
  pub readonly ledger: Ledger,
  unfinished: List<JobId?>,  // by host, since each has one assignment at a time
  backlog: Backlog,
  reviews: ReviewQueue,
  // The votes of each open job's strongest group. The search is too slow to repeat for each
  // request.
  agreed_votes: List<Int>,
  searches: Map<JobId, Search> = Map(),  // for the open jobs that have results
  pub readonly new_entries: List<Entry> = [],
  pub readonly old_entries: ProofOnly<List<Entry>>,  // those that were replayed, or have been taken
}
  // Every change to the ledger has its entry, so a replay gives the very same ledger.
  claim identical(replayed(@ledger.project, @old_entries + @new_entries), some(@ledger))

  // The job that a host is told to go back to is one that it was assigned.
  claim were_assigned(@unfinished, @ledger)

  claim every method { @ledger.keeps(old @ledger) }

spec fn were_assigned(unfinished: [JobId?], ledger: Ledger) -> Bool {
  every host, held in unfinished {
    if held is some(id) { is_recorded(ledger, host, :work(id)) }
  }
}

// Whether the ledger has the assignment or the result that a reply tells the host of.
pub spec fn is_recorded(ledger: Ledger, host: Int, reply: Reply) -> Bool {
  match reply {
    :work(id) => ledger.jobs.get(id) is some(job) and job.assignments.has(host)
    :received(id) => has_result(ledger, id, host)
    :no_work | :not_yours(_) => true
  }
}

// What a request and its reply mean for the results in the ledger.
pub spec fn is_handled(
  before: Ledger,
  after: Ledger,
  host: Int,
  request: Request,
  reply: Reply,
) -> Bool {
  :upload(id, scores) = request else return adds_no_results(before, after)

  // An upload is acknowledged exactly when it's for one of the host's assignments.
  reply == (if is_recorded(before, host, :work(id)) { :received(id) } else { :not_yours(id) })
    and every each_id, job in after.jobs {
      // It's the only result that can be added, and its scores are stored as they were sent.
      every uploader, upload in job.uploads {
        has_result(before, each_id, uploader)
          or (each_id == id and uploader == host and upload.scores == scores)
      }
    }
}

spec fn adds_no_results(before: Ledger, after: Ledger) -> Bool {
  every id, job in after.jobs {
    every host, _ in job.uploads { has_result(before, id, host) }
  }
}

spec fn has_result(ledger: Ledger, id: Int, host: Int) -> Bool {
  ledger.jobs.get(id) is some(job) and job.uploads.has(host)
}

// The ledger that the entries lead to, or none if it refuses one.
pub spec fn replayed(project: Project, entries: [Entry]) -> Ledger? {
  last = entries.last() else return first_ledger(project)
  next_ledger(try replayed(project, entries[..entries.size - 1]), last)
}

// Only proofs call these two. They run the real code, in a form that a spec function can use.
fn first_ledger(project: Project) -> Ledger? { Ledger.new(project) }

fn next_ledger(ledger: Ledger, entry: Entry) -> Ledger? {
  var next = copy ledger
  apply(edit next, entry) catch _ { return none }
  next
}

// If some entries replay, so do the first few of them, and the rest undo none of what those did.
pub proof fn replay_keeps(project: Project, entries: [Entry], count: Int) {
  require 0 <= count <= entries.size
  claim if replayed(project, entries) is some(later) {
    replayed(project, entries[..count]) is some(earlier) and later.keeps(earlier)
  }

  if count < entries.size { replay_keeps(project, entries[..entries.size - 1], count) }
}

// Starts from the entries of earlier runs. Fails if the ledger refuses one of them.
pub fn Validator.recover(project: Project, entries: [Entry]) -> Validator {
  claim succeeds == (replayed(project, entries) is not none)
  claim if succeeds {
    result.ledger.project == project and result.old_entries == entries
  }

  claim if succeeds and replayed(project, entries) is some(saved) {
    adds_no_results(saved, result.ledger)
  }

  var ledger = Ledger.new(project)
  var unfinished: List<JobId?> = List.filled(project.owners.size, none)
  for at, entry in entries {
    invariant ledger.project == project
      and identical(replayed(project, entries[..at]), some(ledger))
    invariant were_assigned(unfinished, ledger)

    proof replay_keeps(project, entries, at + 1)
    apply(edit ledger, entry)
    note_unfinished(edit unfinished, entry)
  }

  reviews = ReviewQueue.new(ledger)
  var validator = Validator {
    ledger,
    unfinished,
    backlog: Backlog.new(project.owners.size),
    reviews,
    agreed_votes: List.filled(project.job_count, 0),
    old_entries: proof_only(entries),
  }

  validator.settle_changed_jobs()
  validator
}

// The reply mustn't be sent until the entries so far are on disk.
pub fn Validator.handle(edit self, now: Duration, host: HostId, request: Request) -> Reply {
  require host < @unfinished.size
  claim is_recorded(@ledger, host, result) and @old_entries == old @old_entries
  claim is_handled(old @ledger, @ledger, host, request, result)

  match request {
    :want_work => @find_work(now, host)
    :upload(id, scores) => @take_upload(id, host, scores)
  }
}

// Returns the entries that have been made since the last call, for the caller to save.
pub fn Validator.take_entries(edit self) -> List<Entry> {
  claim result == old @new_entries and @new_entries.is_empty()
  claim @old_entries == old @old_entries + result and identical(@ledger, old @ledger)

  @old_entries = proof_only(@old_entries + @new_entries)
  replace(edit @new_entries, [])
}

fn Validator.find_work(edit self, now: Duration, host: HostId) -> Reply {
  claim is_recorded(@ledger, host, result) and @old_entries == old @old_entries
  claim adds_no_results(old @ledger, @ledger)

  // The host has crashed, or the last reply was lost.
  if @unfinished[host] is some(id) { return :work(id) }
  if @ledger.is_banned(host) { return :no_work }

  id = @backlog.first_for(@ledger, @agreed_votes, host, now) else return :no_work
  reason = scheduler.reason_to_ask(@ledger, id, now)
  @decide(:assigned(id, host, Assignment { deadline: now + scheduler.time_allowed, reason }))
  :work(id)
}

fn Validator.take_upload(edit self, id: JobId, host: HostId, scores: Scores) -> Reply {
  claim is_recorded(@ledger, host, result) and @old_entries == old @old_entries
  claim is_handled(old @ledger, @ledger, host, :upload(id, scores), result)

  job = @ledger.jobs.get(id) else return :not_yours(id)
  if not job.assignments.has(host) { return :not_yours(id) }
  if job.uploads.has(host) { return :received(id) }

  @decide(:uploaded(id, host, scores))
  @settle_changed_jobs()
  :received(id)
}

// An acceptance can change other jobs, which this then goes on to.
fn Validator.settle_changed_jobs(edit self) {
  claim @old_entries == old @old_entries and adds_no_results(old @ledger, @ledger)

  while @reviews.next() is some(id) { @try_to_settle(id) }
}

// Searches an open job, and accepts any quorum that it has.
fn Validator.try_to_settle(edit self, id: JobId) {
  claim @old_entries == old @old_entries and adds_no_results(old @ledger, @ledger)

  rules = @ledger.project.rules
  ballots = scheduler.ballots(@ledger, id)
  group = @searches.get_or_insert(id, Search.new()).strongest_group(rules, ballots)
  @agreed_votes[id] = rules.total_votes(group)
  if @agreed_votes[id] >= rules.votes_needed() {
    _ = @searches.swap_remove(id)
    @decide(:accepted(id, group.map(ballot => ballot.host)))
  } else {
    @backlog.reconsider(@ledger, id)
  }
}

fn Validator.decide(edit self, take entry: Entry) {
  claim is_applied(@ledger, entry) and @old_entries == old @old_entries
  claim adds_only_its_result(old @ledger, @ledger, entry)

  apply(edit @ledger, entry) catch refusal { panic("the ledger refused a decision: {refusal}") }
  note_unfinished(edit @unfinished, entry)
  reweighed: List<HostId> = match entry {
    :assigned(_, _, _) => []
    :uploaded(id, host, _) => @reviews.note_upload(@ledger, id, host)
    :accepted(id, _) => @reviews.note_answer(@ledger, id)
  }

  @new_entries.push(entry)

  // A job that's waiting for one of these hosts may no longer be waiting for enough.
  for host in reweighed {
    if @unfinished[host] is some(id) { @backlog.reconsider(@ledger, id) }
  }
}

// New entries and replayed ones both take effect here.
fn apply(edit ledger: Ledger, entry: Entry) {
  claim succeeds == (next_ledger(old ledger, entry) is not none)
  claim if succeeds { identical(next_ledger(old ledger, entry), some(ledger)) }
  claim if succeeds { is_applied(ledger, entry) }
  claim ledger.keeps(old ledger) and adds_only_its_result(old ledger, ledger, entry)

  match entry {
    :assigned(id, host, assignment) => ledger.assign(id, host, assignment)
    :uploaded(id, host, scores) => ledger.upload(id, host, scores)
    :accepted(id, hosts) => ledger.accept(id, hosts)
  }
}

// Whether the ledger says what the entry does.
spec fn is_applied(ledger: Ledger, entry: Entry) -> Bool {
  match entry {
    :assigned(id, host, assignment) => {
      ledger.jobs.get(id) is some(job) and job.assignments.get(host) == assignment
    }
    :uploaded(id, host, scores) => {
      ledger.jobs.get(id) is some(job) and job.uploads.get(host)?.scores == scores
    }
    :accepted(id, hosts) => {
      ledger.jobs.get(id) is some(job)
        and job.accepted is some(accepted)
        and accepted.quorum.map(ballot => ballot.host) == hosts
    }
  }
}

spec fn adds_only_its_result(before: Ledger, after: Ledger, entry: Entry) -> Bool {
  every id, job in after.jobs {
    every host, _ in job.uploads {
      has_result(before, id, host)
        or (entry is :uploaded(its_id, its_host, _) and its_id == id and its_host == host)
    }
  }
}

fn note_unfinished(edit unfinished: List<JobId?>, entry: Entry) {
  match entry {
    :assigned(id, host, _) => unfinished[host] = id
    :uploaded(_, host, _) => unfinished[host] = none
    :accepted(_, _) => {}
  }
}
