// Decides which open jobs to search for a quorum again, and in what order. A job needs that when
// its ballots change: it gets a result, or one of its hosts' standing changes, or their owner is
// banned.
//
// The order shows in the verdicts, since one job's answer changes the records that weigh on the
// next. Jobs go in the order that they were queued. But a ban or a restart changes many at once, so
// it starts a sweep, which first gives each changed job one turn, from the lowest up.
import sorted { SortedSet }
import ./ledger { JobId, Ledger }
import ./quorum { HostId, OwnerId, Standing }

type Voter {
  standing: Standing,      // as it was when the host's jobs were last weighed
  jobs: List<JobId> = [],  // the open jobs that have its results, and maybe some settled ones
}

// `changed` says whether a job needs a search, and is sorted for the sweep. `queue` only gives the
// order after that. It may list a job more than once, and a turn is skipped if nothing has changed.
pub type ReviewQueue {
  voters: List<Voter>,  // by host
  changed: SortedSet<JobId> = SortedSet.new(),
  queue: Deque<JobId> = Deque(),
  sweep_from: JobId? = none,  // During a sweep, every earlier job has had its turn.
}

// Starts with a sweep of the open jobs that have results, since a crash can come between an upload
// and the acceptance that it led to.
pub fn ReviewQueue.new(ledger: Ledger) -> ReviewQueue {
  voters = List.filled_by(ledger.records.size, host => Voter { standing: ledger.standing(host) })
  var reviews = ReviewQueue { voters }, unsettled = List<JobId>()
  for id, job in ledger.jobs {
    if job.accepted is not none or job.uploads.is_empty() { continue }
    for host, _ in job.uploads { reviews.voters[host].jobs.push(id) }
    unsettled.push(id)
  }

  reviews.sweep(unsettled)
  reviews
}

// Takes the next job to search. It's still open, since only its own search can settle it.
pub fn ReviewQueue.next(edit self) -> JobId? {
  if @sweep_from is some(start) and @changed.iter().at_least(start).first() is some(id) {
    @sweep_from = id + 1
    _ = @changed.remove(id)
    return id
  }

  @sweep_from = none
  while @queue.pop_front() is some(id) {
    if @changed.remove(id) { return id }
  }

  none
}

// Call this once the ledger has stored the host's result. Returns the hosts whose say has changed.
pub fn ReviewQueue.note_upload(edit self, ledger: Ledger, id: JobId, host: HostId) -> List<HostId> {
  is_open = ledger.jobs[id].accepted is none
  if is_open { @voters[host].jobs.push(id) }
  var reweighed = @note_verdicts(ledger, [host])
  if is_open { @enqueue([id]) }
  if ledger.led_to_ban(id, host) {
    reweighed.append(@note_ban(ledger, ledger.project.owners[host]))
  }

  reweighed
}

// Call this once the ledger has accepted the job's answer. Returns the hosts whose say has changed.
pub fn ReviewQueue.note_answer(edit self, ledger: Ledger, id: JobId) -> List<HostId> {
  @note_verdicts(ledger, ledger.jobs[id].uploads.keys())
}

fn ReviewQueue.note_verdicts(edit self, ledger: Ledger, judged: [HostId]) -> List<HostId> {
  reweighed = judged.filter(host => @has_new_standing(ledger, host))
  for host in reweighed { @enqueue(@reweigh(ledger, host)) }
  reweighed
}

// A ban takes the owner's results out of every open job, and sets aside the verdicts on the answers
// that rest on them.
fn ReviewQueue.note_ban(edit self, ledger: Ledger, banned: OwnerId) -> List<HostId> {
  var reweighed = Set<HostId>()
  for host, owner in ledger.project.owners {
    if owner == banned { reweighed.add(host) }
  }

  for id in ledger.jobs_resting_on(banned) {
    for host, _ in ledger.jobs[id].uploads {
      if @has_new_standing(ledger, host) { reweighed.add(host) }
    }
  }

  for host in reweighed { @sweep(@reweigh(ledger, host)) }
  reweighed.keys()
}

fn ReviewQueue.has_new_standing(self, ledger: Ledger, host: HostId) -> Bool {
  ledger.standing(host) != @voters[host].standing
}

// Records the host's standing, and returns the open jobs that have its results, from the lowest up.
fn ReviewQueue.reweigh(edit self, ledger: Ledger, host: HostId) -> List<JobId> {
  edit voter = @voters[host]
  voter.standing = ledger.standing(host)
  voter.jobs.retain(id => ledger.jobs[id].accepted is none)
  voter.jobs.sort()
  voter.jobs
}

fn ReviewQueue.enqueue(edit self, ids: [JobId]) {
  for id in ids {
    _ = @changed.add(id)
    @queue.push_back(id)
  }
}

fn ReviewQueue.sweep(edit self, ids: [JobId]) {
  for id in ids { _ = @changed.add(id) }
  @sweep_from = 0
}
