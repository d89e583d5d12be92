// Finds the first job that needs a host. A large crowd has thousands of jobs under way, so each one
// that's found to need nothing is skipped from then on, until something happens that may change
// that.
import ./job_set { JobSet }
import ./ledger { JobId, Ledger }
import ./quorum { HostId }
import ./scheduler

// When to look at a skipped job again.
data Alarm { due: Duration, id: JobId }

pub type Backlog {
  first_undecided: JobId = 0,      // Every earlier job has its answer.
  first_open: List<JobId>,         // by host. No earlier job is open to it.
  covered: JobSet = JobSet.new(),  // These have an answer, or are waiting for enough results.
  alarms: Heap<Alarm> = Heap(),
}

pub fn Backlog.new(host_count: Size) -> Backlog {
  Backlog { first_open: List.filled(host_count, 0) }
}

// Call this when a job may have come to need a result, for any reason but a deadline.
pub fn Backlog.reconsider(edit self, ledger: Ledger, id: JobId) {
  if ledger.jobs[id].accepted is none { @covered.remove(id) }
}

// `agreed_votes` has those of each open job's strongest group.
pub fn Backlog.first_for(
  edit self,
  ledger: Ledger,
  agreed_votes: [Int],
  host: HostId,
  now: Duration,
) -> JobId? {
  @ring_alarms(ledger, now)
  owner = ledger.project.owners[host]
  var id = @covered.first_missing(@first_open_to(ledger, host))
  while ledger.jobs.get(id) is some(job) {
    if job.accepted is not none {
      @covered.add(id)
    } else if not job.assignments.has(host)
        and not scheduler.has_had_share(ledger, id, owner, now) {
      if scheduler.needs_more(ledger, id, agreed_votes[id], now) { return id }
      @covered.add(id)
      @alarms.push(Alarm { due: scheduler.next_deadline(job, now), id }, (a, b) => a.due < b.due)
    }

    id = @covered.first_missing(id + 1)
  }

  none
}

fn Backlog.ring_alarms(edit self, ledger: Ledger, now: Duration) {
  while @alarms.peek() is some(alarm) and alarm.due <= now {
    @reconsider(ledger, alarm.id)
    @alarms.pop((a, b) => a.due < b.due)
  }
}

fn Backlog.first_open_to(edit self, ledger: Ledger, host: HostId) -> JobId {
  while ledger.jobs.get(@first_undecided)?.accepted is not none { @first_undecided += 1 }
  var id = max(@first_open[host], @first_undecided)
  while ledger.jobs.get(id) is some(job) and not scheduler.is_open_to(job, host) { id += 1 }
  @first_open[host] = id
  id
}
