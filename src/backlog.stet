// Finds the first job that needs a host. A large crowd has thousands of jobs under way, so one that
// turns out to need nothing is skipped from then on, until something happens that may change that.
import ./job_set { JobSet }
import ./ledger { JobId, Ledger }
import ./quorum { HostId, OwnerId }
import ./scheduler

// When to look at a skipped job again. It has an owner if the job was only skipped for them.
data Alarm { due: Duration, id: JobId, owner: OwnerId? = none }

pub type Backlog {
  first_undecided: JobId = 0,  // Every earlier job has its answer.
  first_open: List<JobId>,  // by host. No earlier job is open to it.
  covered: JobSet = JobSet.new(),  // These have an answer, or are waiting for enough results.
  had_share: Map<OwnerId, JobSet> = Map(),  // the jobs that each owner has had their share of
  alarms: Heap<Alarm> = Heap(),
}

pub fn Backlog.new(host_count: Size) -> Backlog {
  Backlog { first_open: List.filled(host_count, 0) }
}

// Call this when a job may have come to need a result, for any reason but a deadline.
pub fn Backlog.reconsider(edit self, ledger: Ledger, id: JobId) {
  if ledger.jobs[id].accepted is none { @covered.remove(id) }
}

// `agreed_votes` has those of each open job's strongest group.
pub fn Backlog.first_for(
  edit self,
  ledger: Ledger,
  agreed_votes: [Int],
  host: HostId,
  now: Duration,
) -> JobId? {
  @ring_alarms(ledger, now)
  owner = ledger.project.owners[host]
  var id = @first_unskipped(owner, @first_open_to(ledger, host))
  while ledger.jobs.get(id) is some(job) {
    if job.accepted is not none {
      @covered.add(id)
    } else if not job.assignments.has(host) {
      if scheduler.has_had_share(ledger, id, owner, now) {
        @had_share.get_or_insert_by(owner, () => JobSet.new()).add(id)
        @set_alarm(Alarm { due: scheduler.next_deadline(job, now), id, owner })
      } else if scheduler.needs_more(ledger, id, agreed_votes[id], now) {
        return id
      } else {
        @covered.add(id)
        @set_alarm(Alarm { due: scheduler.next_deadline(job, now), id })
      }
    }

    id = @first_unskipped(owner, id + 1)
  }

  none
}

// The first job from `start` on that's worth a look for one of the owner's hosts.
fn Backlog.first_unskipped(self, owner: OwnerId, start: JobId) -> JobId {
  var id = @covered.first_missing(start)
  shared_out = @had_share.get(owner) else return id
  while shared_out.first_missing(id) != id {
    id = @covered.first_missing(shared_out.first_missing(id))
  }

  id
}

fn Backlog.set_alarm(edit self, alarm: Alarm) { @alarms.push(alarm, (a, b) => a.due < b.due) }

fn Backlog.ring_alarms(edit self, ledger: Ledger, now: Duration) {
  while @alarms.peek() is some(alarm) and alarm.due <= now {
    if alarm.owner is some(owner) {
      @had_share[owner].remove(alarm.id)
    } else {
      @reconsider(ledger, alarm.id)
    }

    @alarms.pop((a, b) => a.due < b.due)
  }
}

fn Backlog.first_open_to(edit self, ledger: Ledger, host: HostId) -> JobId {
  while ledger.jobs.get(@first_undecided)?.accepted is not none { @first_undecided += 1 }
  var id = max(@first_open[host], @first_undecided)
  while ledger.jobs.get(id) is some(job) and not scheduler.is_open_to(job, host) { id += 1 }
  @first_open[host] = id
  id
}
