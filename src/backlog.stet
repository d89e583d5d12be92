// Finds the first job that needs a host. A large run has too many jobs to look at each one for each
// request, so a search starts as late as it can, and skips the jobs that earlier ones turned down.
import ./job_set { JobSet }
import ./ledger { JobId, Ledger }
import ./quorum { HostId, OwnerId }
import ./scheduler

// Why a job that's open to a host doesn't need it just now.
type Pause =
  | covered             // It's waiting for enough results, so it needs no host at all.
  | had_share(OwnerId)  // It needs none of this owner's hosts, but may need others.

// Ends a pause at the job's next deadline, when time alone may have made a difference.
data Alarm { due: Duration, id: JobId, pause: Pause }

// The job that a search found, and those that it turned down on the way.
data Findings { needy: JobId? = none, answered: List<JobId> = [], paused: List<Alarm> = [] }

// Answered jobs are passed over in three ways, since each of them alone would leave a slow case.
pub type Backlog {
  // Where each host's search starts. No earlier job is open to it, or ever will be. Without this, a
  // host would look again at each undecided job that it has had, which others may still need.
  first_open: List<JobId>,
  // Every earlier job has its answer. Without this, each host of a large crowd would step over all
  // of those jobs to move its own start.
  first_undecided: JobId = 0,
  // The jobs that every search skips, because they're answered or covered. A start can't move past
  // a covered job, which may need the host later, so this has to skip the answered ones beyond it.
  needs_nobody: JobSet = JobSet.new(),
  had_share: Map<OwnerId, JobSet> = Map(),  // the jobs that only this owner's searches skip
  alarms: Heap<Alarm> = Heap(),
}

pub fn Backlog.new(host_count: Size) -> Backlog {
  Backlog { first_open: List.filled(host_count, 0) }
}

// Call this when a job may have come to need a result, for any reason but a deadline.
pub fn Backlog.reconsider(edit self, ledger: Ledger, id: JobId) {
  if ledger.jobs[id].accepted is none { @needs_nobody.remove(id) }
}

// `agreed_votes` has those of each open job's strongest group.
pub fn Backlog.first_for(
  edit self,
  ledger: Ledger,
  agreed_votes: [Int],
  host: HostId,
  now: Duration,
) -> JobId? {
  @end_pauses(ledger, now)
  @move_start(ledger, host)
  findings = @search(ledger, agreed_votes, host, now)
  for id in findings.answered { @needs_nobody.add(id) }
  for alarm in findings.paused { @start_pause(alarm) }
  findings.needy
}

fn Backlog.move_start(edit self, ledger: Ledger, host: HostId) {
  while ledger.jobs.get(@first_undecided)?.accepted is not none { @first_undecided += 1 }
  var id = max(@first_open[host], @first_undecided)
  while ledger.jobs.get(id) is some(job) and not scheduler.is_open_to(job, host) { id += 1 }
  @first_open[host] = id
}

fn Backlog.search(
  self,
  ledger: Ledger,
  agreed_votes: [Int],
  host: HostId,
  now: Duration,
) -> Findings {
  owner = ledger.project.owners[host]
  var findings = Findings {}, id = @first_unskipped(owner, @first_open[host])
  while ledger.jobs.get(id) is some(job) {
    if scheduler.is_open_to(job, host) {
      pause = reason_to_pause(ledger, id, agreed_votes[id], owner, now) else {
        findings.needy = id
        break
      }

      findings.paused.push(Alarm { due: scheduler.next_deadline(job, now), id, pause })
    } else if job.accepted is not none {
      findings.answered.push(id)
    }

    id = @first_unskipped(owner, id + 1)
  }

  findings
}

fn reason_to_pause(
  ledger: Ledger,
  id: JobId,
  agreed_votes: Int,
  owner: OwnerId,
  now: Duration,
) -> Pause? {
  if scheduler.has_had_share(ledger, id, owner, now) { return :had_share(owner) }
  if scheduler.needs_more(ledger, id, agreed_votes, now) { none } else { :covered }
}

// The first job from `start` on that's worth a look for one of the owner's hosts.
fn Backlog.first_unskipped(self, owner: OwnerId, start: JobId) -> JobId {
  var id = @needs_nobody.first_missing(start)
  shared_out = @had_share.get(owner) else return id
  while shared_out.first_missing(id) != id {
    id = @needs_nobody.first_missing(shared_out.first_missing(id))
  }

  id
}

fn Backlog.start_pause(edit self, alarm: Alarm) {
  match alarm.pause {
    :covered => @needs_nobody.add(alarm.id)
    :had_share(owner) => @had_share.get_or_insert_by(owner, () => JobSet.new()).add(alarm.id)
  }

  @alarms.push(alarm, (a, b) => a.due < b.due)
}

fn Backlog.end_pauses(edit self, ledger: Ledger, now: Duration) {
  while @alarms.peek() is some(alarm) and alarm.due <= now {
    match alarm.pause {
      :covered => @reconsider(ledger, alarm.id)
      :had_share(owner) => @had_share[owner].remove(alarm.id)
    }

    @alarms.pop((a, b) => a.due < b.due)
  }
}
