// What the validator knows: who was assigned each job, what they uploaded, which answer was
// accepted, each host's record, and who is banned. Only this module can change it, so the rules
// here hold whatever the rest of the program does.
//
// An answer *rests on* each owner in its quorum, unless its job is a check, whose answer is known
// to be right. It's *suspect* once an owner that it rests on is banned.
part proofs/ledger

import ./checks { Checks }
import ./quorum { Ballot, HostId, OwnerId, Rules, Standing, form_quorum }
import ./record { Record, Verdict }
import ./scores { Scores, Tolerance, are_close, matches }

// Jobs are numbered from 0.
pub type JobId = Size

// What's fixed before the work starts. `owners` has the owner of each host.
pub data Project {
  rules: Rules,
  owners: List<OwnerId>,
  job_count: Size,
  checks: Checks = Checks {},
}

// Why the validator asked for a result.
pub type Reason = too_few | overdue | conflict | shared_owner | poor_record

pub data Assignment { deadline: Duration, reason: Reason }

// A late upload is one that came after the answer was accepted. Only a check's can have failed.
pub data Upload { scores: Scores, is_late: Bool, has_failed: Bool }

pub data Acceptance { answer: Scores, quorum: List<Ballot> }

// A host is assigned a job at most once, so a job and a host identify an assignment.
pub data Job {
  is_check: Bool = false,
  assignments: Map<HostId, Assignment> = Map(),
  uploads: Map<HostId, Upload> = Map(),
  accepted: Acceptance? = none,
}

// The failed result that got an owner banned.
pub data Ban { job: JobId, host: HostId }

pub type Refusal =
  | unknown_job
  | unknown_host
  | banned
  | already_assigned
  | not_assigned
  | already_uploaded
  | not_uploaded
  | cannot_vote
  | already_accepted
  | no_quorum

pub type Ledger {
  pub readonly project: Project,
  pub readonly jobs: List<Job>,
  pub readonly records: List<Record>,
  set_aside: List<Record>,              // the part of each record that's from suspect answers
  strikes: Map<OwnerId, Size> = Map(),  // how many of each owner's results have failed
  pub readonly bans: Map<OwnerId, Ban> = Map(),
  // the jobs whose answers rest on each owner. No check is among them.
  resting: Map<OwnerId, List<JobId>> = Map(),
}
  claim @jobs.size == @project.job_count and @records.size == @project.owners.size

  // Only an assignment can be uploaded.
  claim every job in @jobs { is_accounted_for(job, @project.owners.size) }

  // Every accepted answer has a quorum behind it.
  claim every job in @jobs { answer_has_quorum(job, @project) }

  // A record counts each of the host's assignments at most once, under its true verdict.
  claim every host, record in @records {
    every verdict: Verdict {
      record.count(verdict)
        == @jobs.count(job => has_verdict(job, host, verdict, @project.rules.tolerance))
    }
  }

  // Just the verdicts on suspect answers are set aside, each once.
  claim @set_aside.size == @records.size
  claim every host, aside in @set_aside {
    is_set_aside(aside, @jobs, @bans, host, @project.rules.tolerance)
  }

  claim every owner: OwnerId { lists_resting(@resting.get(owner) else [], @jobs, owner) }

  // A job is marked exactly when it's a check, and a result exactly when it fails one.
  claim every id, job in @jobs { is_marked(job, id, @project.checks) }

  // No check is ever accepted with a wrong answer.
  claim every id, job in @jobs {
    if job.accepted is some(accepted) { not @project.checks.refute(id, accepted.answer) }
  }

  // An owner is banned exactly when enough of their hosts' assignments have failed results.
  claim every owner: OwnerId {
    (@strikes.get(owner) else 0) == @jobs.sum(job => failures(job, @project.owners, owner))
      and @bans.has(owner) == ((@strikes.get(owner) else 0) >= @project.checks.strike_limit)
  }

  // No assignment, upload or accepted answer is ever changed or dropped, and every ban is upheld.
  claim every method { @keeps(old self) }

// Whether this ledger has every assignment, upload and accepted answer that the earlier one had,
// and has upheld each of its bans ever since.
pub spec fn Ledger.keeps(self, earlier: Ledger) -> Bool {
  @project == earlier.project
    and @jobs.size == earlier.jobs.size
    and every id, job in earlier.jobs { is_kept(job, @jobs[id]) }
    and @upholds_bans(earlier)
}

// Whoever was banned still is, has had no new assignment, and is in no new quorum.
spec fn Ledger.upholds_bans(self, earlier: Ledger) -> Bool {
  opaque

  (every owner, _ in earlier.bans { @bans.has(owner) }) and every id, job in earlier.jobs {
    id < @jobs.size and shuts_out(job, @jobs[id], earlier.project.owners, earlier.bans)
  }
}

spec fn shuts_out(before: Job, after: Job, owners: [OwnerId], bans: Map<OwnerId, Ban>) -> Bool {
  (every host, _ in after.assignments {
    before.assignments.has(host) or (owners.get(host) is some(owner) and not bans.has(owner))
  })
    and if before.accepted is none and after.accepted is some(accepted) {
      every ballot in accepted.quorum { not bans.has(ballot.owner) }
    }
}

// No verdict is ever reversed, and no credit is taken back.
pub proof fn credit_is_kept(earlier: Ledger, later: Ledger, host: HostId) {
  require later.keeps(earlier), host < earlier.records.size
  claim every id, job in earlier.jobs {
    if job.verdict(host, earlier.project.rules.tolerance) is some(verdict) {
      later.jobs[id].verdict(host, later.project.rules.tolerance) == verdict
    }
  }

  claim later.records[host].credit() >= earlier.records[host].credit()
}

// Nothing but a false result of their own can get an owner banned.
pub proof fn the_truthful_are_never_banned(ledger: Ledger, owner: OwnerId) {
  require every id, job in ledger.jobs {
    every host, upload in job.uploads {
      ledger.project.owners.get(host) != owner
        or not ledger.project.checks.refute(id, upload.scores)
    }
  }

  claim not ledger.bans.has(owner)
}

pub proof fn keeping_is_transitive(first: Ledger, second: Ledger, third: Ledger) {
  about second.keeps(first), third.keeps(second)
  claim if second.keeps(first) and third.keeps(second) { third.keeps(first) }
}

spec fn is_accounted_for(job: Job, host_count: Int) -> Bool {
  (every host, _ in job.assignments { host < host_count })
    and every host, _ in job.uploads { job.assignments.has(host) }
}

spec fn is_marked(job: Job, id: Int, checks: Checks) -> Bool {
  job.is_check == (0 <= id < checks.truths.size and checks.truths[id] is not none)
    and every _, upload in job.uploads { upload.has_failed == checks.refute(id, upload.scores) }
}

spec fn failures(job: Job, owners: [OwnerId], owner: OwnerId) -> Int {
  job.uploads.count((host, upload) => upload.has_failed and owners.get(host) == owner)
}

// The answer is one of the quorum's results, and each of its ballots has what the host really
// uploaded, and the host's real owner. None of them failed a check.
spec fn answer_has_quorum(job: Job, project: Project) -> Bool {
  accepted = job.accepted else return true
  form_quorum(accepted.quorum, project.rules)
    and accepted.quorum.size > 0
    and accepted.answer == accepted.quorum[0].scores
    and every ballot in accepted.quorum {
      project.owners.get(ballot.host) == ballot.owner
        and job.uploads.get(ballot.host) is some(upload)
        and upload.scores == ballot.scores
        and not upload.has_failed
    }
}

// A result has a verdict once its job has an answer, and is valid just if it matches that.
spec fn has_verdict(job: Job, host: Int, verdict: Verdict, tolerance: Int) -> Bool {
  job.accepted is some(accepted)
    and job.uploads.get(host) is some(upload)
    and (verdict == :valid) == are_close(upload.scores, accepted.answer, tolerance)
}

// The job isn't a check, and it has an answer whose quorum has a banned owner.
spec fn has_suspect_answer(job: Job, bans: Map<OwnerId, Ban>) -> Bool {
  not job.is_check
    and job.accepted is some(accepted)
    and any ballot in accepted.quorum { bans.has(ballot.owner) }
}

spec fn is_set_aside(
  aside: Record,
  jobs: [Job],
  bans: Map<OwnerId, Ban>,
  host: Int,
  tolerance: Int,
) -> Bool {
  every verdict: Verdict {
    aside.count(verdict) == suspect_count(jobs, bans, host, verdict, tolerance)
  }
}

// How often the host has had this verdict on a suspect answer.
spec fn suspect_count(
  jobs: [Job],
  bans: Map<OwnerId, Ban>,
  host: Int,
  verdict: Verdict,
  tolerance: Int,
) -> Int {
  jobs.count(job => has_verdict(job, host, verdict, tolerance) and has_suspect_answer(job, bans))
}

spec fn is_kept(before: Job, after: Job) -> Bool {
  (before.accepted is none or after.accepted == before.accepted)
    and (every host, assignment in before.assignments { after.assignments.get(host) == assignment })
    and every host, upload in before.uploads { after.uploads.get(host) == upload }
}

// Every job but this one is as it was.
spec fn changes_only(before: [Job], after: [Job], id: Int) -> Bool {
  after.size == before.size
    and every other, job in before { other == id or identical(after[other], job) }
}

// Returns none until the host has uploaded a result and the job has an answer.
pub fn Job.verdict(self, host: HostId, tolerance: Tolerance) -> Verdict? {
  claim every verdict: Verdict {
    (result == verdict) == has_verdict(self, host, verdict, tolerance)
  }

  accepted = try @accepted
  upload = try @uploads.get(host)
  if matches(upload.scores, accepted.answer, tolerance) { :valid } else { :invalid }
}

// Whether the job's answer rests on an owner who is now banned. A check's never does.
pub fn Job.is_suspect(self, bans: Map<OwnerId, Ban>) -> Bool {
  claim result == has_suspect_answer(self, bans)

  not @is_check
    and @accepted is some(accepted)
    and accepted.quorum.any(ballot => bans.has(ballot.owner))
}

pub fn Ledger.new(project: Project) -> Ledger {
  claim result.project == project
  claim every job in result.jobs { job.assignments.is_empty() and job.accepted is none }

  Ledger {
    project,
    jobs: List.filled_by(project.job_count, id => Job { is_check: project.checks.has(id) }),
    records: List.filled(project.owners.size, Record {}),
    set_aside: List.filled(project.owners.size, Record {}),
  }
}

pub fn Ledger.is_banned(self, host: HostId) -> Bool { @bans.has(@project.owners[host]) }

// Whether the host's result for the job is the one that got its owner banned.
pub fn Ledger.led_to_ban(self, id: JobId, host: HostId) -> Bool {
  @bans.get(@project.owners[host]) == Ban { job: id, host }
}

// The jobs whose answers a ban of the owner makes suspect. No check is among them.
pub fn Ledger.jobs_resting_on(self, owner: OwnerId) -> [JobId] { @resting.get(owner) else [] }

// Verdicts on suspect answers earn credit, but have no bearing on a host's standing.
pub fn Ledger.standing(self, host: HostId) -> Standing {
  // It's poor while more than one in five of the host's other verdicts are invalid.
  claim (result == :poor) == (4 * @counted(host, :invalid) > @counted(host, :valid))

  proof verdicts_split(@jobs, @bans, host, @project.rules.tolerance)
  @records[host].without(@set_aside[host]).standing()
}

// How often the host has had this verdict, on answers that aren't suspect.
spec fn Ledger.counted(self, host: Int, verdict: Verdict) -> Int {
  @jobs.count(
    job => has_verdict(job, host, verdict, @project.rules.tolerance)
      and not has_suspect_answer(job, @bans)
  )
}

// Whether the host has a result for the job that may join a quorum.
pub fn Ledger.can_vote(self, id: JobId, host: HostId) -> Bool {
  @jobs[id].uploads.get(host) is some(upload) and not upload.has_failed and not @is_banned(host)
}

// Returns a host's result for a job, weighed by the host's record as it is now, if it can vote.
pub fn Ledger.ballot(self, id: JobId, host: HostId) -> Ballot? {
  if not @can_vote(id, host) { return none }
  upload = @jobs[id].uploads[host]
  standing = @standing(host)
  Ballot { host, owner: @project.owners[host], standing, scores: upload.scores }
}

pub fn Ledger.assign(edit self, id: JobId, host: HostId, assignment: Assignment) {
  claim succeeds
    == (id < @jobs.size
      and host < @records.size
      and not (old self).is_banned(host)
      and not (old @jobs)[id].assignments.has(host))
  claim if succeeds { @jobs[id].assignments.get(host) == assignment }

  // Nothing else changes.
  claim if succeeds {
    changes_only(old @jobs, @jobs, id)
      and @jobs[id].assignments.size == (old @jobs)[id].assignments.size + 1
      and identical(@jobs[id], Job { ..(old @jobs)[id], assignments: @jobs[id].assignments })
  }

  claim if fails { identical(self, old self) }

  if id >= @jobs.size { fail Refusal.unknown_job }
  if host >= @records.size { fail Refusal.unknown_host }
  if @is_banned(host) { fail Refusal.banned }
  if @jobs[id].assignments.has(host) { fail Refusal.already_assigned }
  @jobs[id].assignments[host] = assignment
}

// Stores the result of an assignment, and judges it at once if the job has an answer. If it fails a
// check, that's a strike against its owner.
pub fn Ledger.upload(edit self, id: JobId, host: HostId, scores: Scores) {
  // An assignment's first upload is always taken, however late it is. Any other changes nothing.
  claim succeeds
    == (id < @jobs.size
      and (old @jobs)[id].assignments.has(host)
      and not (old @jobs)[id].uploads.has(host))
  claim if succeeds { @jobs[id].uploads[host].scores == scores }

  // It's late exactly when the job already had its answer.
  claim if succeeds {
    @jobs[id].uploads[host].is_late == ((old @jobs)[id].accepted is not none)
  }

  // No other upload is added, and no answer.
  claim if succeeds {
    changes_only(old @jobs, @jobs, id)
      and @jobs[id].uploads.size == (old @jobs)[id].uploads.size + 1
      and identical(@jobs[id], Job { ..(old @jobs)[id], uploads: @jobs[id].uploads })
  }

  claim if fails { identical(self, old self) }

  if id >= @jobs.size { fail Refusal.unknown_job }
  edit job = @jobs[id]
  if not job.assignments.has(host) { fail Refusal.not_assigned }
  if job.uploads.has(host) { fail Refusal.already_uploaded }
  has_failed = @project.checks.is_failed_by(id, scores)
  job.uploads[host] = Upload { scores, is_late: job.accepted is not none, has_failed }
  tolerance = @project.rules.tolerance
  if job.verdict(host, tolerance) is some(verdict) {
    @records[host].add(verdict)
    if job.is_suspect(@bans) { @set_aside[host].add(verdict) }
  }

  owner = @project.owners[host]
  if has_failed and add_strike(edit @strikes, owner) == @project.checks.strike_limit {
    ids = @resting.get(owner) else []
    ban(edit @bans, edit @set_aside, owner, Ban { job: id, host }, @jobs, ids, tolerance)
  }
}

// Returns how many strikes the owner now has. This and `ban` take fields, because a method could
// only be called once the ledger's claims held again.
fn add_strike(edit strikes: Map<OwnerId, Size>, owner: OwnerId) -> Int {
  strikes.get_or_insert(owner, 0) += 1
  strikes[owner]
}

// Bans the owner, and sets aside the verdicts on the answers that this makes suspect. `ids` are the
// jobs whose answers rest on the owner.
fn ban(
  edit bans: Map<OwnerId, Ban>,
  edit set_aside: List<Record>,
  owner: OwnerId,
  cause: Ban,
  jobs: [Job],
  ids: [JobId],
  tolerance: Tolerance,
) {
  proved require lists_resting(ids, jobs, owner)
  proved require every host, aside in set_aside { is_set_aside(aside, jobs, bans, host, tolerance) }
  claim every host, aside in set_aside { is_set_aside(aside, jobs, bans, host, tolerance) }

  set_aside_verdicts(edit set_aside, jobs, ids, bans, tolerance)
  bans[owner] = cause
  prove every host, aside in set_aside {
    every verdict: Verdict {
      aside.count(verdict) == suspect_count(jobs, bans, host, verdict, tolerance)
    }
  } by {
    suspicion_spreads(jobs, ids, old bans, bans, owner, host, verdict, tolerance, jobs.size)
  }
}

// Fixes the first host's result as the job's answer, if these hosts are a quorum, and judges every
// result that the job has so far.
pub fn Ledger.accept(edit self, id: JobId, hosts: [HostId]) {
  // A job that has no answer takes every real quorum, and nothing else.
  claim succeeds
    == (id < @jobs.size and (old @jobs)[id].accepted is none and are_quorum(old self, id, hosts))

  // The quorum that's stored is these hosts, in this order, and the answer is the first one's.
  claim if succeeds {
    @jobs[id].accepted is some(accepted)
      and accepted.quorum.map(ballot => ballot.host) == hosts
      and accepted.answer == @jobs[id].uploads[hosts[0]].scores
  }

  // The hosts are weighed by the records that they had just before.
  claim if succeeds {
    @jobs[id].accepted is some(accepted)
      and every ballot in accepted.quorum { ballot.standing == (old self).standing(ballot.host) }
  }

  // No other job is settled, and no assignment or upload is added.
  claim if succeeds {
    changes_only(old @jobs, @jobs, id)
      and identical(@jobs[id], Job { ..(old @jobs)[id], accepted: @jobs[id].accepted })
  }

  claim if fails { identical(self, old self) }

  if id >= @jobs.size { fail Refusal.unknown_job }
  if @jobs[id].accepted is not none { fail Refusal.already_accepted }
  var quorum = List<Ballot>()
  for at, host in hosts {
    invariant quorum.size == at
    invariant every i in 0..at {
      has_vote(self, id, hosts[i]) and quorum[i] == ballot_of(self, id, hosts[i])
    }

    if not @jobs[id].uploads.has(host) { fail Refusal.not_uploaded }
    quorum.push(@ballot(id, host) else fail Refusal.cannot_vote)
  }

  prove identical(quorum, hosts.map(host => ballot_of(self, id, host)))
  if not @project.rules.is_quorum(quorum) { fail Refusal.no_quorum }

  if not @jobs[id].is_check { add_resting(edit @resting, id, quorum) }
  @jobs[id].accepted = Acceptance { answer: quorum[0].scores, quorum }
  add_verdicts(edit @records, @jobs[id], @project.rules.tolerance)
}

// Whether the hosts all have votes on the job, which are a quorum by their records now.
spec fn are_quorum(ledger: Ledger, id: Int, hosts: [HostId]) -> Bool {
  (every host in hosts { has_vote(ledger, id, host) })
    and form_quorum(hosts.map(host => ballot_of(ledger, id, host)), ledger.project.rules)
}

spec fn has_vote(ledger: Ledger, id: Int, host: Int) -> Bool {
  ledger.jobs.get(id) is some(job)
    and job.uploads.get(host) is some(upload)
    and not upload.has_failed
    and ledger.project.owners.get(host) is some(owner)
    and not ledger.bans.has(owner)
}

// The defaults are for a host that hasn't uploaded, which is in no quorum.
spec fn ballot_of(ledger: Ledger, id: Int, host: HostId) -> Ballot {
  record = ledger.records.get(host) else Record {}
  aside = ledger.set_aside.get(host) else Record {}
  valid = record.valid - aside.valid
  invalid = record.invalid - aside.invalid
  Ballot {
    host,
    owner: ledger.project.owners.get(host) else 0,
    standing: if 5 * invalid > valid + invalid { :poor } else { :good },
    scores: (ledger.jobs.get(id) else Job {}).uploads.get(host)?.scores else [],
  }
}

spec fn is_updated(before: Record, after: Record, job: Job, host: Int, tolerance: Int) -> Bool {
  every verdict: Verdict {
    after.count(verdict) == before.count(verdict) + Int(has_verdict(job, host, verdict, tolerance))
  }
}

fn add_verdicts(edit records: List<Record>, job: Job, tolerance: Tolerance) {
  claim records.size == (old records).size
  claim every host, record in records {
    is_updated((old records)[host], record, job, host, tolerance)
  }

  for host, _ in job.uploads {
    invariant every other, record in records {
      if _rest.has(other) {
        record == (old records)[other]
      } else {
        is_updated((old records)[other], record, job, other, tolerance)
      }
    }

    if job.verdict(host, tolerance) is some(verdict) { records[host].add(verdict) }
  }
}

// Lists the job under each owner in its quorum. The job mustn't be a check.
fn add_resting(edit resting: Map<OwnerId, List<JobId>>, id: JobId, quorum: [Ballot]) {
  proved require every i in 0..quorum.size {
    every j in 0..i { quorum[i].owner != quorum[j].owner }
  }

  claim every owner: OwnerId { is_added_for(owner, old resting, resting, id, quorum) }

  for at, ballot in quorum {
    invariant every owner: OwnerId { is_added_for(owner, old resting, resting, id, quorum[..at]) }

    resting.get_or_insert(ballot.owner, []).push(id)
  }
}

// Adds the verdicts on the answers of these jobs, apart from those that are suspect already.
fn set_aside_verdicts(
  edit set_aside: List<Record>,
  jobs: [Job],
  ids: [JobId],
  bans: Map<OwnerId, Ban>,
  tolerance: Tolerance,
) {
  claim has_added(old set_aside, set_aside, jobs, ids, bans, tolerance)

  for id in ids {
    if not jobs[id].is_suspect(bans) { add_verdicts(edit set_aside, jobs[id], tolerance) }
  }
}
