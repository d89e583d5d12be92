// The text that the command prints. Jobs are numbered from 1 in it.
import unicode
import ./ledger { JobId, Ledger, Reason }
import ./quorum { HostId, OwnerId }
import ./roster { Roster }
import ./scenario { Scenario }
import ./scheduler
import ./scores { matches }
import ./simulation { Event, Outcome }
import ./work_left { WorkLeft }

const after_every_deadline = Duration.from_ms(Int.max_value())

table describe(reason: Reason) -> Str {
  :too_few      => "there are too few results"
  :overdue      => "a result is overdue"
  :conflict     => "results conflict"
  :shared_owner => "agreeing machines share an owner"
  :poor_record  => "a host has a poor record"
}

// Gives the verdicts on each job, then the hosts' credit, the run's totals, and any work that it
// gave up on.
pub fn write<E>(scenario: Scenario, roster: Roster, outcome: Outcome, add: fn([u8]) fails E) {
  left = WorkLeft.new(scenario.machines, outcome.ledger)
  for id in 0..scenario.job_count {
    add(
      "Job {id + 1}: {conclusion(scenario, outcome.ledger, left, id)}{label(outcome.ledger, id)}\n"
    )
    add(verdicts(roster.names, outcome.ledger, id))
    add("\n")
  }

  add(credits(scenario, roster.names, outcome.ledger))
  add("\n")
  add(totals(scenario, outcome))
  if scenario.rules.trusted is some(owner) { add(trusted_line(roster, outcome.ledger, owner)) }
  if scenario.check_spacing > 0 { add(check_totals(scenario, outcome.ledger)) }
  if gave_up_line(left) is some(line) { add(line) }
}

fn conclusion(scenario: Scenario, ledger: Ledger, left: WorkLeft, id: JobId) -> Text {
  if left.jobs[id] { return "undecided when the run gave up" }
  accepted = ledger.jobs[id].accepted else {
    reason = scheduler.reason_to_ask(ledger, id, after_every_deadline)
    return "undecided, because {describe(reason)}"
  }

  if not is_wrong(scenario, ledger, id) { return "accepted {accepted.answer}" }
  "accepted {accepted.answer}, but the truth is {scenario.folding().true_scores(id)}"
}

fn label(ledger: Ledger, id: JobId) -> Str {
  job = ledger.jobs[id]
  if job.is_check { " (check)" } else if job.is_suspect(ledger.bans) { " (suspect)" } else { "" }
}

// Whether the job has an answer that no honest result could match. Only a simulation can know this.
fn is_wrong(scenario: Scenario, ledger: Ledger, id: JobId) -> Bool {
  accepted = ledger.jobs[id].accepted else return false
  truth = scenario.folding().true_scores(id)
  not matches(accepted.answer, truth, scenario.margin())
}

// One indented row for each assignment, in the order that they were made.
fn verdicts(names: [Text], ledger: Ledger, id: JobId) -> Text {
  job = ledger.jobs[id]
  var rows = List<List<Text>>()
  for host, assignment in job.assignments {
    var row: List<Text> = ["  {names[host]}", verdict(ledger, id, host)]
    if job.uploads.get(host)?.has_failed == true { row[1].add(", failed check") }
    row.push(if job.uploads.get(host) is some(upload) { "{upload.scores}" } else { "-" })
    if assignment.reason != :too_few { row.push("asked because {describe(assignment.reason)}") }
    rows.push(row)
  }

  unicode.format_table(rows, [])
}

fn verdict(ledger: Ledger, id: JobId, host: HostId) -> Text {
  job = ledger.jobs[id]
  upload = job.uploads.get(host) else return "no result"
  judged = job.verdict(host, ledger.project.rules.tolerance) else return "pending"
  if upload.is_late { return "{judged.name}, late" }
  if job.accepted is some(accepted) and accepted.quorum.any(ballot => ballot.host == host) {
    return "{judged.name}, in quorum"
  }

  judged.name
}

fn credits(scenario: Scenario, names: [Text], ledger: Ledger) -> Text {
  var rows: List<List<Text>> = [["Host", "Kind", "Record", "Valid", "Invalid", "Credit"]]
  for host, record in ledger.records {
    rows.push([
      names[host],
      scenario.machines[host].behavior.name,
      if ledger.is_banned(host) { "banned" } else { ledger.standing(host).name },
      "{record.valid}",
      "{record.invalid}",
      "{record.credit()}",
    ])
  }

  unicode.format_table(rows, [:left, :left, :left, :right, :right, :right])
}

fn totals(scenario: Scenario, outcome: Outcome) -> Text {
  Outcome { ledger, traffic, tally } = outcome
  accepted = ledger.jobs.count(job => job.accepted is not none)
  stored = ledger.jobs.sum(job => job.uploads.size)
  var wrong = 0
  for id in 0..ledger.jobs.size { wrong += Int(is_wrong(scenario, ledger, id)) }

  """
    Jobs:     {accepted} accepted ({wrong} wrong), {ledger.jobs.size - accepted} undecided
    Uploads:  {stored} stored, {tally.repeated_uploads} ignored as repeats
    Messages: {traffic.sent} sent, {traffic.lost} lost, {traffic.duplicated} duplicated
    Crashes:  {tally.validator_crashes} of the validator, {tally.host_crashes} of hosts

    """
}

fn trusted_line(roster: Roster, ledger: Ledger, owner: OwnerId) -> Text {
  quorums = ledger.jobs.count(job => {
    job.accepted is some(accepted) and accepted.quorum.any(ballot => ballot.owner == owner)
  })

  "Trusted:  {roster.owner_names[owner]}, in {quorums} of the quorums\n"
}

fn check_totals(scenario: Scenario, ledger: Ledger) -> Text {
  checks = ledger.jobs.count(job => job.is_check)
  failed = ledger.jobs.sum(job => job.uploads.count((_, upload) => upload.has_failed))
  var suspect = 0, wrong = 0
  for id, job in ledger.jobs {
    if not job.is_suspect(ledger.bans) { continue }
    suspect += 1
    wrong += Int(is_wrong(scenario, ledger, id))
  }

  """
    Checks:   on {checks} of the jobs, failed by {failed} of the results
    Banned:   {ledger.bans.size} of the owners
    Suspect:  {suspect} of the answers ({wrong} wrong)

    """
}

// Returns none if the run left no work.
fn gave_up_line(left: WorkLeft) -> Text? {
  jobs = left.jobs.count(is_left => is_left)
  if jobs == 0 and left.assignments == 0 { return none }
  "Gave up:  on {jobs} of the jobs, and on {left.assignments} of the assignments\n"
}

// Returns none for a routine reply, which would crowd out the rest.
pub fn trace_line(roster: Roster, now: Duration, event: Event) -> Text? {
  names = roster.names
  description = match event {
    :saved(:assigned(id, host, assignment)) => {
      "job {id + 1} goes to {names[host]}, because {describe(assignment.reason)}"
    }
    :saved(:uploaded(id, host, scores)) => "{names[host]} uploads {scores} for job {id + 1}"
    :saved(:accepted(id, hosts)) => {
      "job {id + 1} is accepted from {hosts.map(host => names[host]).join(", ")}"
    }
    :failed_check(id, host) => "{names[host]} fails the check on job {id + 1}"
    :banned(owner) => "{roster.owner_names[owner]} is banned"
    :repeated_upload(id, host) => "{names[host]} uploads job {id + 1} again, which is ignored"
    :replied(host, :not_yours(id)) => "{names[host]} uploads job {id + 1} unasked, which is refused"
    :replied(_, _) => return none
    :validator_crashed => "the validator crashes"
    :validator_restarted => "the validator restarts from its journal"
    :host_crashed(host) => "{names[host]} crashes"
  }

  "{now.float_seconds().to_fixed(1).pad_start(7)}s  {description}\n"
}
