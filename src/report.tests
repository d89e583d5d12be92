import ./auditor { Auditor, within }
import ./network { Traffic }
import ./quorum { Rules }
import ./random_runs { batch_of, harsh_scenario, random_scenario, with_checks }
import ./samples { first_assignment, pair_rules }
import ./scenario { Faults, Machine }
import ./simulation { Tally }

fn roster_for(scenario: Scenario) -> Roster {
  Roster {
    machines: scenario.machines,
    names: List.filled_by(scenario.machines.size, host => "host{host}"),
    owner_names: List.filled_by(scenario.machines.size, owner => "owner{owner}"),
  }
}

// The report's lines, with one space between words. test/reports/traced.out shows how they line up.
fn printed(scenario: Scenario, outcome: Outcome) -> List<Text> {
  var output = List<u8>()
  write(scenario, roster_for(scenario), outcome, piece => output.extend(piece))
  text = output.utf8() else panic("a report is text")
  text.lines().map(line => line.words().list().join(" "))
}

fn in_words(reason: Reason) -> Text {
  match reason {
    :too_few => "there are too few results"
    :overdue => "a result is overdue"
    :conflict => "results conflict"
    :shared_owner => "agreeing machines share an owner"
    :poor_record => "a host has a poor record"
  }
}

fn jobs_given_up(audit: Auditor) -> Set<Int> {
  owed =
    audit.owed().filter(((job, host)) => not audit.answers.has(job) and not audit.is_banned(host))
  Set.of(owed.map(((job, _)) => job))
}

fn due_conclusion(audit: Auditor, job: Int) -> Text {
  if jobs_given_up(audit).has(job) { return "undecided when the run gave up" }
  answer = audit.answers.get(job) else {
    reason = audit.reason(job, 1000h) else panic("an undecided job has a reason")
    return "undecided, because {in_words(reason)}"
  }

  if not audit.is_untrue(job, answer) { return "accepted {answer}" }
  "accepted {answer}, but the truth is {audit.scenario.folding().true_scores(job)}"
}

fn due_verdict(audit: Auditor, job: Int, host: Int) -> Text {
  scores = audit.results.get((job, host)) else return "no result -"
  end = if audit.failed.has((job, host)) { ", failed check {scores}" } else { " {scores}" }
  answer = audit.answers.get(job) else return "pending{end}"
  if audit.in_quorum.has((job, host)) { return "valid, in quorum{end}" }
  word = if within(scores, answer, audit.scenario.rules.tolerance) { "valid" } else { "invalid" }
  if audit.late.has((job, host)) { "{word}, late{end}" } else { "{word}{end}" }
}

// What the report should say, going by the run's events. Only the network counts its messages.
fn due_report(audit: Auditor, events: [Event], traffic: Traffic) -> List<Text> {
  scenario = audit.scenario
  var lines = List<Text>()
  for job in 0..scenario.job_count {
    mark = if audit.is_check(job) {
      " (check)"
    } else if audit.is_suspect(job) {
      " (suspect)"
    } else {
      ""
    }

    lines.push("Job {job + 1}: {due_conclusion(audit, job)}{mark}")
    for host in audit.asked(job) {
      reason = audit.assigned[(job, host)].reason
      why = if reason == :too_few { "" } else { " asked because {in_words(reason)}" }
      lines.push("host{host} {due_verdict(audit, job, host)}{why}")
    }

    lines.push("")
  }

  lines.push("Host Kind Record Valid Invalid Credit")
  for host, machine in scenario.machines {
    standing = if audit.is_banned(host) {
      "banned"
    } else if audit.is_poor(host) {
      "poor"
    } else {
      "good"
    }

    record = audit.record(host)
    counts = "{record.valid} {record.invalid} {10 * record.valid}"
    lines.push("host{host} {machine.behavior.name} {standing} {counts}")
  }

  accepted = audit.answers.size
  wrong = audit.answers.count((job, answer) => audit.is_untrue(job, answer))
  repeats = events.count(event => event is :repeated_upload(_, _))
  crashes = events.count(event => event is :validator_crashed)
  host_crashes = events.count(event => event is :host_crashed(_))
  lines.push("")
  lines.push("Jobs: {accepted} accepted ({wrong} wrong), {scenario.job_count - accepted} undecided")
  lines.push("Uploads: {audit.results.size} stored, {repeats} ignored as repeats")
  lines.push("Messages: {traffic.sent} sent, {traffic.lost} lost, {traffic.duplicated} duplicated")
  lines.push("Crashes: {crashes} of the validator, {host_crashes} of hosts")
  if scenario.rules.trusted is some(owner) {
    quorums = audit.in_quorum.count(key => audit.is_trusted(key.1))
    lines.push("Trusted: owner{owner}, in {quorums} of the quorums")
  }

  if scenario.check_spacing > 0 {
    checks = scenario.job_count.ceil_div(scenario.check_spacing)
    lines.push("Checks: on {checks} of the jobs, failed by {audit.failed.size} of the results")
    var banned = Set<Int>()
    for host, machine in scenario.machines {
      if audit.is_banned(host) { banned.add(machine.owner) }
    }

    lines.push("Banned: {banned.size} of the owners")
    suspect = audit.answers.keys().filter(job => audit.is_suspect(job))
    untrue = suspect.count(job => audit.is_untrue(job, audit.answers[job]))
    lines.push("Suspect: {suspect.size} of the answers ({untrue} wrong)")
  }

  if not audit.owed().is_empty() {
    jobs = jobs_given_up(audit).size
    assignments = audit.owed().count(pair => audit.assigned.has(pair))
    lines.push("Gave up: on {jobs} of the jobs, and on {assignments} of the assignments")
  }

  lines
}

// Runs the scenario, checks every line of its report, and returns them.
fn checked_report(scenario: Scenario) -> List<Text> {
  var audit = Auditor.new(scenario), events = List<Event>()
  outcome = simulation.run(scenario, (now, event) => {
    audit.observe(now, event)
    events.push(event)
  })

  lines = printed(scenario, outcome)
  expect lines == due_report(audit, events, outcome.traffic)
  lines
}

test "the report says what happened in any run" (seed: u64) {
  for scenario in batch_of(7, random_scenario, seed) { _ = checked_report(scenario) }
}

test "the report says what happened in a run that may not finish" (seed: u64) {
  for scenario in batch_of(4, harsh_scenario, seed) { _ = checked_report(scenario) }
}

test "the report says what happened in runs that give up in every way" {
  reports = List.filled_by(30, seed => checked_report(harsh_scenario(u64(seed))))
  given_up = reports.filter(lines => lines[lines.size - 1].starts_with("Gave up:"))
  expect 0 < given_up.size < reports.size
  for words in ["on 0 of the jobs", "on 0 of the assignments", "undecided, because", "accepted ["] {
    expect given_up.any(lines => lines.any(line => line.contains(words)))
  }
}

// Two sound owners can settle every job, so only the run can be to blame if they don't.
test "a report never blames volunteers who could have done all the work" (seed: u64) {
  scenario = Scenario {
    ..harsh_scenario(seed),
    rules: Rules { quorum: 2, tolerance: 5, score_count: 3 },
    machines: [Machine { owner: 0, behavior: :honest }, Machine { owner: 1, behavior: :slow }],
    noise: 2,
  }

  outcome = simulation.run(scenario, (_, _) => {})
  lines = printed(scenario, outcome)
  expect not lines.any(line => line.contains("undecided, because"))
  is_all_paid = outcome.ledger.records.all(record => record.valid == scenario.job_count)
  expect lines.any(line => line.starts_with("Gave up:")) == not is_all_paid
}

// Random runs seldom have the rarer lines, so these fixed ones make sure that each is compared.
test "the report says what happened in runs that have every kind of line" {
  var lines = List<Text>()
  for seed in 0..60 { lines.append(checked_report(random_scenario(u64(seed)))) }
  verdicts = ["no result", "pending", "valid [", "invalid [", "valid, late", "invalid, late"]
  for word in verdicts { expect lines.any(line => line.contains(" {word}")) }
  for reason in Reason.all {
    expect lines.any(line => line.ends_with("because {in_words(reason)}"))
  }

  expect lines.any(line => line.contains("but the truth is"))
}

test "the report says what happened in runs that have every kind of line about checks" {
  var lines = List<Text>()
  for seed in 0..60 {
    lines.append(checked_report(with_checks(random_scenario(u64(seed)))))
  }

  for words in [
    "] (check)", "results (check)", "pending, failed", "invalid, failed", "late, failed",
    "honest banned", "] (suspect)",
  ] {
    expect lines.any(line => line.contains(words))
  }
}

test "an answer is wrong once it's further from the truth than the tolerance and the noise" {
  scenario = Scenario {
    seed: 1,
    rules: pair_rules,
    job_count: 5,
    machines: [Machine { owner: 0, behavior: :faulty }, Machine { owner: 1, behavior: :faulty }],
    noise: 2,
    faults: Faults {},
  }

  var ledger = Ledger.new(scenario.project())
  for id, error in [7, 8, -7, -8] {
    for host in 0..2 {
      ledger.assign(id, host, first_assignment)
      ledger.upload(id, host, [scenario.folding().true_scores(id)[0] + error])
    }

    ledger.accept(id, [0, 1])
  }

  lines = printed(scenario, Outcome { ledger, traffic: Traffic {}, tally: Tally {} })
  expect lines.filter(line => line.contains("the truth")).map(line => line[..5])
    == ["Job 2", "Job 4"]
  expect lines.has("Jobs: 4 accepted (2 wrong), 1 undecided")
}

test "a run gives up on a banned host's assignment, but not on its job" {
  scenario = Scenario {
    seed: 1,
    rules: pair_rules,
    job_count: 2,
    machines: [Machine { owner: 0, behavior: :cheat }, Machine { owner: 0, behavior: :honest }],
    noise: 2,
    faults: Faults {},
    check_spacing: 2,
    strike_limit: 1,
  }

  var ledger = Ledger.new(scenario.project())
  for id in 0..2 { ledger.assign(id, id, first_assignment) }

  ledger.upload(0, 0, [])
  lines = printed(scenario, Outcome { ledger, traffic: Traffic {}, tally: Tally {} })
  expect lines.has("Job 2: undecided, because there are too few results")
  expect lines.last() == "Gave up: on 0 of the jobs, and on 1 of the assignments"
}

test "a trace names a banned owner, and not a host" {
  hosts = Roster.parse(["ann:honest", "ann:honest", "mal:cheat"])
  expect trace_line(hosts, 9.5s, :banned(1)) == "    9.5s  mal is banned\n"
}

test "a trace names the host that crashed, and leaves out routine replies" {
  hosts = Roster.parse(["ann:honest", "bob:honest"])
  expect trace_line(hosts, 61.5s, :host_crashed(1)) == "   61.5s  bob-1 crashes\n"
  expect trace_line(hosts, 0s, :replied(0, each(:work(0), :no_work, :received(0)))) is none
}
