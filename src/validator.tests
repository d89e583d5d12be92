import random
import ./auditor { Auditor }
import ./checks { Checks }
import ./quorum { Rules }
import ./random_runs { batch_of, random_scenario }
import ./samples { first_assignment, five_hosts, pair_rules }
import ./scenario { Scenario }

// The host asks for work, expects this job, and uploads one score for it.
fn Validator.work(edit self, host: HostId, id: JobId, score: Int, now: Duration = 0s) {
  expect @handle(now, host, :want_work) == :work(id)
  expect @handle(now, host, :upload(id, [score])) == :received(id)
}

fn Validator.answer(self, id: JobId) -> Int? { (try @ledger.jobs[id].accepted).answer[0] }

fn Validator.credits(self) -> List<Int> { @ledger.records.map(record => record.credit()) }

test "a job is handed out until two owners agree" {
  var validator = Validator.recover(five_hosts(1), [])
  validator.work(0, 0, 100)
  validator.work(1, 0, 100)
  validator.work(2, 0, 500)
  expect validator.answer(0) is none
  validator.work(3, 0, 103)
  expect validator.answer(0) == 100 and validator.credits() == [10, 10, 0, 10, 0]
  expect validator.handle(0s, 4, :want_work) == :no_work
}

test "a second owner is asked while one owner has both copies of a job" {
  var validator = Validator.recover(five_hosts(1), [])
  for host in 0..2 { expect validator.handle(0s, host, :want_work) == :work(0) }
  if each(false, true) {
    expect validator.handle(1s, 0, :upload(0, [100])) == :received(0)
  }

  expect validator.handle(1s, 2, :want_work) == :work(0)
}

test "an owner can't hold a job by passing it from one silent machine to the next" {
  var validator = Validator.recover(Project { ..five_hosts(1), owners: [0, 0, 1, 2] }, [])
  validator.work(2, 0, 100)
  expect validator.handle(0s, 0, :want_work) == :work(0)
  expect validator.handle(1m, 1, :want_work) == :work(0)
  validator.work(3, 0, 100, now: 61s)
  expect validator.answer(0) == 100
}

test "a host that asks again gets the same assignment" {
  var validator = Validator.recover(five_hosts(2), [])
  for _ in 0..2 { expect validator.handle(0s, 0, :want_work) == :work(0) }
  expect validator.take_entries().size == 1
}

test "a repeated upload is acknowledged, and a stranger's is refused" {
  var validator = Validator.recover(five_hosts(1), [])
  validator.work(0, 0, 100)
  _ = validator.take_entries()
  expect validator.handle(0s, 0, :upload(0, [555])) == :received(0)
  expect validator.handle(0s, 2, :upload(0, [100])) == :not_yours(0)
  expect validator.handle(0s, 0, :upload(9, [100])) == :not_yours(9)
  expect validator.take_entries().is_empty()
}

test "a host that was replaced still earns credit" {
  var validator = Validator.recover(five_hosts(1), [])
  expect validator.handle(0s, 0, :want_work) == :work(0)
  validator.work(2, 0, 100)
  expect validator.handle(59s, 3, :want_work) == :no_work
  validator.work(3, 0, 100, now: 1m)
  expect validator.handle(1h, 0, :upload(0, [101])) == :received(0)
  expect validator.credits() == [10, 0, 10, 10, 0]
}

test "a job that waited on a poor record is accepted once that record recovers" {
  var validator = Validator.recover(five_hosts(6), [])
  validator.work(2, 0, 999)
  validator.work(3, 0, 1)
  validator.work(4, 0, 1)
  for id in 1..6 {
    validator.work(2, id, 1)
    validator.work(3, id, 1)
  }

  // Host 4 settles four jobs. That gives host 2 four valid results against its one invalid.
  for id in 1..5 {
    expect validator.answer(5) is none
    validator.work(4, id, 1)
  }

  expect validator.answer(5) == 1
}

test "an acceptance that a crash cut off is made again" {
  var validator = Validator.recover(five_hosts(1), [])
  validator.work(0, 0, 100)
  validator.work(2, 0, 101)
  var entries = validator.take_entries()
  lost = entries.pop() else panic("there are entries")
  var recovered = Validator.recover(five_hosts(1), entries)
  expect recovered.take_entries() == [lost] and recovered.ledger == validator.ledger
}

test "entries that break the rules aren't replayed" {
  expect Validator.recover(five_hosts(1), [:uploaded(0, 0, [1])]) fails :not_assigned
}

// One job is a check, whose true score is 100, and one failure gets an owner banned.
fn project_checking(id: JobId, job_count: Size) -> Project {
  var truths: List<Scores?> = List.filled(job_count, none)
  truths[id] = [100]
  Project { ..five_hosts(job_count), checks: Checks { truths, margin: 7, strike_limit: 1 } }
}

test "a banned owner's host finishes what it holds, and gets nothing more" {
  var validator = Validator.recover(project_checking(0, 2), [])
  for host in [0, 2] { expect validator.handle(0s, host, :want_work) == :work(0) }
  validator.work(3, 1, 7)
  expect validator.handle(1m, 1, :want_work) == :work(0)
  expect validator.handle(1m, 0, :upload(0, [900])) == :received(0)
  if each(false, true) {
    validator = Validator.recover(project_checking(0, 2), validator.take_entries())
  }

  expect validator.handle(1m, 0, :want_work) == :no_work
  validator.work(1, 0, 100, now: 1m)
  expect validator.handle(1m, 1, :want_work) == :no_work
  validator.work(3, 0, 100, now: 1m)
  expect validator.answer(0) is none
  validator.work(4, 0, 100, now: 1m)
  expect validator.credits() == [0, 10, 0, 10, 10]
}

test "no job waits for a banned owner's assignment" {
  var validator = Validator.recover(project_checking(1, 2), [])
  for host in [0, 2] { expect validator.handle(0s, host, :want_work) == :work(0) }
  validator.work(1, 1, 900)
  expect validator.handle(0s, 3, :want_work) == :work(0)
  expect validator.ledger.jobs[0].assignments[3].reason == :too_few
}

test "a ban takes the owner's earlier result out of an open job" {
  var validator = Validator.recover(project_checking(1, 2), [])
  validator.work(0, 0, 7)
  expect validator.handle(0s, 2, :want_work) == :work(0)
  validator.work(0, 1, 900)
  expect validator.handle(0s, 3, :want_work) == :work(0)
  expect validator.ledger.jobs[0].assignments[3].reason == :too_few
  expect validator.handle(0s, 2, :upload(0, [7])) == :received(0)
  expect validator.answer(0) is none
}

test "a job that waited on an outvoted host is accepted with the ban, wherever a crash comes" {
  project = project_checking(2, 3)
  var validator = Validator.recover(project, [])
  validator.work(3, 0, 7)
  for host in [0, 2] { validator.work(host, 0, 900) }
  for host in [3, 4] { validator.work(host, 1, 7) }
  expect validator.handle(0s, 2, :want_work) == :work(1)
  validator.work(0, 2, 900)
  var entries = validator.take_entries()
  expect entries.last_items(2) == [:uploaded(2, 0, [900]), :accepted(1, [3, 4])]

  _ = entries.pop()
  expect Validator.recover(project, entries).ledger == validator.ledger
}

test "a host that recovered by a ban and then goes wrong counts for half again" {
  var validator = Validator.recover(project_checking(1, 4), [])
  validator.work(3, 0, 7)
  for host in [0, 2] { validator.work(host, 0, 900) }
  validator.work(0, 1, 900)
  for host in [2, 3] { validator.work(host, 1, 100) }
  for id in [2, 3] { validator.work(3, id, 7) }
  expect validator.ledger.standing(3) == :good

  for host in [2, 4] { validator.work(host, 2, 900) }
  for host in [2, 4] { expect validator.handle(0s, host, :want_work) == :work(3) }
  expect validator.ledger.jobs[3].assignments[4].reason == :poor_record
}

// The entries that give a job to these hosts, and store one score from each.
fn results_for(id: JobId, results: [(HostId, Int)]) -> List<Entry> {
  var entries = List<Entry>()
  for (host, score) in results {
    entries.push(:assigned(id, host, first_assignment))
    entries.push(:uploaded(id, host, [score]))
  }

  entries
}

test "after a ban, each open job has a turn from the lowest up before any has a second" {
  // Host 2 is outvoted with host 3's help. Host 1 is one valid result short of a good record.
  var entries = results_for(0, [(2, 7), (3, 900), (4, 900)])
  entries.push(:accepted(0, [3, 4]))
  for id in 1..5 {
    entries.append(results_for(id, [(0, 7), (4, 7), (1, if id == 1 { 900 } else { 7 })]))
    entries.push(:accepted(id, [0, 4]))
  }

  // Jobs 6 and 8 wait on host 2's record. Jobs 5 and 7 wait on host 1's, which job 6 will mend.
  entries.append(results_for(6, [(0, 7), (1, 7), (2, 7)]) + results_for(8, [(2, 7), (4, 7)]))
  for id in [5, 7] { entries.append(results_for(id, [(1, 7), (4, 7)])) }
  entries.push(:assigned(9, 3, first_assignment))
  var validator = Validator.recover(project_checking(9, 10), entries)
  expect validator.handle(0s, 3, :upload(9, [900])) == :received(9)
  accepted = validator.take_entries().filter_map(entry => {
    if entry is :accepted(id, _) { Int(id) } else { none }
  })

  expect accepted == [6, 7, 8, 5]
}

// Hosts 0 and 1 are the trusted owner's.
fn project_trusting(job_count: Size) -> Project {
  five_hosts(job_count, Rules { ..pair_rules, quorum: 3, trusted: 0 })
}

test "a volunteer and the trusted owner settle a job, with the earlier result and equal credit" {
  var validator = Validator.recover(project_trusting(1), [])
  validator.work(2, 0, 100)
  expect validator.handle(0s, 0, :want_work) == :work(0)
  expect validator.handle(0s, 3, :want_work) == :no_work
  validator.work(0, 0, 103)
  expect validator.answer(0) == 100 and validator.credits() == [10, 0, 10, 0, 0]
  expect Validator.recover(project_trusting(1), validator.take_entries()).ledger == validator.ledger
}

test "volunteers can outvote a trusted host, which then counts double only once it recovers" {
  var validator = Validator.recover(project_trusting(6), [])
  validator.work(0, 0, 999)
  for host in 2..5 { validator.work(host, 0, 1) }
  for id in 1..6 {
    for host in [0, 2] { validator.work(host, id, 1) }
  }

  // Hosts 3 and 4 settle four jobs. That gives host 0 four valid results against its one invalid.
  for id in 1..5 {
    validator.work(3, id, 1)
    expect validator.answer(id) is none and validator.answer(5) is none
    validator.work(4, id, 1)
  }

  expect validator.answer(5) == 1
}

fn Validator.check_agreed_votes(self) {
  for id, job in @ledger.jobs {
    group = Search.new().strongest_group(@ledger.project.rules, scheduler.ballots(@ledger, id))
    expect job.accepted is not none or @agreed_votes[id] == @ledger.project.rules.total_votes(group)
  }
}

// With a quorum of two: two good hosts, or one and two poor ones, or four poor ones.
fn model_has_quorum(ledger: Ledger, id: JobId) -> Bool {
  uploads = ledger.jobs[id].uploads
  for subset in 0..32 {
    hosts = uploads.keys().filter(host => (subset >> host) & 1 == 1)
    scores = hosts.map(host => uploads[host].scores[0])
    good = hosts.count(host => ledger.records[host].valid >= 4 * ledger.records[host].invalid)
    if hosts.has(0) and hosts.has(1) { continue }
    if scores.any(a => scores.any(b => a - b > 5)) { continue }
    if good >= 2 or (good == 1 and hosts.size >= 3) or hosts.size >= 4 { return true }
  }

  false
}

test "whatever hosts send, no quorum is left waiting, and a replay gives the same ledger" (
  seed: u64,
) {
  var rng = random.new(seed), now = 0s, entries = List<Entry>()
  var validator = Validator.recover(five_hosts(12), [])
  for _ in 0..80 {
    now += Duration.from_seconds(rng.below(20))
    host = rng.below(5)
    id = if validator.handle(now, host, :want_work) is :work(given) { given } else { 0 }
    target = if rng.below(4) == 0 { rng.below(13) } else { id }
    _ = validator.handle(now, host, :upload(target, [rng.below(10)]))
    for each_id, job in validator.ledger.jobs {
      expect job.accepted is not none or not model_has_quorum(validator.ledger, each_id)
    }

    validator.check_agreed_votes()
    entries.append(validator.take_entries())
  }

  expect Validator.recover(five_hosts(12), entries).ledger == validator.ledger
}

// Scores near enough that some match and some don't. Now and then there are too few or too many.
fn random_scores(rules: Rules, edit rng: random.Rng) -> Scores {
  size = if rng.below(10) == 0 { rng.below(5) } else { rules.score_count }
  List.filled_by(size, _ => rng.below(rules.tolerance + 2))
}

// Most results for a check are near the truth, and some are near where they'd begin to fail.
fn random_result(audit: Auditor, id: JobId, edit rng: random.Rng) -> Scores {
  Scenario { rules, noise, .. } = audit.scenario
  var scores = random_scores(rules, edit rng)
  if not audit.is_check(id) { return scores }
  shift = if rng.below(4) == 0 { -rules.tolerance - noise - 1 } else { 0 }
  for at, score in audit.scenario.folding().true_scores(id).first_items(scores.size) {
    scores[at] += score + shift
  }

  scores
}

fn check_replies(scenario: Scenario) {
  var rng = random.new(scenario.seed)
  var now = 0s
  var entries = List<Entry>()
  var auditor = Auditor.new(scenario)
  var validator = Validator.recover(scenario.project(), [])
  for _ in 0..150 {
    now += 10s * rng.below(2)  // so that some requests come exactly at a deadline
    host = rng.below(scenario.machines.size)
    stray = rng.below(scenario.job_count + 1)
    id = if rng.below(5) == 0 { stray } else { validator.unfinished[host] else stray }
    upload = Request.upload(id, random_result(auditor, id, edit rng))
    request = if rng.below(2) == 0 { Request.want_work } else { upload }
    reply = validator.handle(now, host, request)
    expect reply == auditor.due_reply(now, host, request)
    if reply == :no_work { auditor.check_not_needed(now, host) }
    for entry in validator.take_entries() {
      if entry is :assigned(_, _, assignment) { expect assignment.deadline == now + 1m }
      auditor.check_entry(entry)
      entries.push(entry)
    }

    validator.check_agreed_votes()
    if rng.below(20) == 0 {
      auditor.check_ledger(validator.ledger)
      validator = Validator.recover(scenario.project(), entries)
    }
  }

  auditor.check_ledger(validator.ledger)
}

test "every reply is the one that the rules call for, across restarts" (seed: u64) {
  for scenario in batch_of(20, random_scenario, seed) { check_replies(scenario) }
}
