import ./auditor { Auditor }
import ./host { Behavior }
import ./quorum { Rules }
import ./random_runs { batch_of, harsh_scenario, random_scenario }
import ./record { Record }
import ./scenario { Faults, Machine }

const rough = Faults { loss: 20, duplicates: 20, host_crashes: 15, validator_crashes: 4 }

fn scenario_of(seed: u64, machines: [(OwnerId, Behavior)], faults: Faults = rough) -> Scenario {
  Scenario {
    seed,
    rules: Rules { quorum: 2, tolerance: 5, score_count: 3 },
    job_count: 8,
    machines: machines.map(((owner, behavior)) => Machine { owner, behavior }),
    noise: 2,
    faults,
  }
}

fn outcome_of(scenario: Scenario) -> Outcome {
  run(scenario, (_, _) => {})
}

fn accepted_count(outcome: Outcome) -> Int {
  outcome.ledger.jobs.count(job => job.accepted is not none)
}

test "two honest owners finish every job and are paid once for each, despite faults" (seed: u64) {
  outcome = outcome_of(scenario_of(seed, [(0, :honest), (1, :slow)]))
  expect accepted_count(outcome) == 8
  expect outcome.ledger.records == [Record { valid: 8 }, Record { valid: 8 }]
}

test "one owner can't settle anything" (seed: u64) {
  outcome = outcome_of(scenario_of(seed, [(0, :honest), (0, :honest), (0, :honest)]))
  expect accepted_count(outcome) == 0
  expect outcome.ledger.jobs.all(job => job.uploads.size == 3)
  expect outcome.ledger.records.all(record => record.credit() == 0)
}

test "an owner's one sound machine is reached behind their bad ones" (seed: u64) {
  machines: List<(OwnerId, Behavior)> = [
    (0, :cheat),
    (0, :cheat),
    (0, :quitter),
    (0, :slow),
    (1, :honest),
  ]
  expect accepted_count(outcome_of(scenario_of(seed, machines))) == 8
}

test "a run ends after an hour if no message arrives" {
  outcome = outcome_of(scenario_of(1, [(0, :honest), (1, :honest)], Faults { loss: 100 }))
  expect accepted_count(outcome) == 0 and outcome.traffic.lost == outcome.traffic.sent
  expect outcome.traffic.sent == 3602  // Each host asks at the start, and then every 2 seconds.
}

// Checks the run against one that's timed by watching the disk. That one stops when the auditor
// agrees that it's done, or after an hour with nothing saved. It sees a write or a crash through.
fn check_length(scenario: Scenario) {
  var world = World.new(scenario), auditor = Auditor.new(scenario), saved_at = 0s
  while world.agenda.next() is some(action) {
    now = world.agenda.now
    synced = world.disk.synced
    if world.server is not none
        and not world.is_crash_coming
        and synced == world.disk.contents.size {
      if now > saved_at + 1h { break }
      if world.is_all_done() {
        expect auditor.answers.size == scenario.job_count and auditor.owed() == []
        break
      }
    }

    world.perform(action)
    if world.disk.synced > synced { saved_at = now }
    expect world.progress.last_saved == saved_at  // A small error would seldom show otherwise.
    expect world.hosts_gone == world.hosts.count(volunteer => volunteer.has_gone())
    for event in replace(edit world.events, []) { auditor.observe(now, event) }
  }

  expect outcome_of(scenario) == world.finish()
}

test "an unfinished run goes on for just an hour after the last thing that was saved" (seed: u64) {
  check_length(harsh_scenario(seed))
}

// One host can't settle a job, so these runs are unfinished. A host that always crashes gets only
// its assignment saved. Otherwise an upload is last, and among so many crashes a restart saves a
// few.
test "the hour starts again with each save, whatever was saved and however" {
  faults = each(Faults { host_crashes: 100 }, Faults { validator_crashes: 1000 })
  check_length(Scenario { ..scenario_of(1, [(0, :slow)], faults), job_count: 300 })
}

test "a run ends as soon as its work is done" {
  outcome = outcome_of(scenario_of(1, [(0, :honest), (1, :honest), (2, :quitter)], Faults {}))
  expect accepted_count(outcome) == 8 and outcome.traffic.sent < 200
}

test "the faults really happen, and a seed repeats its run" {
  scenario = scenario_of(1, [(0, :honest), (1, :honest), (2, :faulty)])
  outcome = outcome_of(scenario)
  expect outcome.tally.validator_crashes == 4
  expect outcome.tally.host_crashes > 0 and outcome.tally.repeated_uploads > 0
  expect outcome_of(scenario) == outcome
}

test "a run that trust shortens still has all of its crashes" {
  machines: List<(OwnerId, Behavior)> = [(0, :honest), (0, :honest), (1, :honest), (2, :honest)]
  outcome = outcome_of(Scenario {
    ..scenario_of(u64(each(1..6)), machines),
    rules: Rules { quorum: 3, tolerance: 5, score_count: 3, trusted: 0 },
    job_count: 100,
  })

  expect outcome.tally.validator_crashes == 4
}

test "messages are lost and repeated at the rates that the scenario gives" {
  machines: List<(OwnerId, Behavior)> = [(0, :honest), (1, :honest)]
  repeating = outcome_of(scenario_of(1, machines, Faults { duplicates: 100 })).traffic
  expect repeating.lost == 0 and repeating.duplicated == repeating.sent
  losing = outcome_of(scenario_of(1, machines, Faults { loss: 50 })).traffic
  expect losing.duplicated == 0 and 40 <= 100 * losing.lost / losing.sent <= 60
}

// The percentage of the times that a host started work and crashed. Slow hosts work for longer than
// a crash takes to strike, so each start ends in either a crash or a result.
fn host_crash_rate(seed: u64, faults: Faults) -> Int {
  outcome = outcome_of(Scenario { ..scenario_of(seed, [(0, :slow)], faults), job_count: 1000 })
  crashes = outcome.tally.host_crashes
  100 * crashes / (crashes + outcome.ledger.jobs.sum(job => job.uploads.size))
}

test "repeated messages don't make hosts crash more often" {
  expect 7 <= host_crash_rate(1, Faults { duplicates: 100, host_crashes: 10 }) <= 13
}

// Chance moves the rate by about 1 point.
test "hosts crash at the rate that the scenario gives, whatever the other faults are" (seed: u64) {
  var rng = random.new(seed)
  faults = Faults {
    loss: rng.below(51),
    duplicates: rng.below(101),
    host_crashes: rng.below(51),
    validator_crashes: rng.below(4),
  }

  expect (host_crash_rate(seed, faults) - faults.host_crashes).abs() <= 6
}

fn check_rules(scenario: Scenario) {
  var auditor = Auditor.new(scenario)
  outcome = run(scenario, (now, event) => auditor.observe(now, event))
  auditor.check_end(outcome.ledger)
  auditor.check_truth()
  auditor.check_bans(outcome.ledger)
}

test "every rule holds for any mix of hosts and faults" (seed: u64) {
  for scenario in batch_of(6, random_scenario, seed) { check_rules(scenario) }
}

// With no tolerance, nearly every result is invalid, and many are as far out as they may be.
test "honest and slow owners are never banned, however strict the checks are" (seed: u64) {
  outcome = outcome_of(Scenario {
    ..scenario_of(seed, [(0, :honest), (0, :slow), (1, :honest), (2, :slow)]),
    rules: Rules { quorum: 2, tolerance: 0, score_count: 3 },
    check_spacing: 1,
    strike_limit: 1,
  })

  expect outcome.ledger.bans.is_empty() and outcome.ledger.jobs.all(job => job.uploads.size >= 2)
}
