import ./record { Record }

const rough = Faults { loss: 20, duplicates: 20, host_crashes: 15, validator_crashes: 4 }

fn scenario_of(seed: u64, machines: [(OwnerId, Behavior)], faults: Faults = rough) -> Scenario {
  Scenario {
    seed,
    rules: Rules { quorum: 2, tolerance: 5, score_count: 3 },
    job_count: 8,
    machines: machines.map(((owner, behavior)) => Machine { owner, behavior }),
    noise: 2,
    faults,
  }
}

fn outcome_of(scenario: Scenario) -> Outcome {
  run(scenario, (_, _) => {})
}

fn accepted_count(outcome: Outcome) -> Int {
  outcome.ledger.jobs.count(job => job.accepted is not none)
}

test "two honest owners finish every job and are paid once for each, despite faults" (seed: u64) {
  outcome = outcome_of(scenario_of(seed, [(0, :honest), (1, :slow)]))
  expect accepted_count(outcome) == 8
  expect outcome.ledger.records == [Record { valid: 8 }, Record { valid: 8 }]
}

test "one owner can't settle anything" (seed: u64) {
  outcome = outcome_of(scenario_of(seed, [(0, :honest), (0, :honest), (0, :honest)]))
  expect accepted_count(outcome) == 0
  expect outcome.ledger.jobs.all(job => job.uploads.size == 3)
  expect outcome.ledger.records.all(record => record.credit() == 0)
}

test "an owner's one sound machine is reached behind their bad ones" (seed: u64) {
  machines: List<(OwnerId, Behavior)> = [
    (0, :cheat),
    (0, :cheat),
    (0, :quitter),
    (0, :slow),
    (1, :honest),
  ]
  expect accepted_count(outcome_of(scenario_of(seed, machines))) == 8
}

test "a run ends even if no message arrives" {
  outcome = outcome_of(scenario_of(1, [(0, :honest), (1, :honest)], Faults { loss: 100 }))
  expect accepted_count(outcome) == 0 and outcome.traffic.lost == outcome.traffic.sent
}

test "a run ends as soon as its work is done" {
  outcome = outcome_of(scenario_of(1, [(0, :honest), (1, :honest), (2, :quitter)], Faults {}))
  expect accepted_count(outcome) == 8 and outcome.traffic.sent < 200
}

test "the faults really happen, and a seed repeats its run" {
  scenario = scenario_of(1, [(0, :honest), (1, :honest), (2, :faulty)])
  outcome = outcome_of(scenario)
  expect outcome.tally.validator_crashes == 4
  expect outcome.tally.host_crashes > 0 and outcome.tally.repeated_uploads > 0
  expect outcome_of(scenario) == outcome
}

// An auditor follows a run's events and checks the rules in NOTES.md, with none of the validator's
// code. Its keys are a job and a host.
type Auditor {
  scenario: Scenario,
  assigned: Set<(Int, Int)> = Set(),
  results: Map<(Int, Int), List<Int>> = Map(),
  answers: Map<Int, List<Int>> = Map(),
}

fn within(a: [Int], b: [Int], tolerance: Int) -> Bool {
  a.size == b.size and every i in 0..a.size { (a[i] - b[i]).abs() <= tolerance }
}

fn Auditor.record(self, id: Int) -> Record {
  var counted = Record {}
  for job, answer in @answers {
    scores = @results.get((job, id)) else continue
    if within(scores, answer, @scenario.rules.tolerance) {
      counted.valid += 1
    } else {
      counted.invalid += 1
    }
  }

  counted
}

fn Auditor.is_quorum(self, job: Int, hosts: [HostId]) -> Bool {
  rules = @scenario.rules
  var halves = 0
  for i, a in hosts {
    scores = @results.get((job, a)) else return false
    if scores.size != rules.score_count { return false }
    for b in hosts[..i] {
      if @scenario.machines[a].owner == @scenario.machines[b].owner { return false }
      if not within(scores, @results[(job, b)], rules.tolerance) { return false }
    }

    Record { valid, invalid } = @record(a)
    halves += if 5 * invalid > valid + invalid { 1 } else { 2 }
  }

  halves >= 2 * Int(rules.quorum)
}

fn Auditor.observe(edit self, event: Event) {
  match event {
    :saved(:assigned(job, id, _)) => {
      expect not @assigned.has((job, id)) and not @answers.has(job)
      @assigned.add((job, id))
    }
    :saved(:uploaded(job, id, scores)) => {
      expect @assigned.has((job, id)) and not @results.has((job, id))
      @results[(job, id)] = scores
    }
    :saved(:accepted(job, hosts)) => {
      expect not @answers.has(job) and @is_quorum(job, hosts)
      @answers[job] = @results[(job, hosts[0])]
    }

    // No host is told anything that isn't safely on disk.
    :replied(id, :work(job)) => { expect @assigned.has((job, id)) }
    :replied(id, :received(job)) => { expect @results.has((job, id)) }
    :repeated_upload(job, id) => { expect @results.has((job, id)) }
    else => {}
  }
}

fn Auditor.check_end(self, ledger: Ledger) {
  machines = @scenario.machines
  for id in 0..machines.size { expect ledger.records[id] == @record(id) }
  for (job, id), scores in @results { expect ledger.jobs[job].uploads[id].scores == scores }
  for (job, id) in @assigned {
    expect machines[id].behavior == :quitter or @results.has((job, id))
  }

  for job in 0..@scenario.job_count {
    if @answers.get(job) is some(answer) {
      expect ledger.jobs[job].accepted is some(accepted) and accepted.answer == answer
      continue
    }

    // A job is only left undecided when every host that stayed has tried, and no group will do.
    expect ledger.jobs[job].accepted is none
    ids = List.filled_by(machines.size, id => Size(id))
    expect ids.all(id => machines[id].behavior == :quitter or @results.has((job, id)))
    for subset in 0..1 << ids.size {
      expect not @is_quorum(job, ids.filter(id => (subset >> id) & 1 == 1))
    }
  }
}

// Unless as many owners as a quorum have unsound machines, no answer strays from the truth.
fn Auditor.check_truth(self) {
  unsound = @scenario.machines.filter(machine => machine.behavior is :faulty | :cheat | :colluder)
  if Set.of(unsound.map(machine => machine.owner)).size >= @scenario.rules.quorum { return }
  for job, answer in @answers {
    truth = @scenario.folding().true_scores(job)
    expect within(answer, truth, @scenario.rules.tolerance + @scenario.noise)
  }
}

fn random_scenario(seed: u64) -> Scenario {
  var rng = random.new(seed)
  machines = List.filled_by(rng.between(2, 8), _ => Machine {
    owner: rng.below(6),
    behavior: if rng.below(3) == 0 { :honest } else { Behavior.all[rng.below(Behavior.all.size)] },
  })

  Scenario {
    seed,
    rules: Rules { quorum: u32(rng.between(2, 3)), tolerance: 5, score_count: rng.between(1, 3) },
    job_count: rng.between(1, 12),
    machines,
    noise: u32(rng.below(6)),  // Above 2, honest results can fail to match each other.
    faults: Faults {
      loss: rng.below(50),
      duplicates: rng.below(101),
      host_crashes: rng.below(30),
      validator_crashes: rng.below(40),
    },
  }
}

test "every rule holds for any mix of hosts and faults" (seed: u64) {
  scenario = random_scenario(seed)
  var auditor = Auditor { scenario }
  outcome = run(scenario, (_, event) => auditor.observe(event))
  auditor.check_end(outcome.ledger)
  auditor.check_truth()
}
