// An auditor follows a run's events and checks the rules in NOTES.md, with none of the validator's
// code.
import random
import ./host { Behavior }
import ./ledger { Ledger }
import ./quorum { HostId, Rules }
import ./record { Record }
import ./simulation { Event, Faults, Machine, Scenario }

// The keys are a job and a host.
pub type Auditor {
  scenario: Scenario,
  assigned: Set<(Int, Int)> = Set(),
  results: Map<(Int, Int), List<Int>> = Map(),
  answers: Map<Int, List<Int>> = Map(),
}

pub fn Auditor.new(scenario: Scenario) -> Auditor { Auditor { scenario } }

fn within(a: [Int], b: [Int], tolerance: Int) -> Bool {
  a.size == b.size and every i in 0..a.size { (a[i] - b[i]).abs() <= tolerance }
}

fn Auditor.record(self, id: Int) -> Record {
  var counted = Record {}
  for job, answer in @answers {
    scores = @results.get((job, id)) else continue
    if within(scores, answer, @scenario.rules.tolerance) {
      counted.valid += 1
    } else {
      counted.invalid += 1
    }
  }

  counted
}

fn Auditor.is_quorum(self, job: Int, hosts: [HostId]) -> Bool {
  rules = @scenario.rules
  var halves = 0
  for i, a in hosts {
    scores = @results.get((job, a)) else return false
    if scores.size != rules.score_count { return false }
    for b in hosts[..i] {
      if @scenario.machines[a].owner == @scenario.machines[b].owner { return false }
      if not within(scores, @results[(job, b)], rules.tolerance) { return false }
    }

    Record { valid, invalid } = @record(a)
    halves += if 5 * invalid > valid + invalid { 1 } else { 2 }
  }

  halves >= 2 * Int(rules.quorum)
}

pub fn Auditor.observe(edit self, event: Event) {
  match event {
    :saved(:assigned(job, id, _)) => {
      expect not @assigned.has((job, id)) and not @answers.has(job)
      @assigned.add((job, id))
    }
    :saved(:uploaded(job, id, scores)) => {
      expect @assigned.has((job, id)) and not @results.has((job, id))
      @results[(job, id)] = scores
    }
    :saved(:accepted(job, hosts)) => {
      expect not @answers.has(job) and @is_quorum(job, hosts)
      @answers[job] = @results[(job, hosts[0])]
    }

    // No host is told anything that isn't safely on disk.
    :replied(id, :work(job)) => { expect @assigned.has((job, id)) }
    :replied(id, :received(job)) => { expect @results.has((job, id)) }
    :repeated_upload(job, id) => { expect @results.has((job, id)) }
    else => {}
  }
}

pub fn Auditor.check_end(self, ledger: Ledger) {
  machines = @scenario.machines
  for id in 0..machines.size { expect ledger.records[id] == @record(id) }
  for (job, id), scores in @results { expect ledger.jobs[job].uploads[id].scores == scores }
  for (job, id) in @assigned {
    expect machines[id].behavior == :quitter or @results.has((job, id))
  }

  for job in 0..@scenario.job_count {
    if @answers.get(job) is some(answer) {
      expect ledger.jobs[job].accepted is some(accepted) and accepted.answer == answer
      continue
    }

    // A job is only left undecided when every host that stayed has tried, and no group will do.
    expect ledger.jobs[job].accepted is none
    ids = List.filled_by(machines.size, id => Size(id))
    expect ids.all(id => machines[id].behavior == :quitter or @results.has((job, id)))
    for subset in 0..1 << ids.size {
      expect not @is_quorum(job, ids.filter(id => (subset >> id) & 1 == 1))
    }
  }
}

// Unless as many owners as a quorum have unsound machines, no answer strays from the truth.
pub fn Auditor.check_truth(self) {
  unsound = @scenario.machines.filter(machine => machine.behavior is :faulty | :cheat | :colluder)
  if Set.of(unsound.map(machine => machine.owner)).size >= @scenario.rules.quorum { return }
  for job, answer in @answers {
    truth = @scenario.folding().true_scores(job)
    expect within(answer, truth, @scenario.rules.tolerance + @scenario.noise)
  }
}

pub fn random_scenario(seed: u64) -> Scenario {
  var rng = random.new(seed)
  machines = List.filled_by(rng.between(2, 8), _ => Machine {
    owner: rng.below(6),
    behavior: if rng.below(3) == 0 { :honest } else { Behavior.all[rng.below(Behavior.all.size)] },
  })

  Scenario {
    seed,
    rules: Rules { quorum: u32(rng.between(2, 3)), tolerance: 5, score_count: rng.between(1, 3) },
    job_count: rng.between(1, 12),
    machines,
    noise: u32(rng.below(6)),  // Above 2, honest results can fail to match each other.
    faults: Faults {
      loss: rng.below(50),
      duplicates: rng.below(101),
      host_crashes: rng.below(30),
      validator_crashes: rng.below(40),
    },
  }
}
