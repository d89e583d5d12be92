// Makes up the scenarios that the auditor follows. Each is small, since it tries every subset of a
// job's results.
import random
import ./host { Behavior }
import ./quorum { Rules }
import ./scenario { Faults, Machine, Scenario }

pub fn random_scenario(seed: u64) -> Scenario {
  var rng = random.new(seed)
  owners = List.filled_by(rng.between(2, 8), _ => rng.below(6))
  in_order = Set.of(owners).keys()  // The command numbers owners as they first appear.
  machines = owners.map(owner => Machine {
    owner: in_order.find(owner) else panic("every owner is listed"),
    behavior: if rng.below(3) == 0 { :honest } else { Behavior.all[rng.below(Behavior.all.size)] },
  })

  Scenario {
    seed,
    rules: Rules {
      quorum: u32(rng.between(2, 3)),
      tolerance: rng.below(11),
      score_count: rng.between(1, 4),
    },
    job_count: rng.between(1, 12),
    machines,
    noise: u32(rng.below(6)),  // Above half the tolerance, honest results can fail to match.
    faults: Faults {
      loss: rng.below(50),
      duplicates: rng.below(101),
      host_crashes: rng.below(30),
      validator_crashes: rng.below(40),
    },
  }
}

// Like random_scenario, but with faults that often stop the run from finishing.
pub fn harsh_scenario(seed: u64) -> Scenario {
  var rng = random.new(~seed), scenario = random_scenario(seed)
  if rng.below(3) == 0 {
    scenario.faults.host_crashes = 100
  } else {
    scenario.faults.loss = rng.between(92, 100)
  }

  scenario
}

// The same run with checks. Some of its hosts turn to colluding, so that there are lies to catch.
pub fn with_checks(scenario: Scenario) -> Scenario {
  var rng = random.stream(scenario.seed, 1), checked = copy scenario
  checked.check_spacing = rng.between(1, 4)
  checked.strike_limit = u32(rng.between(1, 3))
  for edit machine in checked.machines {
    if rng.below(5) == 0 { machine.behavior = :colluder }
  }

  checked
}

// The same run with a trusted owner, whose hosts may be of any kind. Half of these runs have
// checks.
pub fn with_trust(scenario: Scenario) -> Scenario {
  var rng = random.stream(scenario.seed, 2)
  var trusting = if rng.below(2) == 0 { with_checks(scenario) } else { scenario }
  trusted = scenario.machines[rng.below(scenario.machines.size)].owner
  trusting.rules = Rules { ..scenario.rules, quorum: u32(rng.between(3, 4)), trusted }
  trusting
}

// The run as it is, with checks, and with a trusted owner.
pub fn variants_of(plain: Scenario) -> List<Scenario> {
  [plain, with_checks(plain), with_trust(plain)]
}

// Every variant of `count` scenarios. A slow test may get only 200 seeds, which is too few to share
// among the variants, so each seed leads to several.
pub fn batch_of(count: Size, make: fn(u64) -> Scenario, seed: u64) -> List<Scenario> {
  var rng = random.stream(seed, 3), batch = variants_of(make(seed))
  for _ in 1..count { batch.append(variants_of(make(rng.next()))) }
  batch
}
