// What a run is made of: its hosts, its rules and its faults.
import ./checks { Checks, StrikeLimit }
import ./folding { Folding }
import ./host { Behavior }
import ./ledger { Project }
import ./network { Percent }
import ./quorum { OwnerId, Rules }
import ./scores { Scores, Tolerance }

pub data Machine { owner: OwnerId, behavior: Behavior }

pub data Faults {
  loss: Percent = 0,
  duplicates: Percent = 0,
  host_crashes: Percent = 0,    // how often a host crashes soon after it's given work
  validator_crashes: Size = 0,  // A run with too few uploads has fewer.
}

pub data Scenario {
  seed: u64,
  rules: Rules,
  job_count: Size,
  machines: List<Machine>,
  noise: u32,
  faults: Faults,
  check_spacing: Size = 0,  // The first job of every so many is a check. With 0, none is.
  strike_limit: StrikeLimit = 3,
}

pub fn Scenario.project(self) -> Project {
  owners = @machines.map(machine => machine.owner)
  Project { rules: @rules, owners, job_count: @job_count, checks: @checks() }
}

fn Scenario.checks(self) -> Checks {
  claim every id in 0..@job_count {
    result.has(id) == (@check_spacing > 0 and id % @check_spacing == 0)
      and if result.has(id) { result.truths[id] == @folding().true_scores(id) }
  }

  claim if @check_spacing > 0 {
    result.margin == @rules.tolerance + @noise and result.strike_limit == @strike_limit
  }

  if @check_spacing == 0 { return Checks {} }
  truths: List<Scores?> = List.filled_by(@job_count, id => {
    if id % @check_spacing == 0 { @folding().true_scores(id) } else { none }
  })

  Checks { truths, margin: @margin(), strike_limit: @strike_limit }
}

// No honest result could match scores that are further than this from the truth.
pub fn Scenario.margin(self) -> Tolerance { @rules.tolerance + @noise }

pub fn Scenario.folding(self) -> Folding {
  Folding { seed: @seed, score_count: @rules.score_count, noise: @noise }
}
