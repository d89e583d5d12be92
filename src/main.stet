// validator [OPTIONS] [OWNER:KIND...]
//
// Simulates a volunteer project, and prints the verdicts and the credit that each host earned.
import cli
import ./network { Percent }
import ./output
import ./quorum { OwnerId, Rules, min_quorum_with_trust }
import ./report
import ./roster { Roster }
import ./scenario { Faults, Scenario }
import ./simulation

const default_hosts: List<Text> = [
  "ann:honest",
  "ann:honest",
  "bob:honest",
  "cy:slow",
  "dee:faulty",
  "eve:quitter",
  "mal:cheat",
  "mal:cheat",
]

// These are read as Ints, since a number that doesn't fit a u32 is told that it must be "from 0".
type AtLeastOne = Int where it >= 1
type AtLeastTwo = Int where it >= 2
type Count = AtLeastOne where it <= 4_294_967_295, "must be at most 4294967295"
type OwnerCount = AtLeastTwo where it <= 4_294_967_295, "must be at most 4294967295"

// Simulates volunteers' uploads and crashes, and prints the verdicts and earned credit. Give each
// host as OWNER:KIND, where KIND is honest, slow, faulty, cheat, colluder or quitter. With no
// hosts, it uses a mix of eight.
data Options {
  hosts: List<Text>,
  seed: u64 = 1,              // the same seed gives the same run
  jobs: Count = 8,            // how many jobs to fold
  scores: Count = 3,          // how many scores a result has
  quorum: OwnerCount = 2,     // how many owners with good records have to agree
  trust: Text?,               // an owner whose results count as two, if --quorum is 3 or more
  tolerance: u32 = 5,         // how far apart matching scores may be
  noise: u32 = 2,             // how far an honest score may be from the true one
  check: u32 = 0,             // spot-check jobs 1, 1+N, 1+2N and so on, or none if N is 0
  strikes: Count = 3,         // how many failed checks get an owner banned
  loss: Percent = 10,         // percentage of messages that are lost
  duplicates: Percent = 10,   // percentage of the others that arrive twice
  host_crashes: Percent = 5,  // percentage of the times that a host crashes when given work
  crashes: u32 = 2,           // how many times the validator crashes, at most
  trace: Bool,                // first print what happens, as it happens
} where trust is none or quorum >= min_quorum_with_trust, "--trust needs a --quorum of at least 3"

Options is cli.Cli { hosts as "OWNER:KIND", trust as "--trust OWNER" }

fn Options.scenario(self, roster: Roster, trusted: OwnerId?) -> Scenario {
  Scenario {
    seed: @seed,
    rules: Rules { quorum: u32(@quorum), tolerance: @tolerance, score_count: @scores, trusted },
    job_count: @jobs,
    machines: roster.machines,
    noise: @noise,
    faults: Faults {
      loss: @loss,
      duplicates: @duplicates,
      host_crashes: @host_crashes,
      validator_crashes: @crashes,
    },
    check_spacing: @check,
    strike_limit: u32(@strikes),
  }
}

fn main() -> u8 {
  options = cli.read<Options>("validator", prints_help: false) catch e {
    if e.reason != :help { return cli.report(e) }
    return output.write(add => for line in e.help { add("{line.unquoted()}\n") })
  }

  words = if options.hosts.is_empty() { default_hosts } else { options.hosts }
  roster = Roster.parse(words) catch e {
    return cli.report(cli.invalid("validator", "{e.word}: {e.problem.message}"))
  }

  var trusted: OwnerId? = none
  if options.trust is some(name) {
    trusted = roster.owner_names.find(name)
      else return cli.report(cli.invalid("validator", "--trust: no host is owned by {name}"))
  }

  scenario = options.scenario(roster, trusted)
  output.write(add => {
    outcome = simulation.run(scenario, (now, event) => {
      if options.trace and report.trace_line(roster, now, event) is some(line) { add(line) }
    })

    if options.trace { add("\n") }
    report.write(scenario, roster, outcome, add)
  })
}
