// These tests run the real main on a simulated machine. Those that compare all of its output with a
// file are in whole_reports.tests.
import server/scenarios { run_command }
import ./random_runs { random_scenario, variants_of }

pub fn with_tool(scene: fn()) { scenarios.run(main, autostart: false, scene) }

// Runs a command that should succeed, and returns what it prints.
pub fn output_of(arguments: Str) -> Text {
  finished = run_command(arguments)
  expect finished.exit_code == 0 and finished.stderr == ""
  finished.stdout
}

// Options

test "help lists the options, and exits with 0" with scenarios {
  with_tool(() => {
    help = output_of(each("--help", "-h"))
    expect help.starts_with("usage: validator [options] [OWNER:KIND...]\nSimulates ")
    expect help.contains(
      "\n  --jobs N          how many jobs to fold (at least 1) (8 by default)\n"
    )
    expect help.ends_with("\n  -h, --help\n")
  })
}

// Two honest hosts fold 8 jobs. With a noise of 3, their scores can be up to 6 apart.
test "each option has the effect that --help gives it" with scenarios {
  (options, effect) = each(
    ("--noise 3 --scores 200 --tolerance 6", " 8 accepted (0 wrong), 0 undecided"),
    ("--noise 3 --scores 200 --tolerance 5", " 0 accepted (0 wrong), 8 undecided"),
    ("--noise 0 --scores 200 --tolerance 0", " 8 accepted (0 wrong), 0 undecided"),
    ("--quorum 3", " 0 accepted (0 wrong), 8 undecided"),
    ("--jobs 13", " 13 accepted (0 wrong), 0 undecided"),
    ("--loss 0 --duplicates 0", " sent, 0 lost, 0 duplicated"),
    ("--loss 100", "Uploads:  0 stored"),
    ("--crashes 0 --host-crashes 0", " 0 of the validator, 0 of hosts"),
    ("--crashes 5 --host-crashes 0", " 5 of the validator, 0 of hosts"),
  )

  with_tool(() => {
    expect output_of("{options} ann:honest bob:honest").contains(effect)
  })
}

test "an answer has as many scores as --scores says" with scenarios {
  count = each(1, 7)
  with_tool(() => {
    heading = output_of("--scores {count} ann:honest bob:honest").lines()[0]
    expect heading.starts_with("Job 1: accepted [") and heading.split(',').count() == count
  })
}

test "a run with no checks is the same whatever --strikes is" with scenarios {
  with_tool(() => {
    expect output_of("--trace --check 0 --strikes 1") == output_of("--trace")
  })
}

fn command_line(scenario: Scenario) -> Text {
  Scenario { seed, rules, job_count, machines, noise, faults, check_spacing, strike_limit } =
    scenario
  hosts = machines.map(machine => "o{machine.owner}:{machine.behavior.name}").join(" ")
  trust = if rules.trusted is some(owner) { "--trust o{owner} " } else { "" }
  "--seed {seed} --jobs {job_count} --noise {noise} --quorum {rules.quorum} {trust}"
    + "--tolerance {rules.tolerance} --scores {rules.score_count} "
    + "--check {check_spacing} --strikes {strike_limit} "
    + "--loss {faults.loss} --duplicates {faults.duplicates} "
    + "--host-crashes {faults.host_crashes} --crashes {faults.validator_crashes} {hosts}"
}

// report.tests checks the reports of these same scenarios against what happened.
test "the command runs the scenario that its options describe" (seed: u64) with scenarios {
  scenario = each(variants_of(random_scenario(seed)))
  var roster = Roster { machines: scenario.machines }, expected = List<u8>()
  for host, machine in scenario.machines {
    number = scenario.machines[..host + 1].count(other => other.owner == machine.owner)
    roster.names.push("o{machine.owner}-{number}")
    roster.owner_names.push_unique("o{machine.owner}")
  }

  outcome = simulation.run(scenario, (_, _) => {})
  report.write(scenario, roster, outcome, piece => expected.extend(piece))
  with_tool(() => { expect output_of(command_line(scenario)).bytes == expected })
}

// Mistakes

test "a mistake in the command line exits with 2" with scenarios {
  (arguments, message) = each(
    ("--quorum 1", "--quorum must be at least 2"),
    ("--quorum 4294967296", "--quorum: must be at most 4294967295"),
    ("--jobs 0", "--jobs must be at least 1"),
    ("--jobs -1", "--jobs must be at least 1"),
    ("--scores 0", "--scores must be at least 1"),
    ("--scores -1", "--scores must be at least 1"),
    ("--check -1", "--check"),
    ("--check 1 --strikes 0", "--strikes must be at least 1"),
    ("--check 1 --strikes -1", "--strikes must be at least 1"),
    ("--loss 101", "--loss"),
    ("--tolerance -1", "--tolerance"),
    ("--trust lab lab:honest ann:honest", "--quorum"),
    ("--quorum 3 --trust zed lab:honest ann:honest", "zed"),
    ("--quorum 3 --trust bob lab:honest ann:honest", "bob"),
    ("--quorum 3 --trust lab-1 lab:honest ann:honest", "lab-1"),
    ("ann", "write a host as OWNER:KIND"),
    ("Ann:honest bob:honest", "an owner's name is made of the letters a to z and digits"),
    ("ann:lazy", "the kinds are honest, slow"),
  )

  with_tool(() => {
    finished = run_command(arguments)
    expect finished.exit_code == 2 and finished.stdout == "" and finished.stderr.contains(message)
  })
}

// Each option that takes a number, with the least and the most that it accepts.
fn each_range() -> (Str, i128, i128) {
  most: i128 = 4_294_967_295
  each(
    ("--seed", i128(0), i128(u64.max_value())),
    ("--jobs", 1, most),
    ("--scores", 1, most),
    ("--quorum", 2, most),
    ("--tolerance", 0, most),
    ("--noise", 0, most),
    ("--check", 0, most),
    ("--strikes", 1, most),
    ("--loss", 0, 100),
    ("--duplicates", 0, 100),
    ("--host-crashes", 0, 100),
    ("--crashes", 0, most),
  )
}

fn refusal_of(option: Str, number: Str) -> Text {
  _ = cli.parse<Options>("validator", [option, number]) catch e { return "{e}" }
  "accepted"
}

test "each option takes just its range, and a refusal gives no limit but the true ones" (
  distance: u64,
) {
  (option, least, most) = each_range()
  for accepted in [least, most] {
    expect cli.parse<Options>("validator", [option, "{accepted}"]) succeeds
  }

  for refused in [-1, least - 1, most + 1, least - 1 - distance, most + 1 + distance] {
    message = refusal_of(option, "{refused}")
    expect message.contains(option)
    for word in message.words() {
      if word[0].is_digit() { expect word == "{least}" or word == "{most}" }
    }
  }
}

// What a run reports

test "the default run gets every job right, and pays the cheats nothing" with scenarios {
  with_tool(() => {
    output = output_of("")
    expect output.contains("8 accepted (0 wrong), 0 undecided")
    expect output.contains("mal-1  cheat    poor        0        6       0\n")
    expect output.contains("cy-1   valid, late ")
    expect output == output_of("--seed 1") and output != output_of("--seed 2")
  })
}

test "another owner is asked when the agreeing machines share one" with scenarios {
  with_tool(() => {
    output = output_of("ann:honest ann:honest bob:slow")
    expect output.contains("asked because agreeing machines share an owner")
    expect output.contains("8 accepted (0 wrong), 0 undecided")
  })
}

test "an undecided job says why" with scenarios {
  (hosts, reason) = each(
    ("ann:honest", "there are too few results"),
    ("ann:honest eve:quitter", "a result is overdue"),
    ("ann:honest mal:cheat", "results conflict"),
    ("ann:honest ann:honest", "agreeing machines share an owner"),
  )

  with_tool(() => {
    output = output_of("--jobs 1 {hosts}")
    expect output.starts_with("Job 1: undecided, because {reason}\n")
    expect output.contains("  ann-1  pending ")
    expect output.contains("0 accepted (0 wrong), 1 undecided")
  })
}

test "owners who collude can win a quorum of their own size, but no larger one" with scenarios {
  hosts = "mal:colluder max:colluder ann:slow bob:slow cy:slow"
  with_tool(() => {
    expect output_of("--jobs 9 {hosts}").contains(", but the truth is [")
    expect output_of("--jobs 9 --quorum 3 {hosts}").contains("9 accepted (0 wrong)")
  })
}

test "a job that every host has tried keeps its reason when the run gives up" with scenarios {
  with_tool(() => {
    output = output_of("--seed 6 --loss 97 --jobs 3 ann:honest mal:cheat")
    expect output.starts_with("""
      Job 1: undecided, because results conflict
        ann-1  pending  [8574, 1633, 9802]
        mal-1  pending  [792, 6253, 1737]

      Job 2: undecided when the run gave up
        mal-1  no result  -
        ann-1  no result  -

      Job 3: undecided when the run gave up

      """)
    expect output.ends_with("\nGave up:  on 2 of the jobs, and on 2 of the assignments\n")
  })
}

test "a run can give up on an assignment whose job has an answer" with scenarios {
  with_tool(() => {
    output = output_of("--host-crashes 100 --jobs 1 ann:honest bob:honest cy:slow")
    expect output.starts_with("Job 1: accepted [1736, 3066, 3180]\n")
    expect output.ends_with("\nGave up:  on 0 of the jobs, and on 1 of the assignments\n")
  })
}

test "a trace doesn't show a host being refused a job that it already has" with scenarios {
  with_tool(() => {
    traced = output_of("--trace --jobs 2 --seed 129 mal:cheat")
    (earlier, some(later)) = traced.cut_text("job 2 goes to mal-1") else panic("it gets job 2")
    expect not later.contains("job 2 unasked") and earlier.contains("job 2 unasked")
  })
}
