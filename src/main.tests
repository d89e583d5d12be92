// These tests run the real main on a simulated machine.
import server/scenarios { run_command }
import ./auditor { random_scenario, with_checks }

fn with_tool(scene: fn()) { scenarios.run(main, autostart: false, scene) }

// Runs a command that should succeed, and returns what it prints.
fn output_of(arguments: Str) -> Text {
  finished = run_command(arguments)
  expect finished.exit_code == 0 and finished.stderr == ""
  finished.stdout
}

test "the default run gets every job right, and pays the cheats nothing" with scenarios {
  with_tool(() => {
    output = output_of("")
    expect output.contains("8 accepted (0 wrong), 0 undecided")
    expect output.contains("mal-1  cheat    poor        0        6       0\n")
    expect output.contains("cy-1   valid, late ")
    expect output == output_of("--seed 1") and output != output_of("--seed 2")
  })
}

test "another owner is asked when the agreeing machines share one" with scenarios {
  with_tool(() => {
    output = output_of("ann:honest ann:honest bob:slow")
    expect output.contains("asked because agreeing machines share an owner")
    expect output.contains("8 accepted (0 wrong), 0 undecided")
  })
}

test "an undecided job says why" with scenarios {
  (hosts, reason) = each(
    ("ann:honest", "there are too few results"),
    ("ann:honest eve:quitter", "a result is overdue"),
    ("ann:honest mal:cheat", "results conflict"),
    ("ann:honest ann:honest", "agreeing machines share an owner"),
  )

  with_tool(() => {
    output = output_of("--jobs 1 {hosts}")
    expect output.starts_with("Job 1: undecided, because {reason}\n")
    expect output.contains("  ann-1  pending ")
    expect output.contains("0 accepted (0 wrong), 1 undecided")
  })
}

test "owners who collude can win a quorum of their own size, but no larger one" with scenarios {
  hosts = "mal:colluder max:colluder ann:slow bob:slow cy:slow"
  with_tool(() => {
    expect output_of("--jobs 9 {hosts}").contains(", but the truth is [")
    expect output_of("--jobs 9 --quorum 3 {hosts}").contains("9 accepted (0 wrong)")
  })
}

// Two honest hosts fold 8 jobs. With a noise of 3, their scores can be up to 6 apart.
test "each option has the effect that --help gives it" with scenarios {
  (options, effect) = each(
    ("--noise 3 --scores 200 --tolerance 6", " 8 accepted (0 wrong), 0 undecided"),
    ("--noise 3 --scores 200 --tolerance 5", " 0 accepted (0 wrong), 8 undecided"),
    ("--noise 0 --scores 200 --tolerance 0", " 8 accepted (0 wrong), 0 undecided"),
    ("--quorum 3", " 0 accepted (0 wrong), 8 undecided"),
    ("--jobs 13", " 13 accepted (0 wrong), 0 undecided"),
    ("--loss 0 --duplicates 0", " sent, 0 lost, 0 duplicated"),
    ("--loss 100", "Uploads:  0 stored"),
    ("--crashes 0 --host-crashes 0", " 0 of the validator, 0 of hosts"),
    ("--crashes 5 --host-crashes 0", " 5 of the validator, 0 of hosts"),
  )

  with_tool(() => {
    expect output_of("{options} ann:honest bob:honest").contains(effect)
  })
}

test "an answer has as many scores as --scores says" with scenarios {
  count = each(1, 7)
  with_tool(() => {
    heading = output_of("--scores {count} ann:honest bob:honest").lines()[0]
    expect heading.starts_with("Job 1: accepted [") and heading.split(',').count() == count
  })
}

fn command_line(scenario: Scenario) -> Text {
  Scenario { seed, rules, job_count, machines, noise, faults, check_spacing, strike_limit } =
    scenario
  hosts = machines.map(machine => "o{machine.owner}:{machine.behavior.name}").join(" ")
  "--seed {seed} --jobs {job_count} --noise {noise} --quorum {rules.quorum} "
    + "--tolerance {rules.tolerance} --scores {rules.score_count} "
    + "--check {check_spacing} --strikes {strike_limit} "
    + "--loss {faults.loss} --duplicates {faults.duplicates} "
    + "--host-crashes {faults.host_crashes} --crashes {faults.validator_crashes} {hosts}"
}

// report.tests checks the reports of these same scenarios against what happened.
test "the command runs the scenario that its options describe" (seed: u64) with scenarios {
  scenario = each(random_scenario(seed), with_checks(random_scenario(seed)))
  var names = List<Text>(), expected = List<u8>()
  for id, machine in scenario.machines {
    number = scenario.machines[..id + 1].count(other => other.owner == machine.owner)
    names.push("o{machine.owner}-{number}")
  }

  outcome = simulation.run(scenario, (_, _) => {})
  report.write(scenario, names, outcome, piece => expected.extend(piece))
  with_tool(() => { expect output_of(command_line(scenario)).bytes == expected })
}

test "a mistake in the command line exits with 2" with scenarios {
  (arguments, message) = each(
    ("--quorum 1", "--quorum"),
    ("--jobs 0", "--jobs"),
    ("--scores 0", "--scores"),
    ("--check -1", "--check"),
    ("--check 1 --strikes 0", "--strikes"),
    ("--loss 101", "--loss"),
    ("--tolerance -1", "--tolerance"),
    ("ann", "write a host as OWNER:KIND"),
    ("ann:lazy", "the kinds are honest, slow"),
  )

  with_tool(() => {
    finished = run_command(arguments)
    expect finished.exit_code == 2 and finished.stdout == "" and finished.stderr.contains(message)
  })
}

const traced_output: [u8] = embed "../test/traced.out"

test "a trace tells the story, and leaves the report as it was" with scenarios {
  arguments = "--jobs 1 --crashes 1 --seed 3 ann:honest bob:honest mal:cheat"
  with_tool(() => {
    traced = output_of("--trace {arguments}")
    expect traced.bytes == traced_output
    expect traced.ends_with("\n\n{output_of(arguments)}")
  })
}

test "a trace doesn't show a host being refused a job that it already has" with scenarios {
  with_tool(() => {
    traced = output_of("--trace --jobs 2 --seed 129 mal:cheat")
    (earlier, some(later)) = traced.cut_text("job 2 goes to mal-1") else panic("it gets job 2")
    expect not later.contains("job 2 unasked") and earlier.contains("job 2 unasked")
  })
}

test "a run that gives up says so, on its jobs and in a last line" with scenarios {
  with_tool(() => {
    expect output_of("--loss 100 --jobs 2 ann:honest bob:honest") == """
      Job 1: undecided when the run gave up

      Job 2: undecided when the run gave up

      Host   Kind    Record  Valid  Invalid  Credit
      ann-1  honest  good        0        0       0
      bob-1  honest  good        0        0       0

      Jobs:     0 accepted (0 wrong), 2 undecided
      Uploads:  0 stored, 0 ignored as repeats
      Messages: 3602 sent, 3602 lost, 0 duplicated
      Crashes:  0 of the validator, 0 of hosts
      Gave up:  on 2 of the jobs, and on 0 of the assignments

      """
  })
}

test "a run gives up on a job that its hosts could never have settled" with scenarios {
  with_tool(() => {
    expect output_of("--loss 100 --jobs 3 eve:quitter cy:slow") == """
      Job 1: undecided when the run gave up

      Job 2: undecided when the run gave up

      Job 3: undecided when the run gave up

      Host   Kind     Record  Valid  Invalid  Credit
      eve-1  quitter  good        0        0       0
      cy-1   slow     good        0        0       0

      Jobs:     0 accepted (0 wrong), 3 undecided
      Uploads:  0 stored, 0 ignored as repeats
      Messages: 3602 sent, 3602 lost, 0 duplicated
      Crashes:  0 of the validator, 0 of hosts
      Gave up:  on 3 of the jobs, and on 0 of the assignments

      """

    expect output_of("--trace --loss 100 --jobs 1 --quorum 4294967295 mal:cheat") == """

      Job 1: undecided when the run gave up

      Host   Kind   Record  Valid  Invalid  Credit
      mal-1  cheat  good        0        0       0

      Jobs:     0 accepted (0 wrong), 1 undecided
      Uploads:  0 stored, 0 ignored as repeats
      Messages: 1801 sent, 1801 lost, 0 duplicated
      Crashes:  0 of the validator, 0 of hosts
      Gave up:  on 1 of the jobs, and on 0 of the assignments

      """
  })
}

test "a job that every host has tried keeps its reason when the run gives up" with scenarios {
  with_tool(() => {
    output = output_of("--seed 6 --loss 97 --jobs 3 ann:honest mal:cheat")
    expect output.starts_with("""
      Job 1: undecided, because results conflict
        ann-1  pending  [8574, 1633, 9802]
        mal-1  pending  [792, 6253, 1737]

      Job 2: undecided when the run gave up
        mal-1  no result  -
        ann-1  no result  -

      Job 3: undecided when the run gave up

      """)
    expect output.ends_with("\nGave up:  on 2 of the jobs, and on 2 of the assignments\n")
  })
}

test "a run can give up on an assignment whose job has an answer" with scenarios {
  with_tool(() => {
    output = output_of("--host-crashes 100 --jobs 1 ann:honest bob:honest cy:slow")
    expect output.starts_with("Job 1: accepted [1736, 3066, 3180]\n")
    expect output.ends_with("\nGave up:  on 0 of the jobs, and on 1 of the assignments\n")
  })
}

test "a run doesn't give up on what only a quitter has left undone" with scenarios {
  with_tool(() => {
    expect output_of("--loss 100 --jobs 1 eve:quitter") == """
      Job 1: undecided, because there are too few results

      Host   Kind     Record  Valid  Invalid  Credit
      eve-1  quitter  good        0        0       0

      Jobs:     0 accepted (0 wrong), 1 undecided
      Uploads:  0 stored, 0 ignored as repeats
      Messages: 1801 sent, 1801 lost, 0 duplicated
      Crashes:  0 of the validator, 0 of hosts

      """

    expect output_of("--jobs 2 ann:honest eve:quitter") == """
      Job 1: undecided, because a result is overdue
        ann-1  pending    [1740, 3065, 3179]
        eve-1  no result  -

      Job 2: undecided, because there are too few results
        ann-1  pending  [7611, 9488, 3459]

      Host   Kind     Record  Valid  Invalid  Credit
      ann-1  honest   good        0        0       0
      eve-1  quitter  good        0        0       0

      Jobs:     0 accepted (0 wrong), 2 undecided
      Uploads:  2 stored, 0 ignored as repeats
      Messages: 840 sent, 84 lost, 73 duplicated
      Crashes:  1 of the validator, 0 of hosts

      """
  })
}
