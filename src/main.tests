// These tests run the real main on a simulated machine.
import server/scenarios { run_command }
import ./auditor { random_scenario, with_checks, with_trust }

fn with_tool(scene: fn()) { scenarios.run(main, autostart: false, scene) }

// Runs a command that should succeed, and returns what it prints.
fn output_of(arguments: Str) -> Text {
  finished = run_command(arguments)
  expect finished.exit_code == 0 and finished.stderr == ""
  finished.stdout
}

test "the default run gets every job right, and pays the cheats nothing" with scenarios {
  with_tool(() => {
    output = output_of("")
    expect output.contains("8 accepted (0 wrong), 0 undecided")
    expect output.contains("mal-1  cheat    poor        0        6       0\n")
    expect output.contains("cy-1   valid, late ")
    expect output == output_of("--seed 1") and output != output_of("--seed 2")
  })
}

test "another owner is asked when the agreeing machines share one" with scenarios {
  with_tool(() => {
    output = output_of("ann:honest ann:honest bob:slow")
    expect output.contains("asked because agreeing machines share an owner")
    expect output.contains("8 accepted (0 wrong), 0 undecided")
  })
}

test "an undecided job says why" with scenarios {
  (hosts, reason) = each(
    ("ann:honest", "there are too few results"),
    ("ann:honest eve:quitter", "a result is overdue"),
    ("ann:honest mal:cheat", "results conflict"),
    ("ann:honest ann:honest", "agreeing machines share an owner"),
  )

  with_tool(() => {
    output = output_of("--jobs 1 {hosts}")
    expect output.starts_with("Job 1: undecided, because {reason}\n")
    expect output.contains("  ann-1  pending ")
    expect output.contains("0 accepted (0 wrong), 1 undecided")
  })
}

test "owners who collude can win a quorum of their own size, but no larger one" with scenarios {
  hosts = "mal:colluder max:colluder ann:slow bob:slow cy:slow"
  with_tool(() => {
    expect output_of("--jobs 9 {hosts}").contains(", but the truth is [")
    expect output_of("--jobs 9 --quorum 3 {hosts}").contains("9 accepted (0 wrong)")
  })
}

// Two honest hosts fold 8 jobs. With a noise of 3, their scores can be up to 6 apart.
test "each option has the effect that --help gives it" with scenarios {
  (options, effect) = each(
    ("--noise 3 --scores 200 --tolerance 6", " 8 accepted (0 wrong), 0 undecided"),
    ("--noise 3 --scores 200 --tolerance 5", " 0 accepted (0 wrong), 8 undecided"),
    ("--noise 0 --scores 200 --tolerance 0", " 8 accepted (0 wrong), 0 undecided"),
    ("--quorum 3", " 0 accepted (0 wrong), 8 undecided"),
    ("--jobs 13", " 13 accepted (0 wrong), 0 undecided"),
    ("--loss 0 --duplicates 0", " sent, 0 lost, 0 duplicated"),
    ("--loss 100", "Uploads:  0 stored"),
    ("--crashes 0 --host-crashes 0", " 0 of the validator, 0 of hosts"),
    ("--crashes 5 --host-crashes 0", " 5 of the validator, 0 of hosts"),
  )

  with_tool(() => {
    expect output_of("{options} ann:honest bob:honest").contains(effect)
  })
}

test "an answer has as many scores as --scores says" with scenarios {
  count = each(1, 7)
  with_tool(() => {
    heading = output_of("--scores {count} ann:honest bob:honest").lines()[0]
    expect heading.starts_with("Job 1: accepted [") and heading.split(',').count() == count
  })
}

fn command_line(scenario: Scenario) -> Text {
  Scenario { seed, rules, job_count, machines, noise, faults, check_spacing, strike_limit } =
    scenario
  hosts = machines.map(machine => "o{machine.owner}:{machine.behavior.name}").join(" ")
  trust = if rules.trusted is some(owner) { "--trust o{owner} " } else { "" }
  "--seed {seed} --jobs {job_count} --noise {noise} --quorum {rules.quorum} {trust}"
    + "--tolerance {rules.tolerance} --scores {rules.score_count} "
    + "--check {check_spacing} --strikes {strike_limit} "
    + "--loss {faults.loss} --duplicates {faults.duplicates} "
    + "--host-crashes {faults.host_crashes} --crashes {faults.validator_crashes} {hosts}"
}

// report.tests checks the reports of these same scenarios against what happened.
test "the command runs the scenario that its options describe" (seed: u64) with scenarios {
  plain = random_scenario(seed)
  scenario = each(plain, with_checks(plain), with_trust(plain))
  var roster = Roster { machines: scenario.machines }, expected = List<u8>()
  for id, machine in scenario.machines {
    number = scenario.machines[..id + 1].count(other => other.owner == machine.owner)
    roster.names.push("o{machine.owner}-{number}")
    roster.owner_names.push_unique("o{machine.owner}")
  }

  outcome = simulation.run(scenario, (_, _) => {})
  report.write(scenario, roster, outcome, piece => expected.extend(piece))
  with_tool(() => { expect output_of(command_line(scenario)).bytes == expected })
}

test "a mistake in the command line exits with 2" with scenarios {
  (arguments, message) = each(
    ("--quorum 1", "--quorum"),
    ("--jobs 0", "--jobs"),
    ("--scores 0", "--scores"),
    ("--check -1", "--check"),
    ("--check 1 --strikes 0", "--strikes"),
    ("--loss 101", "--loss"),
    ("--tolerance -1", "--tolerance"),
    ("--trust lab lab:honest ann:honest", "--quorum"),
    ("--quorum 3 --trust zed lab:honest ann:honest", "zed"),
    ("--quorum 3 --trust bob lab:honest ann:honest", "bob"),
    ("--quorum 3 --trust lab-1 lab:honest ann:honest", "lab-1"),
    ("ann", "write a host as OWNER:KIND"),
    ("ann:lazy", "the kinds are honest, slow"),
  )

  with_tool(() => {
    finished = run_command(arguments)
    expect finished.exit_code == 2 and finished.stdout == "" and finished.stderr.contains(message)
  })
}

test "a refused number isn't told that 0 would do" with scenarios {
  (arguments, option) = each(
    ("--quorum 4294967296", "--quorum"),
    ("--jobs -1", "--jobs"),
    ("--scores -1", "--scores"),
    ("--check 1 --strikes -1", "--strikes"),
  )

  with_tool(() => {
    finished = run_command(arguments)
    expect finished.exit_code == 2 and finished.stdout == "" and finished.stderr.contains(option)
    expect not finished.stderr.contains("from 0")
  })
}

// Each option that takes a number, with the least and the most that it accepts.
fn each_range() -> (Str, i128, i128) {
  most: i128 = 4_294_967_295
  each(
    ("--seed", i128(0), i128(u64.max_value())),
    ("--jobs", 1, most),
    ("--scores", 1, most),
    ("--quorum", 2, most),
    ("--tolerance", 0, most),
    ("--noise", 0, most),
    ("--check", 0, most),
    ("--strikes", 1, most),
    ("--loss", 0, 100),
    ("--duplicates", 0, 100),
    ("--host-crashes", 0, 100),
    ("--crashes", 0, most),
  )
}

test "each option takes just its range, and a refusal gives no limit but the true ones" (
  distance: u64,
) {
  (option, least, most) = each_range()
  for accepted in [least, most] {
    expect cli.parse<Options>("validator", [option, "{accepted}"]) succeeds
  }

  for refused in [least - 1, most + 1, least - 1 - distance, most + 1 + distance] {
    message = refusal_of(option, "{refused}")
    expect message.contains(option)
    for word in message.words() {
      if word[0].is_digit() { expect word == "{least}" or word == "{most}" }
    }
  }
}

fn refusal_of(option: Str, number: Str) -> Text {
  _ = cli.parse<Options>("validator", [option, number]) catch e { return "{e}" }
  "accepted"
}

const traced_output: [u8] = embed "../test/traced.out"

test "a trace tells the story, and leaves the report as it was" with scenarios {
  arguments = "--jobs 1 --crashes 1 --seed 3 ann:honest bob:honest mal:cheat"
  with_tool(() => {
    traced = output_of("--trace {arguments}")
    expect traced.bytes == traced_output
    expect traced.ends_with("\n\n{output_of(arguments)}")
  })
}

test "a trace doesn't show a host being refused a job that it already has" with scenarios {
  with_tool(() => {
    traced = output_of("--trace --jobs 2 --seed 129 mal:cheat")
    (earlier, some(later)) = traced.cut_text("job 2 goes to mal-1") else panic("it gets job 2")
    expect not later.contains("job 2 unasked") and earlier.contains("job 2 unasked")
  })
}

test "a run that gives up says so, on its jobs and in a last line" with scenarios {
  with_tool(() => {
    expect output_of("--loss 100 --jobs 2 ann:honest bob:honest") == """
      Job 1: undecided when the run gave up

      Job 2: undecided when the run gave up

      Host   Kind    Record  Valid  Invalid  Credit
      ann-1  honest  good        0        0       0
      bob-1  honest  good        0        0       0

      Jobs:     0 accepted (0 wrong), 2 undecided
      Uploads:  0 stored, 0 ignored as repeats
      Messages: 3602 sent, 3602 lost, 0 duplicated
      Crashes:  0 of the validator, 0 of hosts
      Gave up:  on 2 of the jobs, and on 0 of the assignments

      """
  })
}

test "a run gives up on a job that its hosts could never have settled" with scenarios {
  with_tool(() => {
    expect output_of("--loss 100 --jobs 3 eve:quitter cy:slow") == """
      Job 1: undecided when the run gave up

      Job 2: undecided when the run gave up

      Job 3: undecided when the run gave up

      Host   Kind     Record  Valid  Invalid  Credit
      eve-1  quitter  good        0        0       0
      cy-1   slow     good        0        0       0

      Jobs:     0 accepted (0 wrong), 3 undecided
      Uploads:  0 stored, 0 ignored as repeats
      Messages: 3602 sent, 3602 lost, 0 duplicated
      Crashes:  0 of the validator, 0 of hosts
      Gave up:  on 3 of the jobs, and on 0 of the assignments

      """

    expect output_of("--trace --loss 100 --jobs 1 --quorum 4294967295 mal:cheat") == """

      Job 1: undecided when the run gave up

      Host   Kind   Record  Valid  Invalid  Credit
      mal-1  cheat  good        0        0       0

      Jobs:     0 accepted (0 wrong), 1 undecided
      Uploads:  0 stored, 0 ignored as repeats
      Messages: 1801 sent, 1801 lost, 0 duplicated
      Crashes:  0 of the validator, 0 of hosts
      Gave up:  on 1 of the jobs, and on 0 of the assignments

      """
  })
}

test "a job that every host has tried keeps its reason when the run gives up" with scenarios {
  with_tool(() => {
    output = output_of("--seed 6 --loss 97 --jobs 3 ann:honest mal:cheat")
    expect output.starts_with("""
      Job 1: undecided, because results conflict
        ann-1  pending  [8574, 1633, 9802]
        mal-1  pending  [792, 6253, 1737]

      Job 2: undecided when the run gave up
        mal-1  no result  -
        ann-1  no result  -

      Job 3: undecided when the run gave up

      """)
    expect output.ends_with("\nGave up:  on 2 of the jobs, and on 2 of the assignments\n")
  })
}

test "a run can give up on an assignment whose job has an answer" with scenarios {
  with_tool(() => {
    output = output_of("--host-crashes 100 --jobs 1 ann:honest bob:honest cy:slow")
    expect output.starts_with("Job 1: accepted [1736, 3066, 3180]\n")
    expect output.ends_with("\nGave up:  on 0 of the jobs, and on 1 of the assignments\n")
  })
}

test "a run doesn't give up on what only a quitter has left undone" with scenarios {
  with_tool(() => {
    expect output_of("--loss 100 --jobs 1 eve:quitter") == """
      Job 1: undecided, because there are too few results

      Host   Kind     Record  Valid  Invalid  Credit
      eve-1  quitter  good        0        0       0

      Jobs:     0 accepted (0 wrong), 1 undecided
      Uploads:  0 stored, 0 ignored as repeats
      Messages: 1801 sent, 1801 lost, 0 duplicated
      Crashes:  0 of the validator, 0 of hosts

      """

    expect output_of("--jobs 2 ann:honest eve:quitter") == """
      Job 1: undecided, because a result is overdue
        ann-1  pending    [1740, 3065, 3179]
        eve-1  no result  -

      Job 2: undecided, because there are too few results
        ann-1  pending  [7611, 9488, 3459]

      Host   Kind     Record  Valid  Invalid  Credit
      ann-1  honest   good        0        0       0
      eve-1  quitter  good        0        0       0

      Jobs:     0 accepted (0 wrong), 2 undecided
      Uploads:  2 stored, 0 ignored as repeats
      Messages: 840 sent, 84 lost, 73 duplicated
      Crashes:  1 of the validator, 0 of hosts

      """
  })
}

test "noise alone fails no check, even with no tolerance" with scenarios {
  options = "--crashes 0 --check 1 --strikes 1 --tolerance 0 --noise 9 --jobs 1"
  with_tool(() => {
    expect output_of("{options} ann:honest bob:honest") == """
      Job 1: undecided, because results conflict (check)
        ann-1  pending  [1745, 3061, 3176]
        bob-1  pending  [1746, 3075, 3175]

      Host   Kind    Record  Valid  Invalid  Credit
      ann-1  honest  good        0        0       0
      bob-1  honest  good        0        0       0

      Jobs:     0 accepted (0 wrong), 1 undecided
      Uploads:  2 stored, 0 ignored as repeats
      Messages: 1650 sent, 171 lost, 154 duplicated
      Crashes:  0 of the validator, 0 of hosts
      Checks:   on 1 of the jobs, failed by 0 of the results
      Banned:   0 of the owners
      Suspect:  0 of the answers (0 wrong)

      """
  })
}

test "a trace shows a failed check and its ban just after the upload" with scenarios {
  options =
    "--trace --crashes 0 --loss 0 --duplicates 0 --host-crashes 0 --check 2 --strikes 1 --jobs 2"
  with_tool(() => {
    expect output_of("{options} mal:colluder max:colluder ann:honest bob:honest") == """
          0.2s  job 1 goes to mal-1, because there are too few results
          0.2s  job 1 goes to ann-1, because there are too few results
          0.2s  job 2 goes to bob-1, because there are too few results
          0.2s  job 2 goes to max-1, because there are too few results
          7.7s  max-1 uploads [7235, 2309, 8866] for job 2
          7.7s  max-1 uploads job 3 unasked, which is refused
          7.7s  max-1 uploads job 2 again, which is ignored
          9.5s  mal-1 uploads [2240, 7388, 1742] for job 1
          9.5s  mal-1 fails the check on job 1
          9.5s  mal is banned
          9.5s  mal-1 uploads job 2 unasked, which is refused
         14.3s  ann-1 uploads [1738, 3066, 3179] for job 1
         14.7s  bob-1 uploads [7610, 9486, 3461] for job 2
         14.9s  job 2 goes to ann-1, because results conflict
         15.4s  job 1 goes to bob-1, because there are too few results
         18.5s  bob-1 uploads job 2 again, which is ignored
         25.0s  mal-1 uploads job 1 again, which is ignored
         30.3s  ann-1 uploads [7611, 9484, 3461] for job 2
         30.3s  job 2 is accepted from bob-1, ann-1
         31.6s  bob-1 uploads [1738, 3065, 3179] for job 1
         31.6s  job 1 is accepted from ann-1, bob-1

      Job 1: accepted [1738, 3066, 3179] (check)
        mal-1  invalid, failed check  [2240, 7388, 1742]
        ann-1  valid, in quorum       [1738, 3066, 3179]
        bob-1  valid, in quorum       [1738, 3065, 3179]

      Job 2: accepted [7610, 9486, 3461]
        bob-1  valid, in quorum  [7610, 9486, 3461]
        max-1  invalid           [7235, 2309, 8866]
        ann-1  valid, in quorum  [7611, 9484, 3461]  asked because results conflict

      Host   Kind      Record  Valid  Invalid  Credit
      mal-1  colluder  banned      0        1       0
      max-1  colluder  poor        0        1       0
      ann-1  honest    good        2        0      20
      bob-1  honest    good        2        0      20

      Jobs:     2 accepted (0 wrong), 0 undecided
      Uploads:  6 stored, 3 ignored as repeats
      Messages: 48 sent, 0 lost, 0 duplicated
      Crashes:  0 of the validator, 0 of hosts
      Checks:   on 1 of the jobs, failed by 1 of the results
      Banned:   1 of the owners
      Suspect:  0 of the answers (0 wrong)

      """
  })
}

test "an owner's hosts earn a ban together, and the honest one shares it" with scenarios {
  options = "--crashes 0 --check 1 --jobs 4"
  with_tool(() => {
    expect output_of("{options} mal:cheat mal:cheat mal:honest ann:honest bob:honest") == """
      Job 1: accepted [1739, 3067, 3181] (check)
        mal-1  invalid, failed check  [8025, 5898, 5011]
        mal-3  valid, in quorum       [1738, 3066, 3179]
        ann-1  valid, in quorum       [1739, 3067, 3181]

      Job 2: accepted [7610, 9484, 3459] (check)
        bob-1  valid, in quorum       [7610, 9484, 3459]
        mal-2  invalid, failed check  [2161, 8063, 2003]
        mal-1  invalid, failed check  [2161, 8063, 2003]
        ann-1  valid, in quorum       [7609, 9484, 3459]

      Job 3: accepted [7780, 4368, 7599] (check)
        mal-2  invalid, failed check  [1015, 5845, 3709]
        bob-1  valid, in quorum       [7780, 4368, 7599]
        ann-1  valid, in quorum       [7776, 4368, 7598]

      Job 4: accepted [1758, 4336, 4073] (check)
        bob-1  valid, in quorum  [1758, 4336, 4073]
        ann-1  valid, in quorum  [1758, 4338, 4075]

      Host   Kind    Record  Valid  Invalid  Credit
      mal-1  cheat   banned      0        2       0
      mal-2  cheat   banned      0        2       0
      mal-3  honest  banned      1        0      10
      ann-1  honest  good        4        0      40
      bob-1  honest  good        3        0      30

      Jobs:     4 accepted (0 wrong), 0 undecided
      Uploads:  12 stored, 6 ignored as repeats
      Messages: 104 sent, 6 lost, 10 duplicated
      Crashes:  0 of the validator, 0 of hosts
      Checks:   on 4 of the jobs, failed by 4 of the results
      Banned:   1 of the owners
      Suspect:  0 of the answers (0 wrong)

      """
  })
}

test "a run whose hosts are all banned leaves its jobs undecided, and doesn't give up"
    with scenarios {
  options = "--crashes 0 --check 2 --strikes 2 --jobs 4"
  with_tool(() => {
    expect output_of("{options} mal:colluder max:colluder") == """
      Job 1: undecided, because there are too few results (check)
        mal-1  pending, failed check  [2240, 7388, 1742]
        max-1  pending, failed check  [2240, 7388, 1742]

      Job 2: accepted [7235, 2309, 8866], but the truth is [7609, 9486, 3460] (suspect)
        max-1  valid, in quorum  [7235, 2309, 8866]
        mal-1  valid, in quorum  [7235, 2309, 8866]

      Job 3: undecided, because there are too few results (check)
        max-1  pending, failed check  [6860, 1818, 5397]
        mal-1  pending, failed check  [6860, 1818, 5397]

      Job 4: undecided, because there are too few results

      Host   Kind      Record  Valid  Invalid  Credit
      mal-1  colluder  banned      1        0      10
      max-1  colluder  banned      1        0      10

      Jobs:     1 accepted (1 wrong), 3 undecided
      Uploads:  6 stored, 6 ignored as repeats
      Messages: 1700 sent, 176 lost, 157 duplicated
      Crashes:  0 of the validator, 0 of hosts
      Checks:   on 2 of the jobs, failed by 4 of the results
      Banned:   2 of the owners
      Suspect:  1 of the answers (1 wrong)

      """
  })
}

test "an outvoted host recovers once the answer is suspect" with scenarios {
  options = "--seed 2 --crashes 0 --check 3 --strikes 2 --jobs 8"
  with_tool(() => {
    expect output_of("{options} mal:colluder max:colluder ann:honest bob:honest") == """
      Job 1: accepted [2829, 1727, 924] (check)
        bob-1  valid, in quorum       [2829, 1727, 924]
        max-1  invalid, failed check  [365, 6153, 55]
        mal-1  invalid, failed check  [365, 6153, 55]
        ann-1  valid, in quorum       [2827, 1725, 928]

      Job 2: accepted [6943, 9806, 5378], but the truth is [6169, 5256, 4363] (suspect)
        ann-1  invalid           [6167, 5254, 4362]
        mal-1  valid, in quorum  [6943, 9806, 5378]
        max-1  valid, in quorum  [6943, 9806, 5378]  asked because results conflict

      Job 3: accepted [5511, 2726, 5231]
        max-1  invalid           [3700, 9885, 8421]
        ann-1  valid, in quorum  [5511, 2726, 5231]
        bob-1  valid, in quorum  [5510, 2725, 5234]  asked because results conflict

      Job 4: accepted [2314, 8691, 799] (check)
        bob-1  valid, in quorum       [2314, 8691, 799]
        mal-1  invalid, failed check  [2602, 6602, 8404]
        max-1  invalid, failed check  [2602, 6602, 8404]
        ann-1  valid, in quorum       [2314, 8690, 802]   asked because a host has a poor record

      Job 5: accepted [8587, 7290, 2898]
        max-1  invalid           [4476, 9009, 6793]
        bob-1  valid, in quorum  [8587, 7290, 2898]
        ann-1  valid, in quorum  [8591, 7289, 2897]

      Job 6: accepted [4971, 246, 5534]
        ann-1  valid, in quorum  [4970, 246, 5534]
        bob-1  valid, in quorum  [4971, 246, 5534]

      Job 7: accepted [3867, 8912, 1370] (check)
        bob-1  valid, in quorum  [3867, 8912, 1370]
        ann-1  valid, in quorum  [3865, 8911, 1369]

      Job 8: accepted [5817, 5245, 1720]
        bob-1  valid, in quorum  [5817, 5245, 1720]
        ann-1  valid, in quorum  [5818, 5245, 1717]

      Host   Kind      Record  Valid  Invalid  Credit
      mal-1  colluder  banned      1        2      10
      max-1  colluder  banned      1        4      10
      ann-1  honest    good        7        1      70
      bob-1  honest    good        7        0      70

      Jobs:     8 accepted (1 wrong), 0 undecided
      Uploads:  23 stored, 18 ignored as repeats
      Messages: 196 sent, 19 lost, 17 duplicated
      Crashes:  0 of the validator, 1 of hosts
      Checks:   on 3 of the jobs, failed by 4 of the results
      Banned:   2 of the owners
      Suspect:  1 of the answers (1 wrong)

      """
  })
}

test "a failed result that matches the answer is still paid" with scenarios {
  options = "--seed 10 --crashes 0 --check 1 --strikes 1 --scores 1 --tolerance 3000 --jobs 1"
  with_tool(() => {
    expect output_of("{options} mal:cheat ned:cheat oz:cheat") == """
      Job 1: accepted [8550] (check)
        mal-1  valid, failed check  [5749]
        oz-1   valid, in quorum     [8550]
        ned-1  valid, in quorum     [9343]

      Host   Kind   Record  Valid  Invalid  Credit
      mal-1  cheat  banned      1        0      10
      ned-1  cheat  good        1        0      10
      oz-1   cheat  good        1        0      10

      Jobs:     1 accepted (0 wrong), 0 undecided
      Uploads:  3 stored, 4 ignored as repeats
      Messages: 41 sent, 2 lost, 5 duplicated
      Crashes:  0 of the validator, 0 of hosts
      Checks:   on 1 of the jobs, failed by 1 of the results
      Banned:   1 of the owners
      Suspect:  0 of the answers (0 wrong)

      """
  })
}

test "the lines about checks come before the one about giving up" with scenarios {
  options = "--loss 100 --check 2 --jobs 3"
  with_tool(() => {
    expect output_of("{options} ann:honest") == """
      Job 1: undecided when the run gave up (check)

      Job 2: undecided when the run gave up

      Job 3: undecided when the run gave up (check)

      Host   Kind    Record  Valid  Invalid  Credit
      ann-1  honest  good        0        0       0

      Jobs:     0 accepted (0 wrong), 3 undecided
      Uploads:  0 stored, 0 ignored as repeats
      Messages: 1801 sent, 1801 lost, 0 duplicated
      Crashes:  0 of the validator, 0 of hosts
      Checks:   on 2 of the jobs, failed by 0 of the results
      Banned:   0 of the owners
      Suspect:  0 of the answers (0 wrong)
      Gave up:  on 3 of the jobs, and on 0 of the assignments

      """
  })
}

test "a run with no checks is the same whatever --strikes is" with scenarios {
  with_tool(() => {
    expect output_of("--trace --check 0 --strikes 1") == output_of("--trace")
  })
}

test "the trusted owner and one volunteer settle a job, and the earlier result is the answer"
    with scenarios {
  options = "--crashes 0 --quorum 3 --trust lab --jobs 2"
  with_tool(() => {
    expect output_of("{options} lab:honest ann:honest") == """
      Job 1: accepted [1740, 3069, 3179]
        lab-1  valid, in quorum  [1740, 3065, 3179]
        ann-1  valid, in quorum  [1740, 3069, 3179]

      Job 2: accepted [7610, 9486, 3461]
        ann-1  valid, in quorum  [7610, 9486, 3461]
        lab-1  valid, in quorum  [7611, 9488, 3459]

      Host   Kind    Record  Valid  Invalid  Credit
      lab-1  honest  good        2        0      20
      ann-1  honest  good        2        0      20

      Jobs:     2 accepted (0 wrong), 0 undecided
      Uploads:  4 stored, 1 ignored as repeats
      Messages: 21 sent, 1 lost, 4 duplicated
      Crashes:  0 of the validator, 0 of hosts
      Trusted:  lab, in 2 of the quorums

      """
  })
}

test "the trusted owner's machines can't settle a job between them" with scenarios {
  options = "--crashes 0 --quorum 3 --trust lab --jobs 1"
  with_tool(() => {
    expect output_of("{options} lab:honest lab:honest") == """
      Job 1: undecided, because agreeing machines share an owner
        lab-1  pending  [1740, 3065, 3179]
        lab-2  pending  [1740, 3069, 3179]

      Host   Kind    Record  Valid  Invalid  Credit
      lab-1  honest  good        0        0       0
      lab-2  honest  good        0        0       0

      Jobs:     0 accepted (0 wrong), 1 undecided
      Uploads:  2 stored, 0 ignored as repeats
      Messages: 1650 sent, 171 lost, 154 duplicated
      Crashes:  0 of the validator, 0 of hosts
      Trusted:  lab, in 0 of the quorums

      """
  })
}

test "the trusted owner and one volunteer are too few for a quorum of four" with scenarios {
  options = "--crashes 0 --quorum 4 --trust lab --jobs 1"
  with_tool(() => {
    expect output_of("{options} lab:honest ann:honest") == """
      Job 1: undecided, because there are too few results
        lab-1  pending  [1740, 3065, 3179]
        ann-1  pending  [1740, 3069, 3179]

      Host   Kind    Record  Valid  Invalid  Credit
      lab-1  honest  good        0        0       0
      ann-1  honest  good        0        0       0

      Jobs:     0 accepted (0 wrong), 1 undecided
      Uploads:  2 stored, 0 ignored as repeats
      Messages: 1650 sent, 171 lost, 154 duplicated
      Crashes:  0 of the validator, 0 of hosts
      Trusted:  lab, in 0 of the quorums

      """
  })
}

test "volunteers still settle a job without the trusted owner" with scenarios {
  options = "--seed 2 --crashes 0 --quorum 3 --trust lab --jobs 2"
  with_tool(() => {
    expect output_of("{options} lab:honest ann:honest bob:honest cy:honest dee:honest") == """
      Job 1: accepted [2828, 1723, 925]
        dee-1  valid, in quorum  [2829, 1725, 927]
        cy-1   valid, in quorum  [2829, 1727, 924]
        ann-1  valid, in quorum  [2828, 1723, 925]

      Job 2: accepted [6167, 5254, 4362]
        bob-1  valid, in quorum  [6167, 5254, 4362]
        lab-1  valid, in quorum  [6171, 5255, 4363]

      Host   Kind    Record  Valid  Invalid  Credit
      lab-1  honest  good        1        0      10
      ann-1  honest  good        1        0      10
      bob-1  honest  good        1        0      10
      cy-1   honest  good        1        0      10
      dee-1  honest  good        1        0      10

      Jobs:     2 accepted (0 wrong), 0 undecided
      Uploads:  5 stored, 1 ignored as repeats
      Messages: 36 sent, 7 lost, 5 duplicated
      Crashes:  0 of the validator, 0 of hosts
      Trusted:  lab, in 1 of the quorums

      """
  })
}

test "the line about trust comes before those about checks" with scenarios {
  options = "--crashes 0 --quorum 3 --trust lab --check 2 --strikes 1 --jobs 2"
  with_tool(() => {
    expect output_of("{options} lab:honest mal:cheat ann:honest") == """
      Job 1: accepted [1738, 3066, 3179] (check)
        lab-1  valid, in quorum  [1740, 3065, 3179]
        ann-1  valid, in quorum  [1738, 3066, 3179]

      Job 2: accepted [7611, 9488, 3459]
        mal-1  invalid           [9983, 6262, 3424]
        lab-1  valid, in quorum  [7611, 9488, 3459]
        ann-1  valid, in quorum  [7611, 9484, 3461]  asked because results conflict

      Host   Kind    Record  Valid  Invalid  Credit
      lab-1  honest  good        2        0      20
      mal-1  cheat   poor        0        1       0
      ann-1  honest  good        2        0      20

      Jobs:     2 accepted (0 wrong), 0 undecided
      Uploads:  5 stored, 3 ignored as repeats
      Messages: 56 sent, 5 lost, 9 duplicated
      Crashes:  0 of the validator, 0 of hosts
      Trusted:  lab, in 2 of the quorums
      Checks:   on 1 of the jobs, failed by 0 of the results
      Banned:   0 of the owners
      Suspect:  0 of the answers (0 wrong)

      """
  })
}

test "an owner from the default mix can be trusted" with scenarios {
  options = "--loss 100 --quorum 3 --trust bob --jobs 1"
  with_tool(() => {
    expect output_of(options) == """
      Job 1: undecided when the run gave up

      Host   Kind     Record  Valid  Invalid  Credit
      ann-1  honest   good        0        0       0
      ann-2  honest   good        0        0       0
      bob-1  honest   good        0        0       0
      cy-1   slow     good        0        0       0
      dee-1  faulty   good        0        0       0
      eve-1  quitter  good        0        0       0
      mal-1  cheat    good        0        0       0
      mal-2  cheat    good        0        0       0

      Jobs:     0 accepted (0 wrong), 1 undecided
      Uploads:  0 stored, 0 ignored as repeats
      Messages: 14408 sent, 14408 lost, 0 duplicated
      Crashes:  0 of the validator, 0 of hosts
      Trusted:  bob, in 0 of the quorums
      Gave up:  on 1 of the jobs, and on 0 of the assignments

      """
  })
}

// The arguments for hosts of one kind, whose owners are named PREFIX1, PREFIX2 and so on.
fn crowd(prefix: Str, count: Size, kind: Str) -> Text {
  List.filled_by(count, at => "{prefix}{at + 1}:{kind}").join(" ")
}

const overdue_output: [u8] = embed "../test/overdue.out"

test "overdue jobs go out again in order, as their deadlines pass" with scenarios {
  hosts = "eve:quitter flo:quitter cy:slow ann:honest ann:honest bob:honest"
  with_tool(() => {
    expect output_of("--trace --crashes 0 --jobs 4 {hosts}").bytes == overdue_output
  })
}

const mixed_output: [u8] = embed "../test/mixed.out"

test "a crowd of every kind shares its jobs, with trust and bans" with scenarios {
  options = "--crashes 0 --jobs 14 --quorum 3 --trust lab --check 3 --strikes 1"
  sound = "lab:honest lab:honest lab:honest {crowd("a", 10, "honest")}"
  unsound = "f1:faulty f2:faulty s1:slow s2:slow {crowd("m", 3, "colluder")} q1:quitter q2:quitter"
  with_tool(() => {
    expect output_of("{options} {sound} {unsound}").bytes == mixed_output
  })
}

const long_results_output: [u8] = embed "../test/long-results.out"

test "a large quorum is found among spoiled and forged results" with scenarios {
  options = "--crashes 0 --jobs 2 --quorum 8 --scores 12"
  hosts = "{crowd("a", 8, "honest")} f1:faulty f2:faulty mal:cheat"
  with_tool(() => {
    expect output_of("{options} {hosts}").bytes == long_results_output
  })
}

const noisy_output: [u8] = embed "../test/noisy.out"

test "a large quorum is found among results that match only some of the others" with scenarios {
  options = "--crashes 0 --jobs 3 --quorum 5 --scores 6 --noise 3"
  with_tool(() => {
    expect output_of("{options} {crowd("a", 10, "honest")}").bytes == noisy_output
  })
}

test "help lists the options, and exits with 0" with scenarios {
  with_tool(() => {
    help = output_of(each("--help", "-h"))
    expect help.starts_with("usage: validator [options] [OWNER:KIND...]\nSimulates ")
    expect help.contains(
      "\n  --jobs N          how many jobs to fold (at least 1) (8 by default)\n"
    )
    expect help.ends_with("\n  -h, --help\n")
  })
}
