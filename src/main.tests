// These tests run the real main on a simulated machine.
import server/scenarios { run_command }

fn with_tool(scene: fn()) { scenarios.run(main, autostart: false, scene) }

// Runs a command that should succeed, and returns what it prints.
fn output_of(arguments: Str) -> Text {
  finished = run_command(arguments)
  expect finished.exit_code == 0 and finished.stderr == ""
  finished.stdout
}

test "the default run gets every job right, and pays the cheats nothing" with scenarios {
  with_tool(() => {
    output = output_of("")
    expect output.contains("8 accepted (0 wrong), 0 undecided")
    expect output.contains("mal-1  cheat    poor        0        7       0\n")
    expect output.contains("cy-1   valid, late ")
    expect output.contains("asked because agreeing machines share an owner")
    expect output == output_of("--seed 1") and output != output_of("--seed 2")
  })
}

test "an undecided job says why" with scenarios {
  (hosts, reason) = each(
    ("ann:honest", "there are too few results"),
    ("ann:honest eve:quitter", "a result is overdue"),
    ("ann:honest mal:cheat", "results conflict"),
    ("ann:honest ann:honest", "agreeing machines share an owner"),
  )

  with_tool(() => {
    output = output_of("--jobs 1 {hosts}")
    expect output.starts_with("Job 1: undecided, because {reason}\n")
    expect output.contains("  ann-1  pending ")
    expect output.contains("0 accepted (0 wrong), 1 undecided")
  })
}

test "owners who collude can win a quorum of their own size, but no larger one" with scenarios {
  hosts = "mal:colluder max:colluder ann:slow bob:slow cy:slow"
  with_tool(() => {
    expect output_of("--jobs 9 {hosts}").contains(", but the truth is [")
    expect output_of("--jobs 9 --quorum 3 {hosts}").contains("9 accepted (0 wrong)")
  })
}

test "a mistake in the command line exits with 2" with scenarios {
  (arguments, message) = each(
    ("--quorum 1", "--quorum"),
    ("--jobs 0", "--jobs"),
    ("--scores 0", "--scores"),
    ("--loss 101", "--loss"),
    ("--tolerance -1", "--tolerance"),
    ("ann", "write a host as OWNER:KIND"),
    ("ann:lazy", "the kinds are honest, slow"),
  )

  with_tool(() => {
    finished = run_command(arguments)
    expect finished.exit_code == 2 and finished.stdout == "" and finished.stderr.contains(message)
  })
}

const traced_output: [u8] = embed "../test/traced.out"

test "a trace tells the story, and leaves the report as it was" with scenarios {
  arguments = "--jobs 1 --crashes 1 --seed 3 ann:honest bob:honest mal:cheat"
  with_tool(() => {
    traced = output_of("--trace {arguments}")
    expect traced.bytes == traced_output
    expect traced.ends_with("\n\n{output_of(arguments)}")
  })
}
