// Each of these tests compares all that a command prints with a file in test/reports. To add one,
// save the command's output there as NAME.out, and read it through before you rely on it.
import server/scenarios
import ./main { output_of, with_tool }

const reports = embed "../test/reports/"

fn stored_report(name: Str) -> Text {
  (_, saved) =
    reports.first_where(file => file.0 == "{name}.out") else panic("there's no {name}.out")
  saved.utf8() else panic("a report is text")
}

fn check_report(name: Str, options: Str, hosts: Str) {
  with_tool(() => { expect output_of("{options} {hosts}") == stored_report(name) })
}

// The arguments for hosts of one kind, whose owners are named PREFIX1, PREFIX2 and so on.
fn crowd(prefix: Str, count: Size, kind: Str) -> Text {
  List.filled_by(count, at => "{prefix}{at + 1}:{kind}").join(" ")
}

const readme: [u8] = embed "../README.md"

test "the example in README.md prints the report that it shows" with scenarios {
  arguments = "--seed 2 --jobs 3 ann:honest ann:slow bob:faulty mal:cheat"
  with_tool(() => {
    lines = output_of(arguments).lines().map(line => if line == "" { "\n" } else { "    {line}\n" })
    expect readme.contains("    tmp/main {arguments}\n\nIt prints:\n\n{lines.join("")}\n#")
  })
}

// Verdicts, deadlines and crashes

test "a trace tells the story, and leaves the report as it was" with scenarios {
  arguments = "--jobs 1 --crashes 1 --seed 3 ann:honest bob:honest mal:cheat"
  with_tool(() => {
    traced = output_of("--trace {arguments}")
    expect traced == stored_report("traced")
    expect traced.ends_with("\n\n{output_of(arguments)}")
  })
}

test "overdue jobs go out again in order, as their deadlines pass" with scenarios {
  hosts = "eve:quitter flo:quitter cy:slow ann:honest ann:honest bob:honest"
  check_report("overdue", "--trace --crashes 0 --jobs 4", hosts)
}

test "a trace shows the crashes of the validator and of hosts, which lose no verdict"
    with scenarios {
  options = "--trace --seed 1731 --jobs 2 --crashes 3 --host-crashes 30"
  check_report("crashes-traced", options, "ann:honest bob:honest")
}

test "late results are judged against the answer, and paid if they match" with scenarios {
  hosts = "cy:slow mal:cheat mal:cheat ann:honest bob:honest dee:faulty"
  check_report("late-results", "--seed 480 --jobs 2 --crashes 0", hosts)
}

test "a poor record calls for a third result, and is still paid for a valid one" with scenarios {
  check_report("poor-record", "--seed 572 --jobs 3 --crashes 0", "ann:honest bob:honest dee:faulty")
}

// Giving up

test "a run that gives up says so, on its jobs and in a last line" with scenarios {
  check_report("gave-up", "--loss 100 --jobs 2", "ann:honest bob:honest")
}

test "a run gives up on a job that its hosts could never have settled" with scenarios {
  check_report("gave-up-hopeless", "--loss 100 --jobs 3", "eve:quitter cy:slow")
  check_report("gave-up-traced", "--trace --loss 100 --jobs 1 --quorum 4294967295", "mal:cheat")
}

test "the assignment that a run gave up on is shown with no result" with scenarios {
  options = "--seed 2 --jobs 1 --crashes 0 --host-crashes 100"
  check_report("gave-up-assignment", options, "ann:honest bob:honest cy:slow")
}

test "a run doesn't give up on what only a quitter has left undone" with scenarios {
  check_report("quitter-alone", "--loss 100 --jobs 1", "eve:quitter")
  check_report("quitter-overdue", "--jobs 2", "ann:honest eve:quitter")
}

// Checks and bans

test "noise alone fails no check, even with no tolerance" with scenarios {
  options = "--crashes 0 --check 1 --strikes 1 --tolerance 0 --noise 9 --jobs 1"
  check_report("check-noise", options, "ann:honest bob:honest")
}

test "a trace shows a failed check and its ban just after the upload" with scenarios {
  options =
    "--trace --crashes 0 --loss 0 --duplicates 0 --host-crashes 0 --check 2 --strikes 1 --jobs 2"
  check_report("check-traced", options, "mal:colluder max:colluder ann:honest bob:honest")
}

test "a failed result that matches the answer is still paid" with scenarios {
  options = "--seed 10 --crashes 0 --check 1 --strikes 1 --scores 1 --tolerance 3000 --jobs 1"
  check_report("check-failed-but-paid", options, "mal:cheat ned:cheat oz:cheat")
}

test "a failed result is pending while a poor record keeps its job undecided" with scenarios {
  options = "--seed 509 --jobs 4 --crashes 0 --check 1 --strikes 2"
  check_report("check-pending", options, "ann:honest dee:faulty eve:faulty")
}

test "the lines about checks come before the one about giving up" with scenarios {
  check_report("check-gave-up", "--loss 100 --check 2 --jobs 3", "ann:honest")
}

test "an owner's hosts earn a ban together, and the honest one shares it" with scenarios {
  hosts = "mal:cheat mal:cheat mal:honest ann:honest bob:honest"
  check_report("ban-shared", "--crashes 0 --check 1 --jobs 4", hosts)
}

test "a run whose hosts are all banned leaves its jobs undecided, and doesn't give up"
    with scenarios {
  options = "--crashes 0 --check 2 --strikes 2 --jobs 4"
  check_report("ban-of-everyone", options, "mal:colluder max:colluder")
}

test "an outvoted host recovers once the answer is suspect" with scenarios {
  options = "--seed 2 --crashes 0 --check 3 --strikes 2 --jobs 8"
  check_report("suspect-recovery", options, "mal:colluder max:colluder ann:honest bob:honest")
}

test "a ban settles at once a job that waited on an outvoted host" with scenarios {
  no_faults = "--crashes 0 --loss 0 --duplicates 0 --host-crashes 0"
  options = "--trace --seed 215 --jobs 4 {no_faults} --check 3 --strikes 2"
  check_report("suspect-traced", options, "mal:colluder max:colluder ann:honest bob:honest")
}

// A trusted owner

test "the trusted owner and one volunteer settle a job, and the earlier result is the answer"
    with scenarios {
  check_report("trust-pair", "--crashes 0 --quorum 3 --trust lab --jobs 2", "lab:honest ann:honest")
}

test "the trusted owner's machines can't settle a job between them" with scenarios {
  options = "--crashes 0 --quorum 3 --trust lab --jobs 1"
  check_report("trust-alone", options, "lab:honest lab:honest")
}

test "the trusted owner and one volunteer are too few for a quorum of four" with scenarios {
  options = "--crashes 0 --quorum 4 --trust lab --jobs 1"
  check_report("trust-too-few", options, "lab:honest ann:honest")
}

test "volunteers still settle a job without the trusted owner" with scenarios {
  options = "--seed 2 --crashes 0 --quorum 3 --trust lab --jobs 2"
  check_report("trust-not-needed", options, "lab:honest ann:honest bob:honest cy:honest dee:honest")
}

test "one trusted host's poor record doesn't stop another from counting as two" with scenarios {
  options = "--seed 38 --jobs 3 --crashes 0 --quorum 3 --trust lab"
  check_report("trust-poor-host", options, "lab:faulty lab:honest ann:honest bob:honest")
}

test "the line about trust comes before those about checks" with scenarios {
  options = "--crashes 0 --quorum 3 --trust lab --check 2 --strikes 1 --jobs 2"
  check_report("trust-with-checks", options, "lab:honest mal:cheat ann:honest")
}

test "an owner from the default mix can be trusted" with scenarios {
  check_report("trust-default-hosts", "--loss 100 --quorum 3 --trust bob --jobs 1", "")
}

// Crowds and large quorums

test "a crowd of every kind shares its jobs, with trust and bans" with scenarios {
  options = "--crashes 0 --jobs 14 --quorum 3 --trust lab --check 3 --strikes 1"
  sound = "lab:honest lab:honest lab:honest {crowd("a", 10, "honest")}"
  unsound = "f1:faulty f2:faulty s1:slow s2:slow {crowd("m", 3, "colluder")} q1:quitter q2:quitter"
  check_report("mixed", options, "{sound} {unsound}")
}

test "a large quorum is found among spoiled and forged results" with scenarios {
  hosts = "{crowd("a", 8, "honest")} f1:faulty f2:faulty mal:cheat"
  check_report("long-results", "--crashes 0 --jobs 2 --quorum 8 --scores 12", hosts)
}

test "a large quorum is found among results that match only some of the others" with scenarios {
  options = "--crashes 0 --jobs 3 --quorum 5 --scores 6 --noise 3"
  check_report("noisy", options, crowd("a", 10, "honest"))
}
