import ./quorum { Rules }
import ./samples { first_assignment, five_hosts, pair_rules }
import ./search { Search }

// Each listed host is assigned job 0, and has uploaded its scores if it has any.
fn ledger_with(results: [(HostId, List<Int>?)], rules: Rules = pair_rules) -> Ledger {
  var ledger = Ledger.new(five_hosts(2, rules))
  for (host, upload) in results {
    ledger.assign(0, host, first_assignment)
    if upload is some(scores) { ledger.upload(0, host, scores) }
  }

  ledger
}

// Why the job needs another result, if it does.
fn wanted(ledger: Ledger, id: JobId, now: Duration) -> Reason? {
  group = Search.new().strongest_group(ledger.project.rules, ballots(ledger, id))
  if needs_more(ledger, id, ledger.project.rules.total_votes(group), now) {
    reason_to_ask(ledger, id, now)
  } else {
    none
  }
}

test "a new job is handed out until a quorum could come of it" {
  expect wanted(ledger_with([]), 0, 0s) == :too_few
  expect wanted(ledger_with([(0, none)]), 0, 0s) == :too_few
  expect wanted(ledger_with([(0, none), (2, none)]), 0, 0s) is none
}

test "a host that misses its deadline is replaced" {
  ledger = ledger_with([(0, [7]), (2, none)])
  expect wanted(ledger, 0, 59s) is none
  expect wanted(ledger, 0, 1m) == :overdue
}

test "a conflict calls for one more result" {
  expect wanted(ledger_with([(0, [7]), (2, [13])]), 0, 0s) == :conflict
  expect wanted(ledger_with([(0, [7]), (2, [13]), (3, none)]), 0, 0s) is none
  expect wanted(ledger_with([(0, [7, 7]), (2, [7, 7])]), 0, 0s) == :conflict
}

test "agreement between one owner's machines calls for another result" {
  expect wanted(ledger_with([(0, [7]), (1, [7])]), 0, 0s) == :shared_owner
}

test "an owner's second copy isn't waited for" {
  expect wanted(ledger_with([(0, none), (1, none)]), 0, 0s) == :too_few
  expect wanted(ledger_with([(0, none), (1, [7])]), 0, 0s) == :too_few
  expect wanted(ledger_with([(0, none), (1, none), (2, none)]), 0, 0s) is none
}

test "a poor record calls for another result" {
  var ledger = ledger_with([(0, [7]), (2, [7]), (3, [99])])
  ledger.accept(0, [0, 2])
  expect not is_open_to(ledger.jobs[0], 4)

  for host in [3, 4] { ledger.assign(1, host, first_assignment) }

  expect wanted(ledger, 1, 0s) == :poor_record
}

test "an owner who has had two copies waits for their deadlines" {
  ledger = ledger_with([(0, [7]), (1, none), (2, none)])
  expect has_had_share(ledger, 0, 0, 59s) and not has_had_share(ledger, 0, 0, 1m)
  expect not has_had_share(ledger, 0, 1, 0s)
}

// Hosts 0 and 1 are the trusted owner's.
const trusting = Rules { ..pair_rules, quorum: 3, trusted: 0 }

test "a job that waits for the trusted owner and one volunteer needs no third host" {
  expect wanted(ledger_with([(0, none)], trusting), 0, 0s) == :too_few
  expect wanted(ledger_with([(0, none), (1, none)], trusting), 0, 0s) == :too_few
  expect wanted(ledger_with([(2, none), (3, none)], trusting), 0, 0s) == :too_few
  expect wanted(ledger_with([(0, each(none, [7])), (2, none)], trusting), 0, 0s) is none
}

test "a trusted result counts as two in the reason" {
  expect wanted(ledger_with([(0, none), (2, [7])], trusting), 0, 1m) == :overdue
  expect wanted(ledger_with([(0, [7]), (2, none)], trusting), 0, 1m) == :overdue
  expect wanted(ledger_with([(0, [7]), (2, [13])], trusting), 0, 0s) == :conflict
  rules = Rules { ..trusting, quorum: each(3, 4) }
  expect wanted(ledger_with([(0, [7]), (1, [7])], rules), 0, 0s) == :shared_owner
}

test "a trusted host's poor record calls for more results, and is given as the reason" {
  var ledger = ledger_with([(0, [7]), (1, [99]), (2, [7])], trusting)
  ledger.accept(0, [0, 2])
  for host in 1..4 {
    ledger.assign(1, host, first_assignment)
    expect wanted(ledger, 1, 0s) == if host == 1 { :too_few } else { :poor_record }
  }
}
