import ./samples { first_assignment, five_hosts }

// Every host has been assigned both of the jobs.
fn assigned_ledger(checks: Checks = Checks {}) -> Ledger {
  var ledger = Ledger.new(Project { ..five_hosts(2), checks })
  for id in 0..2 {
    for host in 0..5 { ledger.assign(id, host, first_assignment) }
  }

  ledger
}

// Hosts 0 and 2 have settled job 0 at 100, against host 3.
fn settled_ledger() -> Ledger {
  var ledger = assigned_ledger()
  ledger.upload(0, 0, [100])
  ledger.upload(0, 3, [900])
  ledger.upload(0, 2, [105])
  ledger.accept(0, [0, 2])
  ledger
}

fn credits(ledger: Ledger) -> List<Int> { ledger.records.map(record => record.credit()) }

test "accepting an answer judges the results so far" {
  ledger = settled_ledger()
  expect ledger.jobs[0].accepted is some(accepted) and accepted.answer == [100]
  expect credits(ledger) == [10, 0, 10, 0, 0]
  expect ledger.records[3] == Record { invalid: 1 }
}

test "a group that isn't a quorum is refused" {
  var ledger = assigned_ledger()
  ledger.upload(0, 0, [100])
  ledger.upload(0, 1, [100])
  ledger.upload(0, 2, [106])
  expect ledger.accept(0, [0, 1]) fails :no_quorum
  expect ledger.accept(0, [0, 2]) fails :no_quorum
  expect ledger.accept(0, [2, 2]) fails :no_quorum
  expect ledger.accept(0, []) fails :no_quorum
  expect ledger.accept(0, [0, 3]) fails :not_uploaded
  expect credits(ledger) == [0, 0, 0, 0, 0]
}

test "a late result is judged against the answer, and not against other results" {
  var ledger = settled_ledger()
  ledger.upload(0, 1, [95])   // This doesn't match host 2, which is in the quorum.
  ledger.upload(0, 4, [110])  // This matches only host 2.
  expect ledger.jobs[0].verdict(1, 5) == :valid and ledger.jobs[0].verdict(4, 5) == :invalid
  expect ledger.jobs[0].uploads[1].is_late and not ledger.jobs[0].uploads[2].is_late
  expect credits(ledger) == [10, 10, 10, 0, 0]
}

test "a second quorum can't replace the answer" {
  var ledger = settled_ledger()
  ledger.upload(0, 1, [900])
  ledger.upload(0, 4, [900])
  expect ledger.accept(0, [1, 3, 4]) fails :already_accepted
}

test "uploading again earns nothing, even with better scores" {
  var ledger = settled_ledger()
  expect ledger.upload(0, each(0, 3), [100]) fails :already_uploaded
  expect credits(ledger) == [10, 0, 10, 0, 0]
}

test "a host that was caught needs more company" {
  var ledger = settled_ledger()
  for host in 2..5 { ledger.upload(1, host, [7]) }
  expect ledger.accept(1, [2, 3]) fails :no_quorum
  ledger.accept(1, [2, 4])
}

test "unknown jobs and hosts are refused" {
  var ledger = assigned_ledger()
  expect ledger.assign(2, 0, first_assignment) fails :unknown_job
  expect ledger.assign(0, 5, first_assignment) fails :unknown_host
  expect ledger.assign(0, 0, first_assignment) fails :already_assigned
  expect ledger.upload(2, 0, [1]) fails :unknown_job
  expect ledger.upload(0, 5, [1]) fails :not_assigned
  expect ledger.accept(2, [0, 2]) fails :unknown_job
}

// Job 0 is a check, and job 1 isn't.
const first_is_100 = Checks { truths: [[100], none], margin: 7 }

test "a failed result can't join a quorum, but is paid if it matches the answer" {
  var ledger = assigned_ledger(first_is_100)
  ledger.upload(0, 0, [108])
  ledger.upload(0, 2, [107])
  ledger.upload(0, 3, [106])
  expect ledger.accept(0, [2, 0]) fails :cannot_vote
  ledger.accept(0, [2, 3])
  expect ledger.jobs[0].accepted?.answer == [107] and credits(ledger) == [10, 0, 10, 10, 0]
}

test "an owner's hosts share their strikes, and a repeated upload adds none" {
  var ledger = assigned_ledger(Checks { ..first_is_100, strike_limit: 2 })
  ledger.upload(0, 0, [900])
  expect ledger.upload(0, 0, [900]) fails :already_uploaded
  ledger.upload(0, 2, [900])
  expect ledger.bans.is_empty()
  ledger.upload(0, 1, [])
  expect ledger.bans.keys() == [0] and ledger.is_banned(0) and ledger.is_banned(1)
}

test "a banned owner gets no assignment, and no result of theirs joins a quorum" {
  var ledger = assigned_ledger(Checks { ..first_is_100, strike_limit: 1 })
  for host in [0, 2] { ledger.upload(1, host, [7]) }
  ledger.upload(0, 0, [900])
  ledger.upload(1, 1, [7])
  expect ledger.accept(1, [2, each(0, 1)]) fails :cannot_vote
  expect ledger.assign(1, 1, first_assignment) fails :banned
}

// Host 4 is outvoted on job 1, and then both owners in its quorum are banned.
test "a suspect answer's verdicts, earlier and later, stay on record but don't affect standing" {
  var ledger = assigned_ledger(Checks { ..first_is_100, strike_limit: 1 })
  ledger.upload(1, 4, [7])
  for host in [0, 2] { ledger.upload(1, host, [900]) }
  ledger.accept(1, [0, 2])
  expect ledger.standing(4) == :poor and not ledger.jobs[1].is_suspect(ledger.bans)

  for host in [1, 2] {
    ledger.upload(0, host, [900])
    expect ledger.standing(4) == :good and ledger.jobs[1].is_suspect(ledger.bans)
  }

  ledger.upload(1, 3, [7])
  expect ledger.standing(3) == :good
    and ledger.records[3..] == [Record { invalid: 1 }, Record { invalid: 1 }]
  expect ledger.jobs[1].accepted?.answer == [900] and credits(ledger) == [10, 0, 10, 0, 0]
}

test "a check's answer is never suspect" {
  var ledger = assigned_ledger(Checks { ..first_is_100, strike_limit: 1 })
  for host in [0, 2] { ledger.upload(0, host, [100]) }
  ledger.accept(0, [0, 2])
  ledger.upload(0, 1, [900])
  expect ledger.is_banned(0) and not ledger.jobs[0].is_suspect(ledger.bans)
  expect ledger.standing(1) == :poor
}
