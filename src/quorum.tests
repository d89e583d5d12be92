const pairs = Rules { quorum: 2, tolerance: 5, score_count: 1 }
const triples = Rules { ..pairs, quorum: 3 }

fn good(owner: OwnerId, score: Int) -> Ballot {
  Ballot { host: owner, owner, standing: :good, scores: [score] }
}

fn poor(owner: OwnerId, score: Int) -> Ballot { Ballot { ..good(owner, score), standing: :poor } }

test "two matching results from different owners are a quorum" {
  expect pairs.is_quorum([good(0, 100), good(1, 105)])
  expect not pairs.is_quorum([good(0, 100), good(1, 106)])
  expect not pairs.is_quorum([good(0, 100)]) and not pairs.is_quorum([])
}

test "an owner's machines can't confirm each other" {
  expect not pairs.is_quorum([good(0, 100), Ballot { ..good(0, 100), host: 1 }])
}

test "a chain of matches isn't a quorum" {
  expect not triples.is_quorum([good(0, 100), good(1, 105), good(2, 110)])
  expect triples.is_quorum([good(0, 100), good(1, 105), good(2, 103)])
}

test "a poor record counts for half" {
  expect not pairs.is_quorum([good(0, 1), poor(1, 1)])
  expect pairs.is_quorum([good(0, 1), poor(1, 1), poor(2, 1)])
  expect not pairs.is_quorum([poor(0, 1), poor(1, 1), poor(2, 1)])
  expect pairs.is_quorum([poor(0, 1), poor(1, 1), poor(2, 1), poor(3, 1)])
}

test "empty results match each other, but aren't a quorum" {
  expect not pairs.is_quorum([
    Ballot { ..good(0, 0), scores: [] },
    Ballot { ..good(1, 0), scores: [] },
  ])
}

// Owner 0 is trusted.
const trusting = Rules { ..triples, trusted: 0 }

test "a trusted result counts as two" {
  expect trusting.is_quorum([good(0, 100), good(1, 105)])
  expect not trusting.is_quorum([good(0, 100), good(1, 106)])
  expect not trusting.is_quorum([good(0, 1), poor(1, 1)])
  expect trusting.is_quorum([good(0, 1), poor(1, 1), poor(2, 1)])

  fours = Rules { ..trusting, quorum: 4 }
  expect not fours.is_quorum([good(0, 1), good(1, 1)])
  expect fours.is_quorum([good(0, 1), good(1, 1), good(2, 1)])
}

test "the trusted owner's machines are no quorum by themselves" {
  expect not trusting.is_quorum(List.filled_by(each(1..5), host => Ballot { ..good(0, 1), host }))
}

test "volunteers need as many as ever without the trusted owner" {
  expect not trusting.is_quorum([good(1, 1), good(2, 1)])
  expect trusting.is_quorum([good(1, 1), good(2, 1), good(3, 1)])
}

test "a trusted host with a poor record counts for half, like any other" {
  expect not trusting.is_quorum([poor(0, 1), good(1, 1), good(2, 1)])
  expect trusting.is_quorum([poor(0, 1), good(1, 1), good(2, 1), poor(3, 1)])
}
