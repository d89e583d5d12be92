const pairs = Rules { quorum: 2, tolerance: 5, score_count: 1 }
const triples = Rules { ..pairs, quorum: 3 }

fn good(owner: OwnerId, score: Int) -> Ballot {
  Ballot { host: owner, owner, standing: :good, scores: [score] }
}

fn poor(owner: OwnerId, score: Int) -> Ballot { Ballot { ..good(owner, score), standing: :poor } }

test "two matching results from different owners are a quorum" {
  expect pairs.is_quorum([good(0, 100), good(1, 105)])
  expect not pairs.is_quorum([good(0, 100), good(1, 106)])
  expect not pairs.is_quorum([good(0, 100)]) and not pairs.is_quorum([])
}

test "an owner's machines can't confirm each other" {
  expect not pairs.is_quorum([good(0, 100), Ballot { ..good(0, 100), host: 1 }])
}

test "a chain of matches isn't a quorum" {
  expect not triples.is_quorum([good(0, 100), good(1, 105), good(2, 110)])
  expect triples.is_quorum([good(0, 100), good(1, 105), good(2, 103)])
}

test "a poor record counts for half" {
  expect not pairs.is_quorum([good(0, 1), poor(1, 1)])
  expect pairs.is_quorum([good(0, 1), poor(1, 1), poor(2, 1)])
  expect not pairs.is_quorum([poor(0, 1), poor(1, 1), poor(2, 1)])
  expect pairs.is_quorum([poor(0, 1), poor(1, 1), poor(2, 1), poor(3, 1)])
}

test "empty results match each other, but aren't a quorum" {
  expect not pairs.is_quorum([
    Ballot { ..good(0, 0), scores: [] },
    Ballot { ..good(1, 0), scores: [] },
  ])
}
