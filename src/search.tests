import random
import ./quorum { OwnerId, Standing }

const triples = Rules { quorum: 3, tolerance: 5, score_count: 1 }

// Makes a ballot of each owner and score, from hosts 0, 1, 2 and so on.
fn ballots_of(results: [(OwnerId, Int)]) -> List<Ballot> {
  List.filled_by(results.size, host => {
    (owner, score) = results[host]
    Ballot { host, owner, standing: :good, scores: [score] }
  })
}

fn hosts_found(rules: Rules, ballots: [Ballot]) -> List<Int> {
  Search.new().strongest_group(rules, ballots).map(ballot => Int(ballot.host))
}

test "an early result that matches only part of a quorum doesn't hide it" {
  expect hosts_found(triples, ballots_of([(0, 95), (1, 100), (2, 104), (3, 105)])) == [1, 2, 3]
}

test "an owner's second machine is used where their first doesn't fit" {
  expect hosts_found(triples, ballots_of([(0, 96), (0, 101), (1, 100), (2, 105)])) == [1, 2, 3]
}

test "hosts with good records are preferred" {
  var ballots = ballots_of([(0, 1), (1, 1), (2, 1), (3, 1)])
  ballots[0].standing = :poor
  expect hosts_found(triples, ballots) == [1, 2, 3]
}

test "a trusted result isn't moved ahead of an earlier one" {
  trusting = Rules { ..triples, trusted: 1 }
  expect hosts_found(trusting, ballots_of([(0, 100), (1, 101)])) == [0, 1]
}

test "a pair with the trusted owner is found behind a pair without" {
  trusting = Rules { ..triples, trusted: 3 }
  expect hosts_found(trusting, ballots_of([(0, 95), (1, 96), (2, 104), (3, 105)])) == [2, 3]
}

test "many machines of too few owners are ruled out quickly" {
  ballots = ballots_of(List.filled_by(400, host => (Size(host % 20), 7)))
  expect Search.new().strongest_group(Rules { ..triples, quorum: 21 }, ballots).size == 20
}

test "many results that nearly all match are ruled out quickly" {
  // Each result conflicts with just one other, so there are 2^40 groups of 40.
  ballots = List.filled_by(80, host => Ballot {
    host,
    owner: host,
    standing: :good,
    scores: List.filled_by(40, at => if at != host / 2 {
      0
    } else if host % 2 == 0 {
      -3
    } else {
      3
    }),
  })

  expect Search.new()
      .strongest_group(Rules { quorum: 41, tolerance: 5, score_count: 40 }, ballots).size
    == 40
}

// The votes of a group, or 0 if some pair doesn't match or shares an owner.
fn model_votes(group: [Ballot], rules: Rules) -> Int {
  for a in group {
    for b in group {
      if a.host == b.host { continue }
      if a.owner == b.owner { return 0 }
      for i, score in a.scores {
        if (score - b.scores[i]).abs() > rules.tolerance { return 0 }
      }
    }
  }

  group.sum(ballot => if ballot.standing == :poor {
    1
  } else if rules.trusted == ballot.owner {
    4
  } else {
    2
  })
}

// Searches some random ballots, and returns the votes that it found and the most that any subset
// has.
fn found_and_most(rules: Rules, edit rng: random.Rng) -> (Int, Int) {
  owner_count = rng.between(4, 12)
  ballots = List.filled_by(rng.below(12), host => Ballot {
    host,
    owner: rng.below(owner_count),
    standing: Standing.all[rng.below(2)],
    scores: [rng.below(5), rng.below(5)],
  })

  var most = 0
  for subset in 0..1 << ballots.size {
    members = ballots.filter(ballot => (subset >> ballot.host) & 1 == 1)
    most = max(most, model_votes(members, rules))
  }

  found = Search.new().strongest_group(rules, ballots)
  expect found.all(ballot => ballots.has(ballot))
  (model_votes(found, rules), most)
}

test "agrees with trying every subset" (seed: u64) {
  var rng = random.new(seed)
  rules = Rules { quorum: u32(rng.between(2, 6)), tolerance: rng.between(2, 3), score_count: 2 }
  (found, most) = found_and_most(rules, edit rng)
  expect found == min(most, 2 * Int(rules.quorum))
}

// A trusted result that completes a quorum may bring it one whole result more than it needs.
test "agrees with trying every subset when an owner is trusted" (seed: u64) {
  var rng = random.new(seed)
  quorum = u32(rng.between(3, 7))
  rules = Rules { quorum, tolerance: rng.between(2, 3), score_count: 2, trusted: 0 }
  (found, most) = found_and_most(rules, edit rng)
  needed = 2 * Int(quorum)
  expect if most < needed { found == most } else { found == needed or found == needed + 2 }
}

// Between searches, results arrive, records change, and bans take results out.
test "a search that's used again finds what a new one does" (seed: u64) {
  var rng = random.new(seed), used = Search.new(), ballots = List<Ballot>()
  rules = Rules { quorum: u32(rng.between(2, 8)), tolerance: rng.between(2, 3), score_count: 2 }
  for host in 0..20 {
    scores = List.filled_by(if rng.below(8) == 0 { 1 } else { 2 }, _ => rng.below(5))
    ballots.push(Ballot { host, owner: rng.below(10), standing: :good, scores })
    ballots[rng.below(ballots.size)].standing = Standing.all[rng.below(2)]
    if rng.below(4) == 0 { _ = ballots.remove(rng.below(ballots.size)) }
    expect used.strongest_group(rules, ballots) == Search.new().strongest_group(rules, ballots)
  }
}
