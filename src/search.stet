// Looks for a quorum among a job's results. The search only proposes a group: the ledger checks it.
import ./quorum { Ballot, OwnerId, Rules, total_votes }

// Returns a quorum if the ballots hold one, or else the agreeing group with the most votes. Hosts
// with good records come first in it, and otherwise the ballots keep their order.
//
// Matching isn't transitive, so taking each ballot that fits could miss a quorum. This backtracks.
pub fn strongest_group(rules: Rules, ballots: [Ballot]) -> List<Ballot> {
  var candidates = ballots.filter(ballot => rules.is_well_formed(ballot.scores))
  candidates.sort_by(ballot => -ballot.standing.votes)
  var group = List<Ballot>(), best = List<Ballot>()
  extend(rules, edit group, candidates, edit best)
  best
}

// Tries the ways to add candidates to the group. Each candidate confirms all of its members.
fn extend(rules: Rules, edit group: List<Ballot>, candidates: [Ballot], edit best: List<Ballot>) {
  votes = total_votes(group)
  if votes > total_votes(best) { best = copy group }
  for at, candidate in candidates {
    if total_votes(best) >= rules.votes_needed() { return }
    if votes + most_votes(candidates[at..]) <= total_votes(best) { return }
    remaining = candidates[at + 1..].filter(other => rules.confirms(candidate, other))
    group.push(candidate)
    extend(rules, edit group, remaining, edit best)
    _ = group.pop()
  }
}

// The most that these candidates could add to a group, which has room for one from each owner. They
// are sorted, so an owner's first is their strongest.
fn most_votes(candidates: [Ballot]) -> Int {
  var owners = Set<OwnerId>(), votes = 0
  for candidate in candidates {
    if owners.has(candidate.owner) { continue }
    owners.add(candidate.owner)
    votes += candidate.standing.votes
  }

  votes
}
