// Looks for a quorum among a job's results. The search only proposes a group: the ledger checks it.
import ./quorum { Ballot, Rules }

// Returns a quorum if the ballots hold one, or else the agreeing group with the most votes. Hosts
// with good records come first in it, and otherwise the ballots keep their order. That goes for
// the trusted owner's too, since the first result is the answer.
//
// Matching isn't transitive, so taking each ballot that fits could miss a quorum. This backtracks.
pub fn strongest_group(rules: Rules, ballots: [Ballot]) -> List<Ballot> {
  var candidates = ballots.filter(ballot => rules.is_well_formed(ballot.scores))
  candidates.sort_by(ballot => -ballot.standing.votes)
  var group = List<Ballot>(), best = List<Ballot>()
  extend(rules, edit group, candidates, edit best)
  best
}

// Tries the ways to add candidates to the group. Each candidate confirms all of its members.
fn extend(rules: Rules, edit group: List<Ballot>, candidates: [Ballot], edit best: List<Ballot>) {
  votes = rules.total_votes(group)
  limits = vote_limits(rules, candidates)
  if votes + (limits.first() else 0) <= rules.total_votes(best) { return }

  filled = first_fit(rules, group, candidates)
  if rules.total_votes(filled) > rules.total_votes(best) { best = filled }
  for at, candidate in candidates {
    if rules.total_votes(best) >= rules.votes_needed() { return }
    if votes + limits[at] <= rules.total_votes(best) { return }
    remaining = candidates[at + 1..].filter(other => rules.confirms(candidate, other))
    group.push(candidate)
    extend(rules, edit group, remaining, edit best)
    _ = group.pop()
  }
}

// Adds each candidate that fits, up to a quorum. That's usually the best that can be done, and
// knowing it lets the search turn back at its first look at the limits.
fn first_fit(rules: Rules, group: [Ballot], candidates: [Ballot]) -> List<Ballot> {
  var filled = copy group
  for candidate in candidates {
    if rules.total_votes(filled) >= rules.votes_needed() { break }
    fits = filled[group.size..].all(added => rules.confirms(added, candidate))
    if fits { filled.push(candidate) }
  }

  filled
}

// For each position, a limit on the votes that the candidates from there on could add to a group.
//
// This is the usual coloring bound. The candidates are sorted into classes in which no two confirm
// each other, so a group has room for one from each class.
fn vote_limits(rules: Rules, candidates: [Ballot]) -> List<Int> {
  var limits = List.filled(candidates.size, 0), classes = List<Class>()
  for at, candidate in reverse candidates {
    fitting = classes.find_where(class => {
      not class.members.any(member => rules.confirms(candidate, candidates[member]))
    })

    if fitting is none { classes.push(Class {}) }
    edit class = classes[fitting else (classes.size - 1)]
    class.members.push(at)
    class.most_votes = max(class.most_votes, rules.votes(candidate.owner, candidate.standing))
    limits[at] = classes.sum(each_class => each_class.most_votes)
  }

  limits
}

// The members are positions among the candidates.
type Class { members: List<Int> = [], most_votes: Int = 0 }
