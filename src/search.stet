// Looks for a quorum among a job's results. The search only proposes a group: the ledger checks it.
import ./quorum { Ballot, HostId, OwnerId, Rules }

// What the searches of one job have learned. A job is searched after each upload, and long results
// are slow to compare, so no two are compared twice. A host's result for a job never changes.
pub type Search {
  places: Map<HostId, Size> = Map(),  // Hosts are numbered as their results are first seen.
  confirmed: List<Bool?> = [],        // for the places (1, 0), (2, 0), (2, 1), (3, 0) and so on
}

// Stands in for a ballot, whose scores are slow to copy. `at` is its position among the ballots.
data Candidate { at: Size, place: Size, owner: OwnerId, votes: Int }

pub fn Search.new() -> Search { Search {} }

// Returns a quorum if the ballots hold one, or else the agreeing group with the most votes. Hosts
// with good records come first in it, and otherwise the ballots keep their order. That goes for
// the trusted owner's too, since the first result is the answer.
//
// Matching isn't transitive, so taking each ballot that fits could miss a quorum. This backtracks.
pub fn Search.strongest_group(edit self, rules: Rules, ballots: [Ballot]) -> List<Ballot> {
  var candidates = List<Candidate>()
  for at, ballot in ballots {
    if not rules.is_well_formed(ballot.scores) { continue }
    votes = rules.votes(ballot.owner, ballot.standing)
    candidates.push(Candidate { at, place: @place_of(ballot.host), owner: ballot.owner, votes })
  }

  candidates.sort_by(candidate => -ballots[candidate.at].standing.votes)
  var group = List<Candidate>(), best = List<Candidate>()
  extend(rules, edit group, candidates, edit best, (a, b) => @confirms(rules, ballots, a, b))
  best.map(member => ballots[member.at])
}

fn Search.place_of(edit self, host: HostId) -> Size {
  if not @places.has(host) {
    @confirmed.grow_by(@places.size, none)
    @places[host] = @places.size
  }

  @places[host]
}

fn Search.confirms(edit self, rules: Rules, ballots: [Ballot], a: Candidate, b: Candidate) -> Bool {
  if a.owner == b.owner { return false }  // This is quicker than looking it up.
  later = max(a.place, b.place)
  pair = later * (later - 1) / 2 + min(a.place, b.place)
  if @confirmed[pair] is some(known) { return known }
  found = rules.confirms(ballots[a.at], ballots[b.at])
  @confirmed[pair] = found
  found
}

fn total_votes(group: [Candidate]) -> Int { group.sum(member => member.votes) }

// Tries the ways to add candidates to the group. Each candidate confirms all of its members.
fn extend(
  rules: Rules,
  edit group: List<Candidate>,
  candidates: [Candidate],
  edit best: List<Candidate>,
  confirms: fn(Candidate, Candidate) -> Bool,
) {
  votes = total_votes(group)
  limits = vote_limits(candidates, confirms)
  if votes + (limits.first() else 0) <= total_votes(best) { return }

  filled = first_fit(rules, group, candidates, confirms)
  if total_votes(filled) > total_votes(best) { best = filled }
  for at, candidate in candidates {
    if total_votes(best) >= rules.votes_needed() { return }
    if votes + limits[at] <= total_votes(best) { return }
    remaining = candidates[at + 1..].filter(other => confirms(candidate, other))
    group.push(candidate)
    extend(rules, edit group, remaining, edit best, confirms)
    _ = group.pop()
  }
}

// Adds each candidate that fits, up to a quorum. That's usually the best that can be done, and
// knowing it lets the search turn back at its first look at the limits.
fn first_fit(
  rules: Rules,
  group: [Candidate],
  candidates: [Candidate],
  confirms: fn(Candidate, Candidate) -> Bool,
) -> List<Candidate> {
  var filled = copy group
  for candidate in candidates {
    if total_votes(filled) >= rules.votes_needed() { break }
    fits = filled[group.size..].all(added => confirms(added, candidate))
    if fits { filled.push(candidate) }
  }

  filled
}

// For each position, a limit on the votes that the candidates from there on could add to a group.
//
// This is the usual coloring bound. The candidates are sorted into classes in which no two confirm
// each other, so a group has room for one from each class.
fn vote_limits(candidates: [Candidate], confirms: fn(Candidate, Candidate) -> Bool) -> List<Int> {
  var limits = List.filled(candidates.size, 0), classes = List<Class>()
  for at, candidate in reverse candidates {
    fitting = classes.find_where(class => {
      not class.members.any(member => confirms(candidate, candidates[member]))
    })

    if fitting is none { classes.push(Class {}) }
    edit class = classes[fitting else (classes.size - 1)]
    class.members.push(at)
    class.most_votes = max(class.most_votes, candidate.votes)
    limits[at] = classes.sum(each_class => each_class.most_votes)
  }

  limits
}

// The members are positions among the candidates.
type Class { members: List<Int> = [], most_votes: Int = 0 }
