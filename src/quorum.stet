// What it takes for a group of results to settle a job.
import ./scores { Scores, Tolerance, are_close, matches }

// Hosts and owners are numbered from 0.
pub type HostId = Size
pub type OwnerId = Size

// One volunteer can't confirm their own answer.
pub type QuorumSize = u32 where it >= 2

// Nor can a trusted one, whose result counts as two.
pub const min_quorum_with_trust = 3

pub data Rules {
  quorum: QuorumSize,  // how many hosts with good records have to agree
  tolerance: Tolerance,
  score_count: Size,         // how many scores a result should have
  trusted: OwnerId? = none,  // the owner whose results count as two
} where trusted is none or quorum >= min_quorum_with_trust

// A host with a poor record gets half the say of one with a good record.
pub table Standing | votes: Int {
  good             | 2
  poor             | 1
}

pub fn Rules.votes_needed(self) -> Int { Int(@quorum) * Standing.good.votes }

// How many of a quorum's results one of this owner's counts as, given a good record.
pub fn Rules.weight(self, owner: OwnerId) -> Int {
  if @trusted == owner { 2 } else { 1 }
}

// Trust does nothing for a poor record, which doubled would have as much say as a good one.
pub fn Rules.votes(self, owner: OwnerId, standing: Standing) -> Int {
  // Whoever owns the two hosts, one with a poor record has less say than one with a good record.
  claim if standing == :poor { result < Standing.good.votes } else { result >= Standing.good.votes }

  if standing == :good { @weight(owner) * standing.votes } else { standing.votes }
}

// An uploaded result, with what's known about the host that sent it.
pub data Ballot { host: HostId, owner: OwnerId, standing: Standing, scores: Scores }

pub fn Rules.is_well_formed(self, scores: [Int]) -> Bool { scores.size == @score_count }

// Whether two ballots can be in one quorum.
pub fn Rules.confirms(self, a: Ballot, b: Ballot) -> Bool {
  a.owner != b.owner and matches(a.scores, b.scores, @tolerance)
}

// Compares the extremes of each score, since a job can have too many results to try every pair.
pub fn Rules.has_conflict(self, results: [Ballot]) -> Bool {
  claim result == any a in results {
    a.scores.size != @score_count
      or any b in results { not are_close(a.scores, b.scores, @tolerance) }
  }

  if results.any(ballot => not @is_well_formed(ballot.scores)) { return true }
  for at in 0..@score_count {
    lowest = results.min_by(ballot => ballot.scores[at]) else return false
    if results.any(ballot => i128(ballot.scores[at]) - lowest.scores[at] > @tolerance) {
      return true
    }
  }

  false
}

pub fn Rules.total_votes(self, group: [Ballot]) -> Int {
  claim (result >= @votes_needed()) == are_enough(group, self)

  group.sum(ballot => @votes(ballot.owner, ballot.standing))
}

// Every pair matches directly, and comes from different owners.
pub spec fn agree_independently(group: [Ballot], tolerance: Int) -> Bool {
  every i in 0..group.size {
    every j in 0..group.size {
      i == j
        or (group[i].owner != group[j].owner
          and are_close(group[i].scores, group[j].scores, tolerance))
    }
  }
}

// How many of the results count as two: those of the trusted owner's hosts that have good records.
pub spec fn doubled(group: [Ballot], rules: Rules) -> Int {
  group.count(ballot => rules.trusted == ballot.owner and ballot.standing == :good)
}

// It takes two hosts with poor records to stand in for one with a good record.
pub spec fn are_enough(group: [Ballot], rules: Rules) -> Bool {
  2 * (group.count(ballot => ballot.standing == :good) + doubled(group, rules))
      + group.count(ballot => ballot.standing == :poor)
    >= 2 * rules.quorum
}

pub spec fn form_quorum(group: [Ballot], rules: Rules) -> Bool {
  agree_independently(group, rules.tolerance)
    and are_enough(group, rules)
    and every ballot in group { ballot.scores.size == rules.score_count }
}

pub fn Rules.is_quorum(self, group: [Ballot]) -> Bool {
  claim result == form_quorum(group, self)

  // However good their records are, too few hosts never settle a job.
  claim if result { group.size + doubled(group, self) >= @quorum }

  // A host with a poor record always needs more company than a good one would.
  claim if result and group.any(ballot => ballot.standing == :poor) {
    group.size + doubled(group, self) > @quorum
  }

  for i, ballot in group {
    if group[..i].any(earlier => earlier.owner == ballot.owner) { return false }
  }

  not @has_conflict(group) and @total_votes(group) >= @votes_needed()
}

// However many machines they run, fewer owners than a quorum can't settle a job among themselves.
// The trusted owner counts as two of them.
pub proof fn quorum_has_an_outsider(group: [Ballot], rules: Rules, plotters: [OwnerId]) {
  require form_quorum(group, rules)
  require plotters.size + Int(rules.trusted is some(owner) and plotters.has(owner)) < rules.quorum
  claim any ballot in group { not plotters.has(ballot.owner) }

  if every ballot in group { plotters.has(ballot.owner) } {
    pigeonhole(group, ballot => ballot.owner, plotters)
  }
}

// However many machines they run, the trusted owner never settles a job alone.
pub proof fn the_trusted_need_company(group: [Ballot], rules: Rules, trusted: OwnerId) {
  require form_quorum(group, rules), rules.trusted == trusted
  claim any ballot in group { ballot.owner != trusted }
}

// Trust makes it no easier and no harder for a group that has none of the trusted owner's hosts.
pub proof fn others_take_as_much(group: [Ballot], rules: Rules) {
  require every ballot in group { rules.trusted != ballot.owner }
  claim form_quorum(group, rules) == form_quorum(group, Rules { ..rules, trusted: none })
}

// At most one result in a quorum counts as two, so trust saves one host and no more.
pub proof fn only_one_is_doubled(group: [Ballot], rules: Rules) {
  require agree_independently(group, rules.tolerance)
  claim doubled(group, rules) <= 1
}
