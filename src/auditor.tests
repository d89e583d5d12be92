// An auditor follows a run's events and checks the rules in NOTES.md, with none of the validator's
// code.
import ./ledger { Assignment, Ledger, Reason }
import ./protocol { Reply, Request }
import ./quorum { Rules }
import ./record { Record }
import ./scenario { Scenario }
import ./simulation { Event }
import ./validator { Entry }

// A pair of numbers is a job and a host. The maps are in the order that things happened.
pub type Auditor {
  pub readonly scenario: Scenario,
  pub readonly assigned: Map<(Int, Int), Assignment> = Map(),
  pub readonly results: Map<(Int, Int), List<Int>> = Map(),
  pub readonly answers: Map<Int, List<Int>> = Map(),
  pub readonly in_quorum: Set<(Int, Int)> = Set(),
  pub readonly late: Set<(Int, Int)> = Set(),
  pub readonly failed: Set<(Int, Int)> = Set(),
  restarted_at: Duration? = none,
  due_next: Deque<(Duration, Event)> = Deque(),  // what has to follow an upload at once
}

pub fn Auditor.new(scenario: Scenario) -> Auditor { Auditor { scenario } }

pub fn within(a: [Int], b: [Int], tolerance: Int) -> Bool {
  a.size == b.size and every i in 0..a.size { (a[i] - b[i]).abs() <= tolerance }
}

pub fn Auditor.is_check(self, job: Int) -> Bool {
  @scenario.check_spacing > 0 and job % @scenario.check_spacing == 0
}

pub fn Auditor.is_untrue(self, job: Int, scores: [Int]) -> Bool {
  truth = @scenario.folding().true_scores(job)
  not within(scores, truth, @scenario.rules.tolerance + @scenario.noise)
}

pub fn Auditor.is_suspect(self, job: Int) -> Bool {
  not @is_check(job) and @in_quorum.any(key => key.0 == job and @is_banned(key.1))
}

pub fn Auditor.record(self, host: Int, with_suspect: Bool = true) -> Record {
  var counted = Record {}
  for job, answer in @answers {
    scores = @results.get((job, host)) else continue
    if not with_suspect and @is_suspect(job) { continue }
    if within(scores, answer, @scenario.rules.tolerance) {
      counted.valid += 1
    } else {
      counted.invalid += 1
    }
  }

  counted
}

pub fn Auditor.is_poor(self, host: Int) -> Bool {
  Record { valid, invalid } = @record(host, with_suspect: false)
  5 * invalid > valid + invalid
}

fn Auditor.owner(self, host: Int) -> Int { @scenario.machines[host].owner }

// How many results have failed from this host and its owner's others.
fn Auditor.strikes(self, host: Int) -> Int { @failed.count(key => @owner(key.1) == @owner(host)) }

pub fn Auditor.is_banned(self, host: Int) -> Bool { @strikes(host) >= @scenario.strike_limit }

// The hosts that have been given the job, earliest first.
pub fn Auditor.asked(self, job: Int) -> List<Int> {
  @assigned.filter_map((key, _) => if key.0 == job { key.1 } else { none })
}

// The hosts that have uploaded a result for the job, earliest first.
fn Auditor.uploaders(self, job: Int) -> List<Int> {
  @results.filter_map((key, _) => if key.0 == job { key.1 } else { none })
}

// The uploaders whose results may join a quorum.
fn Auditor.voters(self, job: Int) -> List<Int> {
  @uploaders(job).filter(host => not @failed.has((job, host)) and not @is_banned(host))
}

// The hosts that were given the job less than a minute ago.
fn Auditor.asked_lately(self, job: Int, now: Duration) -> List<Int> {
  @asked(job).filter(host => now < @assigned[(job, host)].deadline)
}

// No job waits for a banned owner, so their hosts don't count.
fn Auditor.at_work(self, job: Int, now: Duration) -> List<Int> {
  @asked_lately(job, now).filter(host => not @results.has((job, host)) and not @is_banned(host))
}

// A job waits only for each owner's first copy, and only until it has a result from that owner.
fn Auditor.awaited(self, job: Int, now: Duration) -> List<Int> {
  @at_work(job, now).filter(host => {
    copies = @asked(job).filter(other => @owner(other) == @owner(host))
    copies[0] == host and not copies.any(other => @results.has((job, other)))
  })
}

// The job that the host has been given and hasn't uploaded.
fn Auditor.unfinished(self, host: Int) -> Int? {
  (try @assigned.keys().first_where(key => key.1 == host and not @results.has(key))).0
}

fn Auditor.agree(self, job: Int, hosts: [Int]) -> Bool {
  voters = @voters(job)
  for i, a in hosts {
    scores = @results.get((job, a)) else return false
    if scores.size != @scenario.rules.score_count or not voters.has(a) { return false }
    for b in hosts[..i] {
      if @owner(a) == @owner(b) { return false }
      if not within(scores, @results[(job, b)], @scenario.rules.tolerance) { return false }
    }
  }

  true
}

pub fn Auditor.is_trusted(self, host: Int) -> Bool {
  @scenario.rules.trusted == @scenario.machines[host].owner
}

// How many results these hosts' count as, leaving records aside.
fn Auditor.worth(self, hosts: [Int]) -> Int { hosts.size + hosts.count(host => @is_trusted(host)) }

fn Auditor.are_enough(self, hosts: [Int]) -> Bool {
  good = hosts.filter(host => not @is_poor(host))
  2 * @worth(good) + (hosts.size - good.size) >= 2 * Int(@scenario.rules.quorum)
}

fn any_group(hosts: [Int], will_do: fn([Int]) -> Bool) -> Bool {
  for subset in 0..1 << hosts.size {
    var group = List<Int>()
    for at, host in hosts {
      if (subset >> at) & 1 == 1 { group.push(host) }
    }

    if will_do(group) { return true }
  }

  false
}

// Whether some of the job's results would be a quorum if the `hoped_for` hosts agreed with them.
fn Auditor.could_settle(self, job: Int, hoped_for: [Int]) -> Bool {
  any_group(@uploaders(job), group => @agree(job, group) and @are_enough(group + hoped_for))
}

// The first reason that's true of the job. One that needs more results always has one.
pub fn Auditor.reason(self, job: Int, now: Duration) -> Reason? {
  Rules { quorum, tolerance, score_count, .. } = @scenario.rules
  voters = @voters(job)
  counted_on = voters + @awaited(job, now)
  unanswered = @asked(job).filter(host => not @results.has((job, host)) and not @is_banned(host))
  overdue = @worth(unanswered) - @worth(@at_work(job, now))
  if @worth(counted_on) + overdue < quorum { return :too_few }
  if @worth(counted_on) < quorum { return :overdue }

  results = voters.map(host => @results[(job, host)])
  if results.any(a => a.size != score_count or results.any(b => not within(a, b, tolerance))) {
    return :conflict
  }

  if voters.any(a => voters.any(b => a != b and @owner(a) == @owner(b))) { return :shared_owner }

  if counted_on.any(host => @is_poor(host)) { :poor_record } else { none }
}

fn Auditor.may_ask(self, job: Int, host: Int, now: Duration) -> Bool {
  not @answers.has(job)
    and not @is_banned(host)
    and not @assigned.has((job, host))
    and @asked_lately(job, now).count(other => @owner(other) == @owner(host)) < 2
}

// Whether the job needs another result, and this host may be asked for it.
fn Auditor.should_ask(self, job: Int, host: Int, now: Duration) -> Bool {
  @may_ask(job, host, now) and not @could_settle(job, @awaited(job, now))
}

// A host may only be left idle if each job that it could help has a real quorum on its way. However
// many machines an owner has, a job waits for that owner for one minute in all.
pub fn Auditor.check_not_needed(self, now: Duration, host: Int) {
  for job in 0..@scenario.job_count {
    if not @may_ask(job, host, now) { continue }
    had_their_minute = @asked(job).filter(other => now >= @assigned[(job, other)].deadline)
    on_the_way = @at_work(job, now).filter(other => {
      had_their_minute.all(earlier => @owner(earlier) != @owner(other))
    })

    expect any_group(@uploaders(job) + on_the_way, group => {
      Set.of(group.map(member => @owner(member))).size == group.size
        and @agree(job, group.filter(member => not on_the_way.has(member)))
        and @are_enough(group)
    })
  }
}

// The quorum's earliest result from a host with a good record, or else its earliest of all.
fn Auditor.due_answer(self, job: Int, quorum: [Int]) -> List<Int> {
  members = @uploaders(job).filter(host => quorum.has(host))
  @results[(job, members.first_where(host => not @is_poor(host)) else members[0])]
}

// The validator has to give a host the first job that needs it, so it can't stop asking too soon.
pub fn Auditor.due_reply(self, now: Duration, host: Int, request: Request) -> Reply {
  if request is :upload(job, _) {
    return if @assigned.has((job, host)) { :received(job) } else { :not_yours(job) }
  }

  if @unfinished(host) is some(job) { return :work(job) }
  for job in 0..@scenario.job_count {
    if @should_ask(job, host, now) { return :work(job) }
  }

  :no_work
}

pub fn Auditor.check_entry(edit self, entry: Entry) {
  match entry {
    :assigned(job, host, assignment) => {
      asked_at = assignment.deadline - 1m
      expect @unfinished(host) is none
      expect @should_ask(job, host, asked_at)
      expect assignment.reason == @reason(job, asked_at)
      @assigned[(job, host)] = assignment
    }
    :uploaded(job, host, scores) => {
      expect @assigned.has((job, host)) and not @results.has((job, host))
      @results[(job, host)] = scores
      if @answers.has(job) { @late.add((job, host)) }
      if @is_check(job) and @is_untrue(job, scores) { @failed.add((job, host)) }
    }
    :accepted(job, hosts) => {
      quorum = hosts.map(host => Int(host))
      expect not @answers.has(job) and @agree(job, quorum) and @are_enough(quorum)
      expect quorum.any(host => not @is_trusted(host))
      @answers[job] = @due_answer(job, quorum)
      expect not (@is_check(job) and @is_untrue(job, @answers[job]))
      for host in quorum { @in_quorum.add((job, host)) }
    }
  }
}

pub fn Auditor.observe(edit self, now: Duration, event: Event) {
  if @due_next.pop_front() is some(due) {
    expect (now, event) == due
    return
  }

  expect event is not :failed_check(_, _) | :banned(_)

  // The deadline is a minute after a decision, which is saved by the next sync or restart.
  if event is :saved(:assigned(_, _, assignment)) {
    longest_wait = if @restarted_at == now { 5.2s } else { 200ms }
    expect 0s <= now - (assignment.deadline - 1m) <= longest_wait
  }

  match event {
    :saved(entry) => @check_entry(entry)
    :validator_restarted => @restarted_at = now

    // Each reply is true of just the entries that have been reported as safely on disk.
    :replied(host, :work(job)) => { expect @unfinished(host) == job }
    :replied(host, :no_work) => { expect @unfinished(host) is none }
    :replied(host, :not_yours(job)) => { expect not @assigned.has((job, host)) }
    :replied(host, :received(job)) => { expect @results.has((job, host)) }
    :repeated_upload(job, host) => { expect @results.has((job, host)) }
    else => {}
  }

  if event is :saved(:uploaded(job, host, _)) and @failed.has((job, host)) {
    @due_next.push_back((now, :failed_check(job, host)))
    if @strikes(host) == @scenario.strike_limit {
      @due_next.push_back((now, :banned(@owner(host))))
    }
  }
}

// The ledger has just what was saved, and the answers and records that follow from it. No quorum
// is left waiting.
pub fn Auditor.check_ledger(self, ledger: Ledger) {
  expect @due_next.is_empty()
  for host in 0..@scenario.machines.size {
    expect ledger.records[host] == @record(host) and ledger.is_banned(host) == @is_banned(host)
    expect (ledger.standing(host) == :poor) == @is_poor(host)
  }

  for job in 0..@scenario.job_count {
    kept = ledger.jobs[job]
    expect kept.assignments.size == @asked(job).size and kept.uploads.size == @uploaders(job).size
    for host, assignment in kept.assignments { expect assignment == @assigned[(job, host)] }
    for host, upload in kept.uploads { expect upload.scores == @results[(job, host)] }
    expect kept.accepted?.answer == @answers.get(job)
    expect @answers.has(job) or not @could_settle(job, [])
  }
}

// The jobs and hosts that a result is still due for. A host that isn't a quitter owes one for each
// of its assignments, and for each job that has no answer unless it's banned.
pub fn Auditor.owed(self) -> List<(Int, Int)> {
  var pairs = List<(Int, Int)>()
  for host, machine in @scenario.machines {
    for job in 0..@scenario.job_count {
      if machine.behavior == :quitter or @results.has((job, host)) { continue }
      if @assigned.has((job, host)) or not (@answers.has(job) or @is_banned(host)) {
        pairs.push((job, host))
      }
    }
  }

  pairs
}

// A job is only left undecided when every host that stayed has tried, and no group will do.
pub fn Auditor.check_end(self, ledger: Ledger) {
  @check_ledger(ledger)
  expect @owed() == []
}

// Unless as many owners as a quorum have unsound machines, no answer strays from the truth. The
// trusted owner counts as two.
pub fn Auditor.check_truth(self) {
  unsound = @scenario.machines.filter(machine => machine.behavior is :faulty | :cheat | :colluder)
  owners = Set.of(unsound.map(machine => machine.owner))
  trusted = owners.count(owner => @scenario.rules.trusted == owner)
  if owners.size + trusted >= @scenario.rules.quorum { return }
  for job, answer in @answers {
    truth = @scenario.folding().true_scores(job)
    expect within(answer, truth, @scenario.rules.tolerance + @scenario.noise)
  }
}

// However many checks there are, an owner is only banned if they have an unsound machine.
pub fn Auditor.check_bans(self, ledger: Ledger) {
  for owner, _ in ledger.bans {
    expect @scenario.machines.any(machine => {
      machine.owner == owner and machine.behavior is :faulty | :cheat | :colluder
    })
  }
}
