// Runs the validator and its hosts over the simulated network, and crashes them. The same scenario
// always gives the same run.
import random { Rng }
import ./agenda { Agenda }
import ./disk { Disk }
import ./host { Host }
import ./ledger { JobId, Ledger }
import ./network { Network, Traffic }
import ./progress { Progress }
import ./protocol { Reply, Request }
import ./quorum { HostId, OwnerId }
import ./scenario { Scenario }
import ./server { Server, Snapshot }
import ./validator { Entry, is_recorded }

const sync_time = 200ms
const restart_time = 5s

// A run that can't finish its jobs ends once nothing has been saved for this long. It's many times
// the longest deadline, work time or delay.
const quiet_time = 1h

pub type Event =
  | saved(Entry)  // The entry is on disk, where no crash can undo it.
  | failed_check(JobId, HostId)
  | banned(OwnerId)
  | replied(HostId, Reply)
  | repeated_upload(JobId, HostId)
  | validator_crashed
  | validator_restarted
  | host_crashed(HostId)

pub data Tally { repeated_uploads: Int = 0, validator_crashes: Int = 0, host_crashes: Int = 0 }

// The ledger is the one that's read back from the disk when the run has ended.
pub data Outcome { ledger: Ledger, traffic: Traffic, tally: Tally }

type Action =
  | wake(HostId)
  | deliver_request(HostId, Request)
  | deliver_reply(HostId, Reply)
  | sync
  | crash_validator
  | restart_validator
  | crash_host(HostId)

type World {
  scenario: Scenario,
  rng: Rng,
  network: Network,
  hosts: List<Host>,
  hosts_gone: Int = 0,
  agenda: Agenda<Action> = Agenda.new(),
  disk: Disk,
  server: Server?,            // This is none while the validator is down.
  safe: ProofOnly<Snapshot>,  // what the validator knew at its last sync or restart
  is_crash_coming: Bool = false,
  progress: Progress = Progress.new(),
  tally: Tally = Tally {},
  events: List<Event> = [],  // those of the current action
}
  claim @safe.is_safe_on(@disk) and @safe.ledger.project == @scenario.project()

  // Whenever the validator is up, it knows all that it ever made safe.
  claim if @server is some(running) {
    running.has_written(@disk) and running.validator.ledger.keeps(@safe.ledger)
  }

  // However a reply came to be on its way, what it says is safe.
  claim every action in @agenda.pending() { tells_only(action, @safe.ledger) }

  // No message, and no crash of a host or of the validator, undoes any of that.
  claim every method { @safe.ledger.keeps(old @safe.ledger) }

  // The quiet time starts again whenever more of the journal is saved, and at no other moment.
  claim every method {
    @agenda.now == old @agenda.now and @progress.has_timed_saves_since(old @progress, @agenda.now)
  }

// Whether the ledger has any assignment or result that the action tells a host of.
spec fn tells_only(action: Action, ledger: Ledger) -> Bool {
  if action is :deliver_reply(host, reply) { is_recorded(ledger, host, reply) }
}

// Calls `observe` with each event and its time.
pub fn run<E>(scenario: Scenario, observe: fn(Duration, Event) fails E) -> Outcome {
  var world = World.new(scenario)
  while world.agenda.next() is some(action) {
    if world.is_over() { break }
    world.perform(action)
    for event in world.events { observe(world.agenda.now, event) }
    world.events.clear()
  }

  world.finish()
}

fn World.new(scenario: Scenario) -> World {
  var rng = random.new(scenario.seed)
  faults = scenario.faults
  network = Network.new(faults.loss, faults.duplicates, random.new(rng.next()))
  hosts = scenario.machines.map(machine => {
    Host.new(machine.owner, machine.behavior, random.new(rng.next()))
  })

  var disk = Disk.new()
  server = Server.start(scenario.project(), edit disk)
  safe: ProofOnly<Snapshot> = proof_only(server.snapshot())
  var world = World { scenario, rng, network, hosts, disk, server, safe }
  for host in 0..scenario.machines.size { world.agenda.add(0s, :wake(host)) }
  world
}

fn World.finish(take self) -> Outcome {
  claim result.ledger.keeps((old self).safe.ledger)

  World { scenario, disk, network, tally, .. } = take self
  var saved = disk
  restarted = Server.start(scenario.project(), edit saved)
  Outcome { ledger: restarted.validator.ledger, traffic: network.traffic, tally }
}

fn World.is_over(self) -> Bool {
  // An unfinished run only ends when all that was written has been saved for over an hour.
  claim if result and not @is_all_done() {
    @progress.bytes >= @disk.contents.size and @agenda.now - @progress.last_saved > 1h
  }

  if @is_crash_coming or @server is none or @progress.bytes < @disk.contents.size { return false }
  @is_all_done() or @agenda.now - @progress.last_saved > quiet_time
}

// Every job has its answer, and no late result is still to come.
fn World.is_all_done(self) -> Bool {
  @progress.answers == @scenario.job_count
    and @progress.assignments == @progress.uploads + @hosts_gone
}

fn World.perform(edit self, action: Action) {
  proved require tells_only(action, @safe.ledger)

  now = @agenda.now
  match action {
    :wake(host) => {
      folding = @scenario.folding()
      var requests = List<Request>()
      @step_host(host, (edit woken) => requests = woken.wake(now, folding))
      for request in requests { @send(:deliver_request(host, request)) }
    }
    :deliver_request(host, request) => @deliver_request(host, request)
    :deliver_reply(host, reply) => {
      was_working = @hosts[host].is_working()
      @step_host(host, (edit receiver) => receiver.receive(now, reply))
      if @hosts[host].is_working() and not was_working { @maybe_crash_host(host) }
    }
    :sync => @sync()
    :crash_validator => {
      @server = none
      @disk.crash(edit @rng)
      @is_crash_coming = false
      @tally.validator_crashes += 1
      @events.push(:validator_crashed)
      @agenda.add(restart_time, :restart_validator)
    }
    :restart_validator => {
      @events.push(:validator_restarted)
      @start_server()
    }
    :crash_host(host) => {
      @step_host(host, (edit crashed) => crashed.crash(now))
      @tally.host_crashes += 1
      @events.push(:host_crashed(host))
    }
  }
}

fn World.send(edit self, delivery: Action) {
  // No host is told of an assignment or a result that a crash could undo.
  proved require tells_only(delivery, @safe.ledger)

  for delay in @network.send() { @agenda.add(delay, delivery) }
}

// If the step moves the host's alarm, the old wake-up stays on the agenda, and the host ignores it.
fn World.step_host(edit self, host: HostId, step: fn(edit Host)) {
  before = @hosts[host].alarm
  had_gone = @hosts[host].has_gone()
  step(edit @hosts[host])
  if @hosts[host].has_gone() and not had_gone { @hosts_gone += 1 }
  if @hosts[host].alarm is some(due) and before != due {
    @agenda.add(due - @agenda.now, :wake(host))
  }
}

fn World.deliver_request(edit self, host: HostId, request: Request) {
  edit running = @server else return
  if not running.needs_sync() { @agenda.add(sync_time, :sync) }
  size_before = @disk.contents.size
  running.receive(edit @disk, @agenda.now, host, request)
  is_new_upload = request is :upload(_, _) and @disk.contents.size > size_before
  if is_new_upload { @maybe_crash_validator() }
}

fn World.sync(edit self) {
  edit running = @server else return
  replies = running.sync(edit @disk)
  @safe = proof_only(running.snapshot())
  for held in replies {
    invariant every action in @agenda.pending() { tells_only(action, @safe.ledger) }

    // An upload that's acknowledged, and added nothing to the journal, had been stored before.
    if held.reply is :received(id) and held.journal_size == @progress.bytes {
      @tally.repeated_uploads += 1
      @events.push(:repeated_upload(id, held.host))
    }

    @note_saved_entries(held.journal_size)
    @events.push(:replied(held.host, held.reply))
    @send(:deliver_reply(held.host, held.reply))
  }
}

fn World.start_server(edit self) {
  started = Server.start(@scenario.project(), edit @disk)

  // Without this step, the proof takes a long search.
  prove every action in @agenda.pending() { tells_only(action, started.validator.ledger) }
  @safe = proof_only(started.snapshot())
  @server = started
  @note_saved_entries(@disk.synced)
}

// Makes events of the entries that have been saved, up to the byte at `end`.
fn World.note_saved_entries(edit self, end: Size) {
  entries = @progress.read_up_to(@disk, end, @agenda.now)
  for entry in entries {
    @events.push(:saved(entry))
    if entry is :uploaded(id, host, _) {
      running = @server else panic("only a running validator saves")
      @events.append(check_events(running.validator.ledger, id, host))
    }
  }
}

// What came of checking a stored result. A failure and a ban follow from the upload's entry and
// have none of their own, so no crash can part them from it.
fn check_events(ledger: Ledger, id: JobId, host: HostId) -> List<Event> {
  if not ledger.jobs[id].uploads[host].has_failed { return [] }
  var events: List<Event> = [:failed_check(id, host)]
  if ledger.led_to_ban(id, host) { events.push(:banned(ledger.project.owners[host])) }
  events
}

// Spreads the crashes over the uploads that a run needs. Each strikes where it can do most harm:
// just after an upload, and as likely before its sync as after.
fn World.maybe_crash_validator(edit self) {
  if @is_crash_coming { return }
  crashes_left = @scenario.faults.validator_crashes - @tally.validator_crashes
  smallest_quorum = Int(@scenario.rules.quorum) - Int(@scenario.rules.trusted is not none)
  uploads_needed = @scenario.job_count * min(smallest_quorum, @hosts.size)
  if @rng.below(max(uploads_needed - @progress.uploads, 1)) >= crashes_left { return }
  @is_crash_coming = true
  @agenda.add(@random_delay(sync_time * 2), :crash_validator)
}

fn World.maybe_crash_host(edit self, host: HostId) {
  if @rng.below(100) >= @scenario.faults.host_crashes { return }
  @agenda.add(@random_delay(20s), :crash_host(host))
}

fn World.random_delay(edit self, limit: Duration) -> Duration {
  Duration.from_ms(@rng.below(limit.ms()))
}
