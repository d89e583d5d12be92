// The validator as a node of the network. It writes each decision to its journal, and holds back
// its replies until the disk has synced, so that no host hears anything that a crash could undo.
import ./disk { Disk }
import ./journal
import ./ledger { Ledger, Project }
import ./protocol { Reply, Request }
import ./quorum { HostId }
import ./validator { Entry, Validator, is_handled, is_recorded, replayed }

// A reply that waits for a sync. `journal_size` is as it was just after the request was handled.
pub data HeldReply { host: HostId, reply: Reply, journal_size: Size }

pub type Server { pub readonly validator: Validator, held: List<HeldReply> = [] }
  // Every decision has been written, and the ledger has whatever the held replies say.
  claim @validator.new_entries.is_empty()
  claim every held in @held { is_recorded(@validator.ledger, held.host, held.reply) }

// What a server knew at some time, and the entries that had led to it.
pub spec data Snapshot { ledger: Ledger, entries: List<Entry> }

pub spec fn Server.snapshot(self) -> Snapshot {
  Snapshot { ledger: @validator.ledger, entries: @validator.old_entries }
}

// Whether the part of the disk that no crash can touch replays to the snapshot's ledger.
pub spec fn Snapshot.is_safe_on(self, disk: Disk) -> Bool {
  journal.holds(disk.contents[..disk.synced], @entries)
    and identical(replayed(@ledger.project, @entries), some(@ledger))
}

// Whether the disk has all of this server's entries, synced or not, and nothing else.
pub spec fn Server.has_written(self, disk: Disk) -> Bool {
  journal.holds(disk.contents, @validator.old_entries)
}

// Starts on an empty disk, or on one that a crash left.
pub fn Server.start(project: Project, edit disk: Disk) -> Server {
  claim result.validator.ledger.project == project
  claim result.has_written(disk) and result.snapshot().is_safe_on(disk)

  // All that was safe comes back, whatever a crash left after it.
  claim every before: Snapshot {
    if before.is_safe_on(old disk) and before.ledger.project == project {
      result.validator.ledger.keeps(before.ledger)
    }
  }

  saved = journal.decode(disk.contents)
  disk.cut(saved.size)  // A torn entry would hide all those that are written after it.
  var recovered = Validator.recover(project, saved.entries) catch refusal {
    panic("the ledger took this journal before, and now refuses it: {refusal}")
  }

  prove every before: Snapshot {
    if before.is_safe_on(old disk) and before.ledger.project == project {
      recovered.ledger.keeps(before.ledger)
    }
  } by {
    journal.reads_back((old disk).contents, (old disk).synced, before.entries, saved)
    entries = recovered.old_entries + recovered.new_entries
    validator.replay_keeps(project, entries, before.entries.size)
  }

  write_entries(edit recovered, edit disk)
  disk.sync()
  Server { validator: recovered }
}

// Even a reply that made no entry is held, since it may rest on an earlier one that isn't synced.
pub fn Server.receive(edit self, edit disk: Disk, now: Duration, host: HostId, request: Request) {
  proved require @has_written(disk)
  claim @has_written(disk) and @validator.ledger.keeps(old @validator.ledger)
  claim disk.contents[..disk.synced] == (old disk).contents[..(old disk).synced]

  // The request reaches the validator as it was sent, and its sender gets one reply.
  claim @held.size == (old @held).size + 1 and (old @held).is_prefix_of(@held)
  claim @held.last() is some(held)
    and held.host == host
    and is_handled(old @validator.ledger, @validator.ledger, host, request, held.reply)

  reply = @validator.handle(now, host, request)
  write_entries(edit @validator, edit disk)

  // Without this step, the proof takes a long search.
  prove every earlier in @held { is_recorded(@validator.ledger, earlier.host, earlier.reply) }
  @held.push(HeldReply { host, reply, journal_size: disk.contents.size })
}

pub fn Server.needs_sync(self) -> Bool { not @held.is_empty() }

// Returns the replies that can now be sent.
pub fn Server.sync(edit self, edit disk: Disk) -> List<HeldReply> {
  proved require @has_written(disk)
  claim disk.synced == disk.contents.size
  claim @has_written(disk) and identical(@validator, old @validator)

  // The whole ledger is now safe, and it has whatever the replies say.
  claim @snapshot().is_safe_on(disk)
  claim result == old @held
  claim every held in result { is_recorded(@validator.ledger, held.host, held.reply) }

  disk.sync()
  replace(edit @held, [])
}

fn write_entries(edit writer: Validator, edit disk: Disk) {
  proved require journal.holds(disk.contents, writer.old_entries)
  claim journal.holds(disk.contents, writer.old_entries) and writer.new_entries.is_empty()
  claim identical(writer.ledger, old writer.ledger)
  claim disk.contents[..disk.synced] == (old disk).contents[..(old disk).synced]

  spec earlier = writer.old_entries
  entries = writer.take_entries()
  for at, entry in entries {
    // The disk has the earlier entries, and those that this loop has written.
    invariant journal.holds(disk.contents, earlier + entries[..at])

    frame = journal.encode(entry)
    proof journal.join(disk.contents, earlier + entries[..at], frame, [entry])
    disk.append(frame)
  }
}
