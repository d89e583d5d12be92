// The validator as a node of the network. It writes each decision to its journal, and holds back
// its replies until the disk has synced, so that no host hears anything that a crash could undo.
import ./disk { Disk }
import ./journal
import ./ledger { Project }
import ./protocol { Reply, Request }
import ./quorum { HostId }
import ./validator { Validator }

pub type Server { pub readonly validator: Validator, held: List<(HostId, Reply)> = [] }

// Starts on an empty disk, or on one that a crash left.
pub fn Server.start(project: Project, edit disk: Disk) -> Server {
  saved = journal.decode(disk.contents)
  disk.cut(saved.size)  // A torn entry would hide all those that are written after it.
  recovered = Validator.recover(project, saved.entries) catch refusal {
    panic("the ledger took this journal before, and now refuses it: {refusal}")
  }

  var server = Server { validator: recovered }
  server.write_entries(edit disk)
  disk.sync()
  server
}

// Even a reply that made no entry is held, since it may rest on an earlier one that isn't synced.
pub fn Server.receive(edit self, edit disk: Disk, now: Duration, host: HostId, request: Request) {
  reply = @validator.handle(now, host, request)
  @write_entries(edit disk)
  @held.push((host, reply))
}

pub fn Server.needs_sync(self) -> Bool { not @held.is_empty() }

// Returns the replies that can now be sent.
pub fn Server.sync(edit self, edit disk: Disk) -> List<(HostId, Reply)> {
  claim disk.synced == disk.contents.size

  disk.sync()
  replace(edit @held, [])
}

fn Server.write_entries(edit self, edit disk: Disk) {
  for entry in @validator.take_entries() { disk.append(journal.encode(entry)) }
}
