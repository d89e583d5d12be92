import random
import ./samples { pair_rules }

const project = Project { rules: pair_rules, owners: [0, 1, 2, 3], job_count: 1 }

fn Server.work(edit self, edit disk: Disk, host: HostId, score: Int) {
  @receive(edit disk, 1h, host, :want_work)
  @receive(edit disk, 1h, host, :upload(0, [score]))
}

fn Server.credits(self) -> List<Int> { @validator.ledger.records.map(record => record.credit()) }

test "replies come out of a sync, in order" {
  var disk = Disk.new()
  var server = Server.start(project, edit disk)
  server.work(edit disk, 1, 100)
  expect server.needs_sync() and disk.synced == 0
  replies = server.sync(edit disk)
  expect replies.map(held => (held.host, held.reply)) == [(1, :work(0)), (1, :received(0))]
  expect 0 < replies[0].journal_size < replies[1].journal_size
  expect replies[1].journal_size == disk.synced
  expect not server.needs_sync()
}

test "a synced answer survives a crash" (seed: u64) {
  var rng = random.new(seed), disk = Disk.new()
  var server = Server.start(project, edit disk)
  server.work(edit disk, 0, 100)
  server.work(edit disk, 1, 101)
  _ = server.sync(edit disk)
  disk.crash(edit rng)
  expect Server.start(project, edit disk).validator.ledger == server.validator.ledger
}

test "wherever a crash tears the journal, trying again earns the same credit" {
  var whole = Disk.new()
  var first = Server.start(project, edit whole)
  first.work(edit whole, 0, 100)
  first.work(edit whole, 1, 101)

  var disk = Disk.new()
  disk.append(whole.contents[..each(0..whole.contents.size + 1)])
  var second = Server.start(project, edit disk)
  second.work(edit disk, 0, 100)
  second.work(edit disk, 1, 101)
  _ = second.sync(edit disk)
  expect second.credits() == [10, 10, 0, 0]
  expect Server.start(project, edit disk).validator.ledger == first.validator.ledger
}
