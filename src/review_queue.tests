import ./samples { first_assignment, five_hosts }

// A queue that has finished the sweep that it starts with.
fn empty_queue() -> ReviewQueue {
  var reviews = ReviewQueue.new(Ledger.new(five_hosts(10)))
  expect reviews.next() is none
  reviews
}

fn ReviewQueue.drain(edit self) -> List<Int> {
  var turns = List<Int>()
  while @next() is some(id) { turns.push(id) }
  turns
}

test "queued jobs keep their order, and one that's queued twice is searched once" {
  var reviews = empty_queue()
  reviews.enqueue([5, 2, 5, 3])
  expect reviews.drain() == [5, 2, 3]
}

test "a job that changes behind a sweep waits for it, and then takes its earliest place" {
  var reviews = empty_queue()
  reviews.enqueue([4])
  reviews.sweep([8, 2])
  expect reviews.next() == 2 and reviews.next() == 4
  reviews.enqueue([1, 4, 6])
  expect reviews.drain() == [6, 8, 4, 1]
}

test "a restart sweeps just the open jobs that have results" {
  var ledger = Ledger.new(five_hosts(4))
  for (id, host) in [(3, 0), (1, 0), (1, 2), (0, 2)] {
    ledger.assign(id, host, first_assignment)
    ledger.upload(id, host, [7])
  }

  ledger.accept(1, [0, 2])
  var reviews = ReviewQueue.new(ledger)
  expect reviews.drain() == [0, 3]
}
