// Simulated time, and what's due to happen in it.

type Item<T> { due: Duration, order: Int, action: T }

pub type Agenda<T> { pub readonly now: Duration, items: Heap<Item<T>>, added: Int }

pub fn Agenda.new() -> Agenda<T> { Agenda { now: 0s, items: Heap(), added: 0 } }

// The actions that are still to come, in no particular order.
pub spec fn Agenda.pending(self) -> [T] { @items.items().map(item => item.action) }

pub fn Agenda.add(edit self, delay: Duration, take action: T) {
  require delay >= 0s

  @items.push(Item { due: @now + delay, order: @added, action }, (a, b) => a.is_before(b))
  @added += 1
}

// Moves the clock on to the next action, and returns it. Ties keep the order they were added in.
pub fn Agenda.next(edit self) -> T? {
  item = try @items.pop((a, b) => a.is_before(b))
  @now = item.due
  take item.action
}

fn Item.is_before(self, other: Item<T>) -> Bool { (@due, @order) < (other.due, other.order) }

test "actions come out by time, and then in order" {
  var agenda = Agenda<Int>.new()
  for action, delay in [2s, 1s, 2s] { agenda.add(delay, action) }
  expect agenda.next() == 1 and agenda.now == 1s
  agenda.add(1s, 3)
  expect agenda.next() == 0 and agenda.next() == 2 and agenda.next() == 3
  expect agenda.next() is none and agenda.now == 2s
}
