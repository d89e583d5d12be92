// A simulated network, which loses, repeats and delays messages, and so reorders them too.
import random { Rng }

pub type Percent = Int where 0 <= it <= 100

pub data Traffic { sent: Int = 0, lost: Int = 0, duplicated: Int = 0 }

pub type Network { loss: Percent, duplicates: Percent, rng: Rng, pub readonly traffic: Traffic }

pub fn Network.new(loss: Percent, duplicates: Percent, take rng: Rng) -> Network {
  Network { loss, duplicates, rng, traffic: Traffic {} }
}

// Decides the fate of one message. Returns the delay of each copy that arrives.
pub fn Network.send(edit self) -> List<Duration> {
  @traffic.sent += 1
  if @rng.below(100) < @loss {
    @traffic.lost += 1
    return []
  }

  if @rng.below(100) >= @duplicates { return [@delay()] }
  @traffic.duplicated += 1
  [@delay(), @delay()]
}

// One message in twenty straggles, long enough to arrive after its sender has moved on.
fn Network.delay(edit self) -> Duration {
  longest_ms = if @rng.below(20) == 0 { 30_000 } else { 300 }
  Duration.from_ms(@rng.between(20, longest_ms))
}

test "the rates decide how many copies arrive" (seed: u64) {
  (loss, duplicates, copies) = each((0, 0, 1), (0, 100, 2), (100, 100, 0))
  var network = Network.new(loss, duplicates, random.new(seed))
  expect network.send().size == copies
  expect network.traffic == Traffic { sent: 1, lost: loss / 100, duplicated: copies / 2 }
}

test "the traffic counts what became of every message" (seed: u64) {
  var network = Network.new(30, 30, random.new(seed))
  copies = List.filled_by(50, _ => network.send().size)
  lost = copies.count(count => count == 0)
  duplicated = copies.count(count => count == 2)
  expect network.traffic == Traffic { sent: 50, lost, duplicated }
}
