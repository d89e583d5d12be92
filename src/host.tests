const exact = Folding { seed: 1, score_count: 3, noise: 0 }

fn host_at_work(behavior: Behavior, owner: OwnerId = 0, seed: Int = 1) -> Host {
  var host = Host.new(owner, behavior, random.new(seed))
  expect host.wake(0s, exact) == [:want_work]
  host.receive(0s, :work(4))
  host
}

fn uploaded_scores(behavior: Behavior, owner: OwnerId = 0, seed: Int = 1) -> Scores {
  var host = host_at_work(behavior, owner, seed)
  :upload(4, scores) = host.wake(1h, exact)[0] else panic("it uploads job 4")
  scores
}

test "a host uploads until it's acknowledged, and then asks for more" {
  var host = host_at_work(:honest)
  upload = Request.upload(4, exact.true_scores(4))
  expect host.wake(7s, exact).is_empty()
  expect host.wake(16s, exact) == [upload]
  host.receive(17s, each(:received(3), :work(5), :no_work))
  expect host.wake(18s, exact) == [upload]
  host.receive(19s, :received(4))
  expect host.wake(19s, exact) == [:want_work]
}

test "a crash loses the work in hand" {
  var host = host_at_work(:honest)
  host.crash(1s)
  expect host.wake(20s, exact).is_empty() and host.wake(21s, exact) == [:want_work]
}

test "a host that's rebooting doesn't take work" {
  var host = host_at_work(:honest)
  host.crash(1s)
  host.receive(2s, :work(4))
  expect host.wake(20s, exact).is_empty()
}

test "nothing that's sent to a crashed host reaches it" (replies: List<Reply>) {
  var host = host_at_work(:honest)
  host.crash(1s)
  for at, reply in replies {
    now = 1s + 20s * at / replies.size
    host.receive(now, reply)
    expect host.wake(now, exact).is_empty() and host.alarm == 21s
  }

  expect host.wake(21s, exact) == [:want_work]
}

test "a quitter is never heard from again" {
  var host = host_at_work(:quitter)
  host.crash(1s)
  expect host.wake(24h, exact).is_empty()
}

test "only colluders agree on a forgery across owners" {
  expect uploaded_scores(:cheat, 0) != exact.true_scores(4)
  expect uploaded_scores(:cheat, 0, seed: 1) == uploaded_scores(:cheat, 0, seed: 2)
  expect uploaded_scores(:cheat, 0) != uploaded_scores(:cheat, 1)
  expect uploaded_scores(:colluder, 0) != exact.true_scores(4)
  expect uploaded_scores(:colluder, 0) == uploaded_scores(:colluder, 1)
}

test "a faulty host spoils about a third of its results" {
  results = List.filled_by(300, seed => uploaded_scores(:faulty, seed: seed))
  expect 75 <= results.count(scores => scores != exact.true_scores(4)) <= 125
}
