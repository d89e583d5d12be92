// A volunteer's machine. It asks for work, works, and uploads until the validator acknowledges the
// result. It saves nothing: after a crash it asks again, and is given the same assignment.
import random { Rng }
import ./folding { Folding }
import ./ledger { JobId }
import ./protocol { Reply, Request }
import ./quorum { OwnerId }
import ./scores { Scores }

const retry_delay = 2s
const idle_delay = 10s
const reboot_time = 20s

// - A slow host misses every deadline.
// - A faulty one spoils a third of its results.
// - A cheat forges results, the same ones as its owner's other cheats, and repeats its uploads.
// - A colluder is a cheat whose forgeries are shared with the colluders of other owners.
// - A quitter takes one assignment, and is never heard from again.
pub table Behavior | least_seconds: Int | most_seconds: Int {
  honest           | 8                  | 16
  slow             | 70                 | 120
  faulty           | 8                  | 16
  cheat            | 6                  | 10
  colluder         | 6                  | 10
  quitter          | 0                  | 0
}

type State = asking | working(JobId) | uploading(JobId, Scores) | rebooting | gone

pub type Host {
  owner: OwnerId,
  behavior: Behavior,
  rng: Rng,
  state: State = :asking,
  pub readonly alarm: Duration? = 0s,  // when the host next wants to be woken
}

pub fn Host.new(owner: OwnerId, behavior: Behavior, take rng: Rng) -> Host {
  Host { owner, behavior, rng }
}

pub fn Host.is_working(self) -> Bool { @state is :working(_) }

pub fn Host.has_gone(self) -> Bool { @state is :gone }

// Returns the requests to send, if the alarm is due.
pub fn Host.wake(edit self, now: Duration, folding: Folding) -> List<Request> {
  if not (@alarm is some(due) and due <= now) { return [] }
  @alarm = now + retry_delay
  match @state {
    :asking | :rebooting => {
      @state = :asking
      [:want_work]
    }
    :working(job) => {
      scores = @result_for(job, folding)
      @state = :uploading(job, scores)
      @first_uploads(job, scores)
    }
    :uploading(job, scores) => [:upload(job, scores)]
    :gone => panic("a host that has gone has no alarm")
  }
}

// A reply that doesn't answer what the host is waiting for is an old one, and is ignored. An old
// assignment can pass for a new one, and the host then repeats that job for no credit.
pub fn Host.receive(edit self, now: Duration, reply: Reply) {
  match reply {
    :work(job) => if @state is :asking { @start_work(now, job) }
    :no_work => if @state is :asking { @alarm = now + idle_delay }
    :received(job) | :not_yours(job) => {
      if @state is :uploading(current, _) and current == job {
        @state = :asking
        @alarm = now
      }
    }
  }
}

// Forgets the work in hand, and any result that hasn't been acknowledged.
pub fn Host.crash(edit self, now: Duration) {
  if @has_gone() { return }
  @state = :rebooting
  @alarm = now + reboot_time
}

fn Host.start_work(edit self, now: Duration, job: JobId) {
  if @behavior == :quitter {
    @state = :gone
    @alarm = none
    return
  }

  @state = :working(job)
  work_ms = @rng.between(@behavior.least_seconds * 1000, @behavior.most_seconds * 1000)
  @alarm = now + Duration.from_ms(work_ms)
}

fn Host.result_for(edit self, job: JobId, folding: Folding) -> Scores {
  match @behavior {
    :honest | :slow | :quitter => folding.computed_scores(job, edit @rng)
    :colluder => folding.forged_scores(job, 0)
    :cheat => folding.forged_scores(job, @owner + 1)
    :faulty => {
      var scores = folding.computed_scores(job, edit @rng)
      if @rng.below(3) == 0 { spoil(edit scores, edit @rng) }
      scores
    }
  }
}

// Cuts the result short, or flips a bit in one of its scores.
fn spoil(edit scores: Scores, edit rng: Rng) {
  at = rng.below(scores.size)
  if rng.below(4) == 0 { scores.truncate(at) } else { scores[at] ^= 1 << rng.between(8, 15) }
}

// A dishonest host tries to be paid twice, and to slip in a result for the next job too.
fn Host.first_uploads(self, job: JobId, scores: Scores) -> List<Request> {
  upload = Request.upload(job, scores)
  if @behavior is :cheat | :colluder {
    [upload, upload, :upload(job + 1, scores)]
  } else {
    [upload]
  }
}
