// The work that a run gave up on. A quitter was never going to do any, so only the results that
// other hosts still owe are counted. A banned owner's hosts owe only the assignments they hold.
import ./ledger { Job, Ledger }
import ./scenario { Machine }

pub data WorkLeft {
  jobs: List<Bool>,  // for each job, whether the run gave up on it
  assignments: Int,
}

// `ledger` is the one that the run ended with, and `machines` has each of its hosts.
pub fn WorkLeft.new(machines: [Machine], ledger: Ledger) -> WorkLeft {
  // A job is left if it has no answer and some host that isn't banned owes it a result, asked for
  // or not.
  claim result.jobs.size == ledger.jobs.size
  claim every id, job in ledger.jobs {
    result.jobs[id]
      == (job.accepted is none and any host in 0..machines.size {
        owes(machines, host, job) and not ledger.bans.has(machines[host].owner)
      })
  }

  // An assignment is left if its host owes the result, whether or not the job has an answer.
  claim result.assignments == ledger.jobs.sum(job => {
    job.assignments.count((host, _) => owes(machines, host, job))
  })

  // Listing these first saves going past every quitter and banned host for each job.
  var stayers = Set<Size>()
  for host, machine in machines {
    invariant every other in stayers { other < host }
    invariant every other in 0..host {
      stayers.has(other) == (machines[other].behavior != :quitter)
    }

    if machine.behavior != :quitter { stayers.add(host) }
  }

  var askable = copy stayers
  askable.retain(host => not ledger.bans.has(machines[host].owner))

  WorkLeft {
    jobs: ledger.jobs.map(
      job => job.accepted is none and askable.any(host => not job.uploads.has(host))
    ),
    assignments: ledger.jobs.sum(job => {
      job.assignments.count((host, _) => stayers.has(host) and not job.uploads.has(host))
    }),
  }
}

spec fn owes(machines: [Machine], host: Int, job: Job) -> Bool {
  machines.get(host) is some(machine) and machine.behavior != :quitter and not job.uploads.has(host)
}
