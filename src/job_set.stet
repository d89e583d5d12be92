// A set of jobs that can say at once where a gap is, however many jobs come before that.
import sorted { SortedMap }
import ./ledger { JobId }

// Each entry is a run of consecutive jobs: the one after its last, and then its first. No two runs
// touch.
pub type JobSet { starts: SortedMap<JobId, JobId> = SortedMap.new() }

pub fn JobSet.new() -> JobSet { JobSet {} }

// The first job from `id` on that isn't in the set.
pub fn JobSet.first_missing(self, id: JobId) -> JobId {
  if @run_with(id) is some((_, end)) { end } else { id }
}

pub fn JobSet.add(edit self, id: JobId) {
  if @run_with(id) is not none { return }
  start = @starts.remove(id) else id
  _ = @starts.put(@first_missing(id + 1), start)
}

pub fn JobSet.remove(edit self, id: JobId) {
  (start, end) = @run_with(id) else return
  if start < id { _ = @starts.put(id, start) }
  _ = if id + 1 < end { @starts.put(end, id + 1) } else { @starts.remove(end) }
}

fn JobSet.run_with(self, id: JobId) -> (JobId, JobId)? {
  (end, start) = try @starts.iter().greater_than(id).pairs().first()
  if start <= id { (start, end) } else { none }
}

type FewJobs = JobId where it < 8

test "agrees with a plain list" (changes: List<(FewJobs, Bool)>) {
  var jobs = JobSet.new(), model = List.filled(9, false)
  for (changed, is_added) in changes {
    if is_added { jobs.add(changed) } else { jobs.remove(changed) }
    model[changed] = is_added
    for id in 0..model.size {
      expect model[id..].find(false) == jobs.first_missing(id) - id
    }
  }
}
