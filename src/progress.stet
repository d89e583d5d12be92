// How far a run has got, going by its journal. This reads the disk, so that it counts what's really
// safe and not what the validator believes.
import ./disk { Disk }
import ./journal
import ./validator { Entry }

// Each count is of what has been saved.
pub type Progress {
  pub readonly bytes: Size = 0,
  pub readonly assignments: Int = 0,
  pub readonly uploads: Int = 0,
  pub readonly answers: Int = 0,
  pub readonly last_saved: Duration = 0s,
}

pub fn Progress.new() -> Progress { Progress {} }

// Whether `last_saved` is now if any more has been saved, and otherwise as it was.
pub spec fn Progress.has_timed_saves_since(self, before: Progress, now: Duration) -> Bool {
  @bytes >= before.bytes
    and @last_saved == if @bytes > before.bytes { now } else { before.last_saved }
}

// Counts and returns the entries from where the last call stopped, up to the byte at `end`.
pub fn Progress.read_up_to(edit self, disk: Disk, end: Size, now: Duration) -> List<Entry> {
  require end <= disk.synced
  claim @has_timed_saves_since(old self, now)

  saved = journal.decode(disk.contents[@bytes..end])
  @bytes += saved.size
  if saved.size > 0 { @last_saved = now }
  for entry in saved.entries {
    match entry {
      :assigned(_, _, _) => @assignments += 1
      :uploaded(_, _, _) => @uploads += 1
      :accepted(_, _) => @answers += 1
    }
  }

  take saved.entries
}

test "each entry is counted once, and only a new one moves the time" {
  var disk = Disk.new(), progress = Progress.new()
  entries: List<Entry> = [:uploaded(0, 1, [5]), :accepted(0, [1, 2])]
  for entry in entries { disk.append(journal.encode(entry)) }
  disk.sync()
  expect progress.read_up_to(disk, disk.synced, 1s) == entries
  expect progress.read_up_to(disk, disk.synced, 2s).is_empty()
  expect progress == Progress { bytes: disk.synced, uploads: 1, answers: 1, last_saved: 1s }
}
