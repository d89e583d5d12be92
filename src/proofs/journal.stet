// Why a journal reads back as it was written.
part of journal

proof fn frame_ignores_rest(saved: [u8], size: Int) {
  require 0 <= size <= saved.size
  claim frame_size(saved[..size]) == if frame_size(saved) <= size { frame_size(saved) } else { 0 }
}

// Entries that are appended don't disturb those before them.
pub proof fn join(a: [u8], first: [Entry], b: [u8], second: [Entry]) {
  require holds(a, first), holds(b, second)
  claim holds(a + b, first + second)

  if first.size > 0 {
    end = frame_size(a)
    join(a[end..], first[1..], b, second)
  }
}

// Whatever bytes follow some whole entries, those entries are read back as they were written.
pub proof fn reads_back(saved: [u8], size: Int, written: [Entry], found: Contents) {
  require 0 <= size <= saved.size, holds(saved[..size], written), is_all_of(found, saved)
  claim size <= found.size and written.is_prefix_of(found.entries)
  claim if size == saved.size { found.entries == written }

  read_in_step(saved, size, written, found.size, found.entries)
}

proof fn read_in_step(saved: [u8], size: Int, written: [Entry], read_size: Int, found: [Entry]) {
  require 0 <= size <= saved.size, holds(saved[..size], written)
  require 0 <= read_size <= saved.size, holds(saved[..read_size], found)
  require frame_size(saved[read_size..]) == 0, is_readable(saved)
  claim size <= read_size and written.is_prefix_of(found)
  claim if size == read_size { found.size == written.size }
  decreases written.size

  frame_ignores_rest(saved, size)
  frame_ignores_rest(saved, read_size)
  if written.size > 0 {
    end = frame_size(saved)
    prove found.size > 0
    prove saved[..size][header_size..end] == saved[header_size..end]
    prove saved[..read_size][header_size..end] == saved[header_size..end]
    prove found[0] == written[0]
    prove saved[..size][end..] == saved[end..][..size - end]
    prove saved[..read_size][end..] == saved[end..][..read_size - end]
    prove saved[end..][read_size - end..] == saved[read_size..]
    read_in_step(saved[end..], size - end, written[1..], read_size - end, found[1..])
  }
}
