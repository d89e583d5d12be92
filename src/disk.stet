// A simulated file. What's written to it is only safe from a crash once it has been synced.
import random { Rng }

pub type Disk { pub readonly contents: List<u8>, pub readonly synced: Size }
  where synced <= contents.size

pub fn Disk.new() -> Disk { Disk { contents: [], synced: 0 } }

pub fn Disk.append(edit self, written: [u8]) { @contents.extend(written) }

pub fn Disk.sync(edit self) { @synced = @contents.size }

// Keeps only the first `size` bytes, and syncs them.
pub fn Disk.cut(edit self, size: Size) {
  require size <= @contents.size

  @synced = size
  @contents.truncate(size)
}

// Any amount of what wasn't synced is lost, and the rest of it may be garbled.
pub fn Disk.crash(edit self, edit rng: Rng) {
  claim @synced == old @synced and @contents[..@synced] == (old @contents)[..@synced]

  @contents.truncate(rng.between(@synced, @contents.size))
  if @contents.size > @synced and rng.below(4) == 0 {
    at = rng.between(@synced, @contents.size - 1)
    @contents[at] = ~@contents[at]
  }
}

// If crashes did no harm, the tests of surviving them would show nothing.
test "a crash can cut or garble any byte that wasn't synced" {
  var rng = random.new(1), left = Set<List<u8>>()
  for _ in 0..500 {
    var disk = Disk.new()
    disk.append([1])
    disk.sync()
    disk.append([2, 3])
    disk.crash(edit rng)
    left.add(disk.contents)
  }

  expect left.keys().sorted() == [[1], [1, 2], [1, 2, 3], [1, 2, 252], [1, 253], [1, 253, 3]]
}
