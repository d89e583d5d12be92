// A folding result is a list of scores. This module says when two results match.

// A dishonest host can send any numbers, and any number of them.
pub type Scores = List<Int>

pub type Tolerance = Int where it >= 0

// The spec's definition of a match, in exact arithmetic.
pub spec fn are_close(a: [Int], b: [Int], tolerance: Int) -> Bool {
  a.size == b.size and every i in 0..a.size { -tolerance <= a[i] - b[i] <= tolerance }
}

// Matching isn't transitive: two results that both match a third needn't match each other.
pub fn matches(a: [Int], b: [Int], tolerance: Tolerance) -> Bool {
  claim never panics
  claim result == are_close(a, b, tolerance)

  if a.size != b.size { return false }
  for i in 0..a.size {
    // Noise makes a difference's sign random, and a branch on it would be several times as slow.
    gap = u64(i128(max(a[i], b[i])) - i128(min(a[i], b[i])))
    if gap > u64(tolerance) { return false }
  }

  true
}
