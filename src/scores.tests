test "every score has to be within the tolerance, which is inclusive" {
  expect matches([10, 20], [15, 15], 5)
  expect not matches([10, 20], [16, 20], 5)
  expect not matches([10, 20], [10, 14], 5)
  expect matches([7], [7], 0) and not matches([7], [8], 0)
}

test "results of different lengths don't match" {
  expect not matches([1, 2], [1], 5) and not matches([], [1], 5)
}

test "the most distant scores don't overflow" {
  expect not matches([Int.min_value()], [Int.max_value()], Int.max_value())
  expect matches([0], [Int.max_value()], Int.max_value())
}
