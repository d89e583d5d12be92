test "entries read back as they were written" (entries: List<Entry>) {
  saved = entries.flat_map(entry => encode(entry))
  expect decode(saved) == Contents { entries, size: saved.size }
}

test "an entry that's cut short or garbled anywhere is left out" {
  first = Entry.uploaded(0, 1, [5, -6])
  whole = Contents { entries: [first], size: encode(first).size }
  var saved = encode(first) + encode(:accepted(0, [1, 2]))
  at = each(whole.size..saved.size)
  expect decode(saved[..at]) == whole
  saved[at] = ~saved[at]
  expect decode(saved) == whole
}

expect decode([0; 64]) == Contents {}
