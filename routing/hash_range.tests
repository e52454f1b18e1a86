test "partition 1 splits into 1 and 3, and then 3 into 3 and 7" {
  one = first_range(1)
  expect one.lower_half() == HashRange { id: 1, depth: 2 }
  expect one.upper_half() == HashRange { id: 3, depth: 2 }
  expect one.upper_half().upper_half() == HashRange { id: 7, depth: 3 }
  expect parent_of(7) == 3 and parent_of(3) == 1 and parent_of(1) == 0
  expect one.children().is_empty() and HashRange { id: 1, depth: 4 }.children() == [3, 5, 9]
}

test "a directory's first partition has every hash" (hash: u64) {
  expect first_range(0).covers(hash)
}

test "a range has the hashes that end in its id" {
  range = HashRange { id: 0b01, depth: 2 }
  expect range.covers(0b0001) and range.covers(0b1101)
  expect not range.covers(0b0011) and not range.covers(0b0100)
}

test "the ranges at depth 2 follow each other in the order 0, 2, 1, 3" {
  ends = [0, 2, 1, 3].map(id => HashRange { id, depth: 2 }.end())
  expect ends == [some(u64(1) << 62), some(u64(2) << 62), some(u64(3) << 62), none]
  expect first_range(0).end() is none
}
