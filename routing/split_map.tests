fn map_of(ids: [u16]) -> SplitMap {
  var map = SplitMap.new()
  for id in ids { map.add(id) }
  map
}

test "an empty map takes no memory, and sends everything to partition 0" (hash: u64) {
  expect SplitMap.new().route(hash) == 0 and SplitMap.new().size_in_bytes() == 0
}

test "a hash goes to the last partition that it's known to have moved to" {
  map = map_of([1, 3, 7])
  expect [u64(0), 1, 2, 3, 5, 7, 11, 15].map(hash => map.route(hash)) == [0, 1, 0, 3, 1, 7, 3, 7]
}

test "a partition is found even if its parent isn't known" {
  map = map_of([7])
  expect map.route(15) == 7 and map.route(3) == 0
}

test "merging keeps what both maps know" {
  var map = map_of([1, 2])
  map.add_all(map_of([1, 65]))
  expect map.partitions() == [0, 1, 2, 65] and map.route(65) == 65 and map.size_in_bytes() == 16
}
