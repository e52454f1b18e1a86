const one_node = Layout { key: [0; 16], node_count: 1, size_limit: 4, max_depth: 24 }

fn map_of(reports: [(u8, u32)]) -> PlaceMap {
  var map = PlaceMap.new(one_node, 7)
  for (id, node) in reports { map.add(Place { id, node }) }
  map
}

test "a hash goes to the last node that its partition is known to have reached" {
  map = map_of([(1, 5), (1, 8), (1, 6), (3, 2)])
  expect map.route(0) == Place { id: 0, node: 0 }
  expect map.route(1) == Place { id: 1, node: 8 } and map.route(3) == Place { id: 3, node: 2 }
}

test "merging keeps each partition's highest node" (
  ours: List<(u8, u32)>,
  theirs: List<(u8, u32)>,
) {
  var map = map_of(ours), expected = Map.of_pairs([(0, 0)])
  map.add_all(map_of(theirs))
  for (id, node) in ours + theirs { expected[id] = max(expected.get(id) else 0, node) }
  expect Map.of(map.places(), place => (Int(place.id), Int(place.node))) == expected
  expect map.size_in_bytes() == map_of(ours + theirs).size_in_bytes()
}

test "merging takes the higher node, whichever of their binary digits differ" {
  ours = List.filled_by(256, id => (u8(id), u32(id % 16)))
  theirs = List.filled_by(256, id => (u8(id), u32(id / 16)))
  var map = map_of(ours)
  map.add_all(map_of(theirs))
  expect map.places().all(place => place.node == max(place.id % 16, place.id / 16))
}

test "a partition takes a bit, and after moves one more for each digit of a node's number" {
  expect map_of(List.filled_by(256, id => (u8(id), u32(0)))).size_in_bytes() == 32
  expect map_of(List.filled_by(256, id => (u8(id), u32(id % 24)))).size_in_bytes() == 32 * 6
}

test "a small folder's map takes no memory, even after a move" {
  expect map_of([(0, 99)]).size_in_bytes() == 0 and map_of([(0, 99)]).route(5).node == 99
}
