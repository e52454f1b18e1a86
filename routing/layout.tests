import ./hash_range { parent_of }

fn layout_with(key_byte: u8) -> Layout {
  Layout { key: [key_byte; 16], node_count: 8, size_limit: 100, max_depth: 24 }
}

test "a name's hash depends on the key and the directory" {
  hash = layout_with(1).hash(1, "cat.png")
  expect hash != layout_with(2).hash(1, "cat.png") and hash != layout_with(1).hash(2, "cat.png")
}

test "directories with consecutive ids start on all the nodes alike" {
  var counts = [0; 8]
  for directory in 0..8000 { counts[layout_with(1).home_of(u64(directory))] += 1 }
  expect counts.all(count => 900 < count < 1100)
}

test "partition 0 is on the directory's home" { expect node_of(0, 5, 8) == 5 }

test "each of the first 1,000 splits moves names to another node" {
  node_count = each(2..=65)
  for id in 1..=1000 {
    expect node_of(id, 1, node_count) != node_of(parent_of(id), 1, node_count)
  }
}

test "any split moves names to another node" (range: HashRange, home: u16, extra_nodes: u16) {
  if range.depth == deepest { return }
  node_count = each(2 + Int(extra_nodes), 2 << (extra_nodes % 34))
  expect node_of(range.upper_half().id, home, node_count) != node_of(range.id, home, node_count)
}

test "no node ever has two partitions more than another, if they're made in order" {
  node_count = each(1..=17)
  var counts = List.filled(node_count, 0)
  for id in 0..300 {
    counts[node_of(id, 0, node_count)] += 1
    expect (try counts.max()) - (try counts.min()) <= 1
  }
}
