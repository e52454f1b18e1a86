// Lists folders a page at a time, while they split and move.
import random
import splitdir { Cluster, Page }
import ../test/support/lister { Lister }
import ../test/support/shots { create_shots, finds_shots, key, settled_cluster, shot }

test "an unused directory lists as one empty page" {
  var cluster = Cluster.new(key, nodes: 4)
  var client = cluster.open(1)
  expect cluster.list(edit client) == Page { entries: [], next: none }
}

test "a listing has each name once, though the folder keeps splitting under it" {
  var cluster = Cluster.new(key, nodes: 4, size_limit: 8)
  var writer = cluster.open(1)
  create_shots(edit cluster, edit writer, 0, 200)
  partitions_before = cluster.partitions(1).size

  var lister = Lister { client: cluster.open(1) }, created = 200
  while lister.cursor is not none {
    lister.read_page(edit cluster)
    create_shots(edit cluster, edit writer, created, created + 4)
    created += 4
  }

  listed = lister.sorted_values()
  expect lister.entries.all(entry => entry.name == shot(Int(entry.value)).bytes)
  expect cluster.partitions(1).size > 2 * partitions_before
  expect Set.of(listed).size == listed.size and listed.count(value => value < 200) == 200
}

test "a listing has each name once, if it goes on in a copy that has made fewer splits" {
  var cluster = Cluster.new(key, nodes: 4, size_limit: 10)
  var client = cluster.open(1)
  cluster.pause_network()
  create_shots(edit cluster, edit client, 0, 11)
  var behind = copy cluster
  cluster.settle()

  first = cluster.list(edit client)
  second = behind.list(edit client, try first.next)
  listed = (first.entries + second.entries).map(entry => Int(entry.value))
  expect listed.sorted() == List.filled_by(11, n => n) and second.next is none
}

test "a listing goes on through an addition, and then in a copy that never had it" {
  var cluster = settled_cluster(nodes: 4, shots: 5000), smaller = copy cluster
  var lister = Lister { client: cluster.open(1) }
  for _ in 0..10 { lister.read_page(edit cluster) }
  cluster.add_nodes(4)
  cluster.settle()
  expect finds_shots(edit cluster, edit lister.client, 5000)
  for _ in 0..10 { lister.read_page(edit cluster) }
  _ = lister.read_rest(edit smaller)

  expect lister.sorted_values() == List.filled_by(5000, n => u64(n))
  expect finds_shots(edit smaller, edit lister.client, 5000)
}

// Returns the values in the pages from this cursor to the end, sorted.
fn values_from(edit cluster: Cluster, cursor: u64) -> List<u64> {
  var lister = Lister { client: cluster.open(1), cursor }
  _ = lister.read_rest(edit cluster)
  lister.sorted_values()
}

test "the names that follow a cursor don't depend on how far the folder has split" (
  seed: u32,
  deliveries: u8,
) {
  var rng = random.new(seed), cluster = Cluster.new(rng.bytes(16), nodes: 3, size_limit: 2)
  var client = cluster.open(1)
  cluster.pause_network()
  create_shots(edit cluster, edit client, 0, 40)
  cursor = each(rng.next(), u64(rng.below(64)) << 58, u64.max_value())
  expected = values_from(edit cluster, cursor)

  for _ in 0..deliveries {
    if cluster.message_count() > 0 { cluster.deliver(rng.below(cluster.message_count())) }
  }

  expect values_from(edit cluster, cursor) == expected
}
