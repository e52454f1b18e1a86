// Adds nodes to a cluster that's in use. test/growth.stet has the cases that need built code.
import random
import splitdir { Cluster, NodeLoad, PartitionInfo }
import ../test/support/lister { Lister }
import ../test/support/shots { create_shots, fill_folder, finds_shots, key, settled_cluster, shot }

fn is_idle(partition: PartitionInfo) -> Bool { not (partition.is_splitting or partition.is_moving) }

fn nodes_with_names(cluster: Cluster) -> Int { cluster.node_loads().count(load => load.names > 0) }
fn name_count(cluster: Cluster) -> Int { cluster.node_loads().sum(load => load.names) }

test "nodes can be added during a split, though every message is then lost" {
  var cluster = Cluster.new(key, nodes: 2, size_limit: 100), client = cluster.open(1)
  cluster.pause_network()
  fill_folder(edit cluster, 1, 5000)
  for _ in 0..2 { cluster.deliver(0) }
  expect cluster.partitions(1)[0].is_splitting

  cluster.add_nodes(1)
  cluster.deliver(0)
  cluster.add_nodes(1)
  while cluster.message_count() > 0 { cluster.lose(0) }
  cluster.settle()

  expect cluster.partitions(1).all(partition => partition.names <= 100 and is_idle(partition))
  expect finds_shots(edit cluster, edit client, 5000) and nodes_with_names(cluster) == 4
}

test "a listing goes on through an addition, and then in a copy that never had it" {
  var cluster = settled_cluster(nodes: 4, shots: 5000), smaller = copy cluster
  var lister = Lister { client: cluster.open(1) }
  for _ in 0..10 { lister.read_page(edit cluster) }
  cluster.add_nodes(4)
  cluster.settle()
  expect finds_shots(edit cluster, edit lister.client, 5000)
  for _ in 0..10 { lister.read_page(edit cluster) }
  _ = lister.read_rest(edit smaller)

  expect lister.sorted_values() == List.filled_by(5000, n => u64(n))
  expect finds_shots(edit smaller, edit lister.client, 5000)
}

test "a client works with a copy that has had more, fewer or different additions" {
  var cluster = settled_cluster(nodes: 2, shots: 1000), other = copy cluster
  var client = other.open(1)
  other.add_nodes(3)
  other.settle()
  expect finds_shots(edit other, edit client, 1000)

  additions: List<Int> = each([], [1], [3], [1, 2], [3, 4])
  for count in additions { cluster.add_nodes(count) }
  if each(false, true) { cluster.settle() } else { cluster.pause_network() }
  before = cluster.partitions(1)
  names = List.filled_by(1000, n => shot(n))
  values = cluster.lookup_all(edit client, names.map(name => name.bytes))
  expect values == List.filled_by(1000, n => some(u64(n))) and cluster.partitions(1) == before
}

test "a second pass isn't redirected, however many of the moves have finished" (
  seed: u32,
  deliveries: u8,
) {
  var rng = random.new(seed), cluster = Cluster.new(rng.bytes(16), nodes: 2, size_limit: 4)
  var client = cluster.open(1)
  fill_folder(edit cluster, 1, 60)
  cluster.pause_network()
  for _ in 0..3 {
    cluster.add_nodes(2)
    for _ in 0..deliveries % 40 {
      if cluster.message_count() > 0 { cluster.deliver(rng.below(cluster.message_count())) }
    }

    expect finds_shots(edit cluster, edit client, 60)
    redirects = client.redirects
    expect finds_shots(edit cluster, edit client, 60) and client.redirects == redirects
  }
}

// With these keys, a guess has the wrong partition but the right node. If that were answered, a
// later redirect would spoil the guess without correcting it.
test "a repeated batch isn't redirected, though a guess was only right by luck" {
  var rng = random.new(each(105, 1200, 1692))
  var cluster = Cluster.new(rng.bytes(16), nodes: 5, size_limit: 2), client = cluster.open(1)
  fill_folder(edit cluster, 1, 100)
  cluster.add_nodes(3)
  cluster.settle()

  names = List.filled_by(10, n => shot(n))
  values = cluster.lookup_all(edit client, names.map(name => name.bytes))
  redirects = client.redirects
  expect cluster.lookup_all(edit client, names.map(name => name.bytes)) == values
  expect client.redirects == redirects
}

test "only a move's second round refuses changes, and only while the network is paused" {
  var cluster = settled_cluster(nodes: 1, shots: 3), client = cluster.open(1)
  cluster.pause_network()
  cluster.add_nodes(99)
  cluster.deliver(0)
  var writer = cluster.open(1)
  create_shots(edit cluster, edit writer, 3, 4)
  cluster.deliver(0)

  expect cluster.partitions(1) is [moving] and moving.is_moving and moving.node == 0
  expect cluster.create(edit client, shot(4), 4) fails :busy
  expect cluster.remove(edit client, shot(0)) fails :busy
  expect finds_shots(edit cluster, edit client, 4)
  expect cluster.list(edit client).entries.size == 4

  cluster.lose(0)
  cluster.resume_network()
  expect cluster.remove(edit client, shot(0)) == 0
  expect cluster.partitions(1) is [moved] and is_idle(moved) and moved.node > 0 and moved.names == 3
}

test "requests alone finish the moves" {
  var cluster = settled_cluster(nodes: 2, shots: 1000), client = cluster.open(1)
  cluster.add_nodes(2)
  expect finds_shots(edit cluster, edit client, 3)
  expect cluster.message_count() == 0 and nodes_with_names(cluster) == 4
}

test "a moving partition's blocks count on both nodes, and its names on just one" {
  var cluster = settled_cluster(nodes: 1, shots: 3)
  cluster.pause_network()
  cluster.add_nodes(99)
  var finished = copy cluster
  finished.settle()
  target = finished.partitions(1)[0].node

  all = NodeLoad { names: 3, blocks: 1 }
  nothing = NodeLoad { names: 0, blocks: 0 }
  for expected in [(all, nothing), (all, NodeLoad { names: 0, blocks: 1 }), (nothing, all)] {
    loads = cluster.node_loads()
    expect loads.size == 100 and (loads[0], loads[target]) == expected
    expect loads[cluster.partitions(1)[0].node] == all
    cluster.deliver(0)
  }

  expect cluster.node_loads() == finished.node_loads()
}

test "names that are removed as they move stay removed, whatever happens to the messages" {
  set_time_limit(120s)
  var cluster = settled_cluster(nodes: 2, shots: 5000), client = cluster.open(1)
  before = cluster.partitions(1).map(partition => (partition.id, partition.node))
  cluster.pause_network()
  cluster.add_nodes(2)
  expect cluster.partitions(1).map(partition => (partition.id, partition.node)) == before
  expect cluster.node_loads()[2..].all(load => load.names == 0)
  for n in 0..1000 { expect cluster.remove(edit client, shot(n)) == u64(n) }

  names = List.filled_by(5000, n => shot(n))
  expected = List.filled_by(5000, n => if n < 1000 { none } else { some(u64(n)) })
  var rng = random.new(each(1, 2))
  for _ in 0..400 {
    if cluster.message_count() == 0 { cluster.time_out() }
    if cluster.message_count() == 0 { break }
    position = rng.below(cluster.message_count())
    match rng.below(6) {
      0 => cluster.duplicate(position)
      1 => cluster.lose(position)
      else => cluster.deliver(position)
    }

    expect name_count(cluster) == 4000
    expect cluster.lookup_all(edit client, names.map(name => name.bytes)) == expected
  }

  cluster.settle()
  expect cluster.partitions(1).all(is_idle) and nodes_with_names(cluster) == 4
}

test "clients from before and after an addition start an unused folder in the same place" {
  var cluster = Cluster.new(key, nodes: 1)
  older = List.filled_by(100, folder => cluster.open(u64(folder)))
  cluster.pause_network()
  cluster.add_nodes(3)
  newer = List.filled_by(100, folder => cluster.open(u64(folder)))
  for folder in 0..100 {
    var clients = [older[folder], newer[folder]]
    cluster.create(edit clients[folder % 2], "a", 1)
    expect cluster.create(edit clients[1 - folder % 2], "a", 2) fails :exists(1)
  }

  cluster.settle()
  expect name_count(cluster) == 100 and nodes_with_names(cluster) == 4
}

test "a reader that hears a little of each addition ends up with a full map" {
  var cluster = settled_cluster(3, 20_000), reader = cluster.open(1)
  for added in [1, 4, 9] {
    cluster.add_nodes(added)
    cluster.settle()
    expect finds_shots(edit cluster, edit reader, 3)
  }

  for _ in 0..2 {
    expect finds_shots(edit cluster, edit reader, 20_000)
    expect (reader.redirects, reader.known_splits(), reader.map_size()) == (11, 258, 352)
  }
}
