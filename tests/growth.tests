// Adds nodes to a cluster that's in use. test/growth.stet has the cases that need built code.
import random
import splitdir { Cluster, NodeLoad, PartitionInfo }
import ../test/support/lister { Lister }
import ../test/support/shots { create_shots, fill_folder, finds_shots, key, settled_cluster, shot }

fn is_idle(partition: PartitionInfo) -> Bool { not (partition.is_splitting or partition.is_moving) }

fn nodes_with_names(cluster: Cluster) -> Int { cluster.node_loads().count(load => load.names > 0) }
fn name_count(cluster: Cluster) -> Int { cluster.node_loads().sum(load => load.names) }

test "nodes can be added during a split, though every message is then lost" {
  var cluster = Cluster.new(key, nodes: 2, size_limit: 100), client = cluster.open(1)
  cluster.pause_network()
  fill_folder(edit cluster, 1, 5000)
  for _ in 0..2 { cluster.deliver(0) }
  expect cluster.partitions(1)[0].is_splitting

  cluster.add_nodes(1)
  cluster.deliver(0)
  cluster.add_nodes(1)
  while cluster.message_count() > 0 { cluster.lose(0) }
  cluster.settle()

  expect cluster.partitions(1).all(partition => partition.names <= 100 and is_idle(partition))
  expect finds_shots(edit cluster, edit client, 5000) and nodes_with_names(cluster) == 4
}

test "only a move's second round refuses changes, and only while the network is paused" {
  var cluster = settled_cluster(nodes: 1, shots: 3), client = cluster.open(1)
  cluster.pause_network()
  cluster.add_nodes(99)
  cluster.deliver(0)
  var writer = cluster.open(1)
  create_shots(edit cluster, edit writer, 3, 4)
  cluster.deliver(0)

  expect cluster.partitions(1) is [moving] and moving.is_moving and moving.node == 0
  expect cluster.create(edit client, shot(4), 4) fails :busy
  expect cluster.remove(edit client, shot(0)) fails :busy
  expect finds_shots(edit cluster, edit client, 4)
  expect cluster.list(edit client).entries.size == 4

  cluster.lose(0)
  cluster.resume_network()
  expect cluster.remove(edit client, shot(0)) == 0
  expect cluster.partitions(1) is [moved] and is_idle(moved) and moved.node > 0 and moved.names == 3
}

test "requests alone finish the moves" {
  var cluster = settled_cluster(nodes: 2, shots: 1000), client = cluster.open(1)
  cluster.add_nodes(2)
  expect finds_shots(edit cluster, edit client, 3)
  expect cluster.message_count() == 0 and nodes_with_names(cluster) == 4
}

test "a moving partition's blocks count on both nodes, and its names on just one" {
  var cluster = settled_cluster(nodes: 1, shots: 3)
  cluster.pause_network()
  cluster.add_nodes(99)
  var finished = copy cluster
  finished.settle()
  target = finished.partitions(1)[0].node

  all = NodeLoad { names: 3, blocks: 1 }
  nothing = NodeLoad { names: 0, blocks: 0 }
  for expected in [(all, nothing), (all, NodeLoad { names: 0, blocks: 1 }), (nothing, all)] {
    loads = cluster.node_loads()
    expect loads.size == 100 and (loads[0], loads[target]) == expected
    expect loads[cluster.partitions(1)[0].node] == all
    cluster.deliver(0)
  }

  expect cluster.node_loads() == finished.node_loads()
}

test "names that are removed as they move stay removed, whatever happens to the messages" {
  set_time_limit(120s)
  var cluster = settled_cluster(nodes: 2, shots: 5000), client = cluster.open(1)
  before = cluster.partitions(1).map(partition => (partition.id, partition.node))
  cluster.pause_network()
  cluster.add_nodes(2)
  expect cluster.partitions(1).map(partition => (partition.id, partition.node)) == before
  expect cluster.node_loads()[2..].all(load => load.names == 0)
  for n in 0..1000 { expect cluster.remove(edit client, shot(n)) == u64(n) }

  names = List.filled_by(5000, n => shot(n))
  expected = List.filled_by(5000, n => if n < 1000 { none } else { some(u64(n)) })
  var rng = random.new(each(1, 2))
  for _ in 0..400 {
    if cluster.message_count() == 0 { cluster.time_out() }
    if cluster.message_count() == 0 { break }
    position = rng.below(cluster.message_count())
    match rng.below(6) {
      0 => cluster.duplicate(position)
      1 => cluster.lose(position)
      else => cluster.deliver(position)
    }

    expect name_count(cluster) == 4000
    expect cluster.lookup_all(edit client, names.map(name => name.bytes)) == expected
  }

  cluster.settle()
  expect cluster.partitions(1).all(is_idle) and nodes_with_names(cluster) == 4
}

test "clients from before and after an addition start an unused folder in the same place" {
  var cluster = Cluster.new(key, nodes: 1)
  older = List.filled_by(100, folder => cluster.open(u64(folder)))
  cluster.pause_network()
  cluster.add_nodes(3)
  newer = List.filled_by(100, folder => cluster.open(u64(folder)))
  for folder in 0..100 {
    var clients = [older[folder], newer[folder]]
    cluster.create(edit clients[folder % 2], "a", 1)
    expect cluster.create(edit clients[1 - folder % 2], "a", 2) fails :exists(1)
  }

  cluster.settle()
  expect name_count(cluster) == 100 and nodes_with_names(cluster) == 4
}

test "a folder that may not split moves whole, and its map stays empty" {
  var cluster = Cluster.new(key, nodes: 1, size_limit: 1, max_depth: 0)
  fill_folder(edit cluster, 1, 500)
  cluster.settle()
  expect cluster.partitions(1) is [only] and only.node == 0

  cluster.add_nodes(7)
  cluster.settle()
  expect cluster.partitions(1) is [moved] and moved.node == 2 and moved.names == 500
  var client = cluster.open(1)
  expect finds_shots(edit cluster, edit client, 500)
  expect client.redirects == 1 and client.map_size() == 0
}

test "an emptied folder keeps its partitions, and they move too" {
  var cluster = settled_cluster(nodes: 2, shots: 1000), client = cluster.open(1)
  for n in 0..1000 { expect cluster.remove(edit client, shot(n)) == u64(n) }
  cluster.add_nodes(2)
  cluster.settle()

  partitions = cluster.partitions(1)
  expect partitions.size == 16
  expect [0, 1, 2, 3].map(node => partitions.count(held => held.node == node)) == [3, 7, 2, 4]
  var lister = Lister { client }
  expect lister.read_rest(edit cluster) == 16 and lister.entries.is_empty()
}
