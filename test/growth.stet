// Adds nodes to large clusters, in built code.
import splitdir { Client, Cluster }
import ./support/checks { Broken, check }
import ./support/shots { create_shots, fill_folder, finds_shots, key }

const shot_count = 1_500_000
const folder_count = 12_000

fn main() {
  var cluster = Cluster.new(key, nodes: 8, size_limit: 1000), reader = cluster.open(1)
  fill_folder(edit cluster, 1, shot_count)
  cluster.settle()
  check(cluster.partitions(1).size == 2048, "the folder starts with 2,048 partitions")
  look_up_shots(edit cluster, edit reader)

  add_four_at_once(cluster, reader)
  add_sixteen_singly(cluster, reader)
  even_out_small_folders()
  grow_a_lone_node()
}

fn look_up_shots(edit cluster: Cluster, edit reader: Client) {
  check(finds_shots(edit cluster, edit reader, shot_count), "any client finds each name")
}

fn add_four_at_once(take cluster: Cluster, take reader: Client) {
  before = cluster.partitions(1)
  cluster.add_nodes(4)
  cluster.settle()

  after = cluster.partitions(1)
  check(after.size == before.size, "an addition splits nothing")
  for i, now in after {
    was = before[i]
    check((now.id, now.depth, now.names) == (was.id, was.depth, was.names), "partitions move whole")
    check(now.node == was.node or 8 <= now.node < 12, "partitions only move to the new nodes")
  }

  check(after.count(now => now.node >= 8) * 100 <= after.size * 40, "at most 40% move")
  loads = cluster.node_loads()
  check(loads.size == 12 and loads.all(load => 85_000 <= load.names <= 165_000), "nodes even out")
  check(loads.sum(load => load.blocks) == after.sum(now => now.blocks), "old nodes free the blocks")

  look_up_shots(edit cluster, edit reader)
  redirects = reader.redirects
  look_up_shots(edit cluster, edit reader)
  check(reader.redirects == redirects, "a second pass isn't redirected")
}

fn add_sixteen_singly(take cluster: Cluster, take sleeper: Client) {
  for added in 1..=16 {
    cluster.add_nodes(1)
    if added % 4 == 0 { cluster.settle() }
  }

  loads = cluster.node_loads()
  check(loads.size == 24 and loads.all(load => load.names > 0), "all 24 nodes have names")
  check(loads.sum(load => load.names) == shot_count, "one node answers for each name")

  var newcomer = cluster.open(1)
  look_up_shots(edit cluster, edit sleeper)
  look_up_shots(edit cluster, edit newcomer)
  check(max(sleeper.map_size(), newcomer.map_size()) <= 2048 * 6 / 8, "a partition takes six bits")
  check(newcomer.redirects <= 24, "each node redirects a client at most once")
}

fn even_out_small_folders() {
  var cluster = Cluster.new(key, nodes: 8)
  var clients = List.filled_by(2 * folder_count, folder => cluster.open(u64(folder)))
  fill_small_folders(edit cluster, edit clients[..folder_count])
  cluster.add_nodes(4)
  cluster.settle()
  check_small_folders(cluster, 0)

  fill_small_folders(edit cluster, edit clients[folder_count..])
  cluster.settle()
  check_small_folders(cluster, folder_count)
}

fn fill_small_folders(edit cluster: Cluster, edit clients: [Client]) {
  for edit client in clients {
    for name in ["a", "b", "c"] { cluster.create(edit client, name, 0) }
  }
}

fn check_small_folders(cluster: Cluster, first: Int) {
  var counts = [0; 12]
  for folder in first..first + folder_count {
    [only] = cluster.partitions(u64(folder)) else fail Broken { rule: "a small folder stays whole" }
    check(only.names == 3 and only.blocks == 1, "a small folder keeps its names, in one block")
    counts[only.node] += 1
  }

  check(counts.all(count => 850 <= count <= 1150), "small folders even out")
}

fn grow_a_lone_node() {
  var cluster = Cluster.new(key, nodes: 1, size_limit: 100)
  fill_folder(edit cluster, 1, 100_000)
  cluster.settle()
  before = cluster.partitions(1)
  loads = cluster.node_loads()
  check(before.size == 1413, "the folder starts with 1,413 partitions")

  cluster.add_nodes(0)
  check(
    cluster.partitions(1) == before and cluster.node_loads() == loads,
    "adding none does nothing",
  )
  check(cluster.message_count() == 0, "adding none sends no message")

  cluster.add_nodes(1)
  cluster.settle()
  check(cluster.partitions(1).size == 1413, "an addition splits nothing")
  check(
    cluster.node_loads().all(load => 40_000 <= load.names <= 60_000),
    "each node has about half",
  )

  var writer = cluster.open(1)
  create_shots(edit cluster, edit writer, 100_000, 200_000)
  cluster.settle()
  node_by_id = Map.of(cluster.partitions(1), partition => (partition.id, partition.node))
  check(node_by_id.size > 1413, "the folder goes on splitting")
  for id, node in node_by_id {
    if id == 0 { continue }
    parent = id - (1 << (u64(id).bit_width() - 1))
    check(node_by_id.get(parent) != node, "a partition is on another node than its parent")
  }
}
