// Checks what redirects teach a client, and what becomes of one from another cluster.
import random
import sim
import splitdir { Cluster, nodes_with_a_share, partition_of }
import tasks
import ../test/support/shots {
  cluster_in_second_round, create_shots, fill_folder, finds_shots, key, settled_cluster, shot,
}

test "a second pass isn't redirected, however many of the moves have finished" (
  seed: u32,
  deliveries: u8,
) {
  var rng = random.new(seed), cluster = Cluster.new(rng.bytes(16), nodes: 2, size_limit: 4)
  var client = cluster.open(1)
  fill_folder(edit cluster, 1, 60)
  cluster.pause_network()
  for _ in 0..3 {
    cluster.add_nodes(2)
    for _ in 0..deliveries % 40 {
      if cluster.message_count() > 0 { cluster.deliver(rng.below(cluster.message_count())) }
    }

    expect finds_shots(edit cluster, edit client, 60)
    redirects = client.redirects
    expect finds_shots(edit cluster, edit client, 60) and client.redirects == redirects
  }
}

test "a guess that has only the right node is answered until nodes are added" {
  var cluster = settled_cluster(nodes: 3, shots: 2000), early = cluster.open(1)
  expect cluster.partitions(1).size == 32 and partition_of(cluster, early, shot(0)) == 12
  expect [0, 12].all(id => cluster.partitions(1)[id].node == 2)
  expect cluster.lookup(edit early, shot(0)) == 0
  expect early.redirects == 0 and early.known_splits() == 0

  cluster.add_nodes(1)
  cluster.settle()
  var late = cluster.open(1)
  expect [0, 12].all(id => cluster.partitions(1)[id].node == 2)
  expect cluster.lookup(edit late, shot(0)) == 0 and late.redirects == 1
}

// With these keys, a guess has the wrong partition but the right node. If that were answered, a
// later redirect would spoil the guess without correcting it.
test "a repeated batch isn't redirected, though a guess was only right by luck" {
  var rng = random.new(each(105, 1200, 1692))
  var cluster = Cluster.new(rng.bytes(16), nodes: 5, size_limit: 2), client = cluster.open(1)
  fill_folder(edit cluster, 1, 100)
  cluster.add_nodes(3)
  cluster.settle()

  names = List.filled_by(10, n => shot(n))
  values = cluster.lookup_all(edit client, names.map(name => name.bytes))
  redirects = client.redirects
  expect cluster.lookup_all(edit client, names.map(name => name.bytes)) == values
  expect client.redirects == redirects
}

test "a reader that hears a little of each addition ends up with a full map" {
  var cluster = settled_cluster(3, 20_000), reader = cluster.open(1)
  for added in [1, 4, 9] {
    cluster.add_nodes(added)
    cluster.settle()
    expect finds_shots(edit cluster, edit reader, 3)
  }

  for _ in 0..2 {
    expect finds_shots(edit cluster, edit reader, 20_000)
    expect (reader.redirects, reader.known_splits(), reader.map_size()) == (11, 258, 352)
  }
}

test "a client works with a copy that has had more, fewer or different additions" {
  var cluster = settled_cluster(nodes: 2, shots: 1000), other = copy cluster
  var client = other.open(1)
  other.add_nodes(3)
  other.settle()
  expect finds_shots(edit other, edit client, 1000)

  additions: List<Int> = each([], [1], [3], [1, 2], [3, 4])
  for count in additions { cluster.add_nodes(count) }
  if each(false, true) { cluster.settle() } else { cluster.pause_network() }
  before = cluster.partitions(1)
  names = List.filled_by(1000, n => shot(n))
  values = cluster.lookup_all(edit client, names.map(name => name.bytes))
  expect values == List.filled_by(1000, n => some(u64(n))) and cluster.partitions(1) == before
}

test "a client from a copy or a twin that's further on can't open a partition early" {
  var cluster = cluster_in_second_round()
  var ahead = if each(true, false) { copy cluster } else { cluster_in_second_round() }
  var stranger = ahead.open(1)

  // It hears of the split that's under way here, and perhaps of ones that haven't begun.
  ahead.resume_network()
  create_shots(edit ahead, edit stranger, 20, each(20, 200))
  ahead.settle()
  expect finds_shots(edit ahead, edit stranger, 20)
  expect stranger.known_splits() > 0

  before = cluster.partitions(1)
  for n in 0..20 {
    var client = copy stranger
    expect cluster.lookup(edit client, shot(n)) == u64(n)
    expect cluster.partitions(1) == before
  }

  cluster.settle()
  for n in 0..20 { expect cluster.remove(edit stranger, shot(n)) == u64(n) }
}

test "a twin's client leaves a small folder on one node, and drops its false map" {
  var cluster = Cluster.new(key, nodes: 8, size_limit: 10)
  var twin = copy cluster, stranger = twin.open(1)
  create_shots(edit twin, edit stranger, 0, 200)
  for n in 0..10 {
    var client = copy stranger
    cluster.create(edit client, shot(n), u64(n))
  }

  expect nodes_with_a_share(cluster) == 1
  expect finds_shots(edit cluster, edit stranger, 10)
  expect stranger.known_splits() == 0
}

fn grown_to_two_nodes() -> Cluster {
  var cluster = Cluster.new(key, nodes: 1)
  cluster.add_nodes(1)
  cluster
}

test "a client from a cluster with another key or other settings is stopped" {
  sim.allow_panics(1)
  other = each(
    Cluster.new("fedcba9876543210", nodes: 2),
    Cluster.new(key, nodes: 400),
    grown_to_two_nodes(),
    Cluster.new(key, nodes: 2, size_limit: 1),
    Cluster.new(key, nodes: 2, max_depth: 1),
  )
  is_batch = each(false, true)
  expect tasks.isolated(() => {
    var cluster = Cluster.new(key, nodes: 2), stranger = other.open(1)
    if is_batch {
      cluster.lookup_all(edit stranger, ["cat.png".bytes])[0]
    } else {
      cluster.lookup(edit stranger, "cat.png")
    }
  }) fails tasks.StopReport { .. }
}
