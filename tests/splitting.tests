// Splits folders that pass the size limit. test/splitting.stet has one of millions of names.
import splitdir { Cluster, nodes_with_a_share, shot_in_half }
import ../test/support/shots { cluster_in_second_round, create_shots, finds_shots, key, shot }

test "a folder stays on one node until it's over the limit" {
  var cluster = Cluster.new(key, nodes: 8, size_limit: 100)
  var client = cluster.open(1)
  create_shots(edit cluster, edit client, 0, 100)
  expect cluster.create(edit client, shot(0), 0) fails :exists(0)
  cluster.settle()
  expect cluster.partitions(1).size == 1 and client.redirects == 0 and client.map_size() == 0
  expect nodes_with_a_share(cluster) == 1

  create_shots(edit cluster, edit client, 100, 101)
  cluster.settle()
  expect cluster.partitions(1) is [first, second]
    and first.node != second.node
    and first.names + second.names == 101
    and 35 < first.names < 66
}

test "a large folder spreads evenly, and a client that slept through it finds every name" {
  node_count = each(1, 3, 8)
  var cluster = Cluster.new(key, nodes: node_count, size_limit: 50)
  var writer = cluster.open(1), sleeper = cluster.open(1)
  create_shots(edit cluster, edit writer, 0, 4500)
  cluster.settle()

  partitions = cluster.partitions(1)
  expect partitions.all(partition => partition.names <= 50 and not partition.is_splitting)
  for number in 0..node_count {
    names = partitions.sum(partition => if partition.node == number { partition.names } else { 0 })
    expect 4000 < names * node_count < 5000
  }

  expect finds_shots(edit cluster, edit sleeper, 4500)

  // A node that has redirected it once has nothing more to teach it.
  expect sleeper.redirects <= node_count and (sleeper.redirects == 0) == (node_count == 1)
  expect sleeper.map_size() <= 32
}

test "partitions at the greatest depth go on growing" {
  var cluster = Cluster.new(key, nodes: 3, size_limit: 1, max_depth: 2)
  var client = cluster.open(1)
  create_shots(edit cluster, edit client, 0, 200)
  cluster.settle()
  expect cluster.partitions(1).map(partition => partition.id) == [0, 1, 2, 3]
  expect finds_shots(edit cluster, edit client, 200)
}

test "while the network is paused, a split's second round refuses changes but not lookups" {
  var cluster = cluster_in_second_round()
  var client = cluster.open(1)
  moving = shot_in_half(client, true, 0)
  expect cluster.remove(edit client, shot(moving)) fails :busy
  expect cluster.create(edit client, shot(moving), 0) fails :busy
  expect finds_shots(edit cluster, edit client, 20)

  // Once it runs, the change waits instead, even for a message that has to be sent again.
  cluster.lose(0)
  cluster.resume_network()
  expect cluster.remove(edit client, shot(moving)) == u64(moving)
}

test "a half that arrives over the limit splits, even if its handover is lost" {
  var cluster = Cluster.new(key, nodes: 4, size_limit: 100)
  var client = cluster.open(1)
  cluster.pause_network()
  create_shots(edit cluster, edit client, 0, 20_000)
  for _ in 0..4 { cluster.deliver(0) }
  cluster.lose(0)
  cluster.resume_network()
  cluster.time_out()
  cluster.settle()

  partitions = cluster.partitions(1)
  expect partitions.all(partition => partition.names <= 100 and not partition.is_splitting)
  expect partitions.sum(partition => partition.names) == 20_000
}

test "a client's request opens a partition whose handover was lost" {
  var cluster = cluster_in_second_round()
  var client = cluster.open(1)
  cluster.deliver(0)
  cluster.deliver(0)
  cluster.lose(0)
  expect finds_shots(edit cluster, edit client, 20)
  expect client.redirects == 1 and client.known_splits() == 1
}

test "each request takes a split a step further, and an empty batch doesn't" {
  var cluster = Cluster.new(key, nodes: 8), client = cluster.open(1)
  create_shots(edit cluster, edit client, 0, 8001)
  expect cluster.message_count() == 1
  expect cluster.create_all(edit client, []).is_empty()
  expect cluster.lookup_all(edit client, []).is_empty()
  expect cluster.partitions(1).size == 1 and cluster.message_count() == 1

  for (partitions, messages) in [(1, 1), (2, 1), (2, 0)] {
    expect cluster.lookup(edit client, shot(0)) == 0
    expect cluster.partitions(1).size == partitions and cluster.message_count() == messages
  }
}
