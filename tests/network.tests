// Steps through splits and moves by hand, and checks the order of their messages.
import random
import splitdir { Cluster, messages_in_flight, unconfirmed_messages }
import ../test/support/shots { create_shots, fill_folder, finds_shots, key, shot }

fn partition_counts(cluster: Cluster) -> List<Int> {
  [u64(1), 2, 3].map(folder => Int(cluster.partitions(folder).size))
}

test "positions count from the oldest, and requests to one folder recover another's lost message" {
  var cluster = Cluster.new(key, nodes: 8)
  cluster.pause_network()
  for folder in 1..=3 { fill_folder(edit cluster, folder, 8001) }

  expect cluster.message_count() == 3
  for position in [1, 2, 2] { cluster.deliver(position) }
  expect partition_counts(cluster) == [1, 2, 1] and cluster.message_count() == 2

  cluster.lose(0)
  for _ in 0..3 { cluster.deliver(0) }
  expect partition_counts(cluster) == [1, 2, 2] and cluster.message_count() == 0

  cluster.resume_network()
  var reader = cluster.open(2)
  expect finds_shots(edit cluster, edit reader, 10)
  expect partition_counts(cluster) == [2, 2, 2]
}

test "settling finishes the splits that are due, and leaves the network paused" {
  var cluster = Cluster.new(key, nodes: 8, size_limit: 100), client = cluster.open(1)
  cluster.pause_network()
  create_shots(edit cluster, edit client, 0, 101)
  cluster.settle()
  expect cluster.partitions(1).size == 2

  create_shots(edit cluster, edit client, 101, 1000)
  expect cluster.partitions(1).map(half => (Int(half.names), half.is_splitting))
    == [(499, true), (501, true)]
  expect cluster.message_count() == 2
  cluster.settle()
  expect cluster.partitions(1).size == 16
}

test "a timeout goes by the order that folders reached a node, and not that of their splits" {
  var cluster = Cluster.new(key, nodes: 1, size_limit: 10), client = cluster.open(3)
  cluster.pause_network()
  create_shots(edit cluster, edit client, 0, 10)
  for folder in 1..=2 { fill_folder(edit cluster, folder, 11) }
  create_shots(edit cluster, edit client, 10, 11)
  for _ in 0..3 { cluster.lose(0) }
  expect cluster.message_count() == 0
  cluster.time_out()
  expect cluster.message_count() == 3

  for expected in [[1, 1, 1], [1, 1, 1], [1, 1, 1], [1, 1, 2], [2, 1, 2], [2, 2, 2]] {
    cluster.deliver(0)
    expect partition_counts(cluster) == expected
  }
}

test "messages keep their order, and a timeout repeats each one that's unconfirmed" (seed: u32) {
  var rng = random.new(seed), cluster = Cluster.new(key, nodes: each(1, 3), size_limit: 2)
  cluster.pause_network()
  for n in 0..200 {
    var client = cluster.open(u64(rng.below(5)))
    cluster.create(edit client, shot(n), 0) catch :busy {}
    if rng.below(50) == 0 { cluster.add_nodes(1) }
    for _ in 0..3 { check_a_step(edit cluster, edit rng) }
  }
}

fn check_a_step(edit cluster: Cluster, edit rng: random.Rng) {
  var expected = messages_in_flight(cluster)
  if expected.is_empty() or rng.below(40) == 0 {
    expected.append(unconfirmed_messages(cluster))
    cluster.time_out()
  } else {
    position = rng.below(expected.size)
    match rng.below(8) {
      0 => {
        expected.push(expected[position])
        cluster.duplicate(position)
      }
      1 => {
        expected.remove(position)
        cluster.lose(position)
      }
      else => {
        expected.remove(position)
        cluster.deliver(position)
        expected.extend(messages_in_flight(cluster)[expected.size..])
      }
    }
  }

  expect messages_in_flight(cluster) == expected
}
