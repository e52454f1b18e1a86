// Steps through splits by hand.
import splitdir { Cluster }

fn partition_counts(cluster: Cluster) -> List<Int> {
  [u64(1), 2, 3].map(folder => Int(cluster.partitions(folder).size))
}

test "positions count from the oldest, and requests to one folder recover another's lost message" {
  var cluster = Cluster.new("0123456789abcdef", nodes: 8)
  cluster.pause_network()
  for folder in [u64(1), 2, 3] {
    var client = cluster.open(folder)
    for n in 0..8001 { cluster.create(edit client, "shot-{n}.png", u64(n)) }
  }

  expect cluster.message_count() == 3
  for position in [1, 2, 2] { cluster.deliver(position) }
  expect partition_counts(cluster) == [1, 2, 1] and cluster.message_count() == 2

  cluster.lose(0)
  for _ in 0..3 { cluster.deliver(0) }
  expect partition_counts(cluster) == [1, 2, 2] and cluster.message_count() == 0

  cluster.resume_network()
  var reader = cluster.open(2)
  for n in 0..10 { expect cluster.lookup(edit reader, "shot-{n}.png") == u64(n) }
  expect partition_counts(cluster) == [2, 2, 2]
}
