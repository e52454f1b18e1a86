// Steps through splits by hand.
import splitdir { Cluster }
import ../test/support/shots { fill_folder, finds_shots, key }

fn partition_counts(cluster: Cluster) -> List<Int> {
  [u64(1), 2, 3].map(folder => Int(cluster.partitions(folder).size))
}

test "positions count from the oldest, and requests to one folder recover another's lost message" {
  var cluster = Cluster.new(key, nodes: 8)
  cluster.pause_network()
  for folder in 1..=3 { fill_folder(edit cluster, folder, 8001) }

  expect cluster.message_count() == 3
  for position in [1, 2, 2] { cluster.deliver(position) }
  expect partition_counts(cluster) == [1, 2, 1] and cluster.message_count() == 2

  cluster.lose(0)
  for _ in 0..3 { cluster.deliver(0) }
  expect partition_counts(cluster) == [1, 2, 2] and cluster.message_count() == 0

  cluster.resume_network()
  var reader = cluster.open(2)
  expect finds_shots(edit cluster, edit reader, 10)
  expect partition_counts(cluster) == [2, 2, 2]
}
