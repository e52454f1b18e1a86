// Runs a folder of three million names through built code, with the default size limit.
import splitdir { Cluster }
import ./support/checks { check }
import ./support/shots { key }

const count = 3_000_000
const node_count = 8

fn main() {
  var cluster = Cluster.new(key, node_count)
  var writers = List.filled(4, cluster.open(1)), sleeper = cluster.open(1)
  for n in 0..count {
    cluster.create(edit writers[n % 4], "file-{n}", u64(n))

    // Every tenth name is removed a little later, so that removals overlap with splits.
    if n % 10 == 9 {
      check(
        cluster.remove(edit writers[0], "file-{n - 9}") == u64(n - 9),
        "a removal finds its name",
      )
    }
  }

  cluster.settle()
  remaining = count - count / 10
  partitions = cluster.partitions(1)
  check(partitions.sum(partition => partition.names) == remaining, "each name is stored once")
  check(partitions.all(partition => 3000 < partition.names <= 8000), "splits keep to the limit")
  for node in 0..node_count {
    names = partitions.sum(partition => if partition.node == node { partition.names } else { 0 })
    check((names * node_count - remaining).abs() < remaining / 50, "nodes are within 2% of even")
  }

  for n in 0..count {
    expected = if n % 10 == 0 { none } else { some(u64(n)) }
    check(cluster.lookup(edit sleeper, "file-{n}") == expected, "an old map finds each name")
  }

  check(sleeper.redirects <= node_count, "each node redirects a client at most once")
  check(sleeper.map_size() == 64, "a map has a bit for each of the 512 partitions")
}
