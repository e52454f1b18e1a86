// Renames every name of a large folder in built code, by a client that has missed all of its splits
// and moves.
import splitdir { Cluster }
import ./support/checks { check }
import ./support/lister { Lister }
import ./support/shots { create_shots, key, shot }

const count = 100_000

fn main() {
  var cluster = Cluster.new(key, nodes: 8)
  var uploader = cluster.open(1), renamer = cluster.open(1)
  create_shots(edit cluster, edit uploader, 0, count)
  cluster.settle()
  cluster.add_nodes(4)
  cluster.settle()

  for n in 0..count {
    value = cluster.rename(edit renamer, shot(n), "old-{n}.png")
    check(value == u64(n), "a rename returns the value")
  }

  for n in 0..count {
    check(cluster.lookup(edit uploader, "old-{n}.png") == u64(n), "the new name has the value")
    check(cluster.lookup(edit uploader, shot(n)) is none, "the old name is gone")
  }

  var lister = Lister { client: uploader }
  _ = lister.read_rest(edit cluster)
  check(lister.entries.size == count, "a listing has each attachment once")
  check(cluster.node_loads().sum(load => load.names) == count, "one node answers for each name")
}
