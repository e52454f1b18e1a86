// The largest case of small folders: 500,000 of ten shots each, going from 8 nodes to 12.
import splitdir { Cluster }
import ./checks { check }

pub const small_folder_count = 500_000

// Checks where their names are, once the moves have finished.
pub fn check_small_folder_loads(cluster: Cluster) {
  names = cluster.node_loads().map(load => load.names)
  check(names.sum() == 5_000_000, "one node answers for each name")
  check(names[0] == 419_490 and names[1] == 413_550, "folders end up where they belong")
  check(names.all(count => names[1] <= count <= names[0]), "no node has more or fewer than those")
}
