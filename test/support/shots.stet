// The key and the names that tests and scripts fill their clusters with.
import splitdir { Client, Cluster }

pub const key = "0123456789abcdef"

pub fn shot(n: Int) -> Text { "shot-{n}.png" }

// Creates the shots from `start` up to `end`, each with its number as its value.
pub fn create_shots(edit cluster: Cluster, edit client: Client, start: Int, end: Int) {
  for n in start..end { cluster.create(edit client, shot(n), u64(n)) }
}

// Has a new client create a folder's first shots.
pub fn fill_folder(edit cluster: Cluster, folder: Int, shots: Int) {
  var client = cluster.open(u64(folder))
  create_shots(edit cluster, edit client, 0, shots)
}

// Returns true if each of the first shots has its number as its value.
pub fn finds_shots(edit cluster: Cluster, edit client: Client, shots: Int) -> Bool {
  for n in 0..shots {
    if cluster.lookup(edit client, shot(n)) != u64(n) { return false }
  }

  true
}

// Returns a cluster with a size limit of 100, and these shots in folder 1.
pub fn settled_cluster(nodes: Int, shots: Int) -> Cluster {
  var cluster = Cluster.new(key, nodes, size_limit: 100)
  fill_folder(edit cluster, 1, shots)
  cluster.settle()
  cluster
}

// Returns a paused cluster whose first split is in its second round, with shots 0 to 19.
pub fn cluster_in_second_round() -> Cluster {
  var cluster = Cluster.new(key, nodes: 2, size_limit: 10)
  cluster.pause_network()
  fill_folder(edit cluster, 1, 20)
  cluster.deliver(0)
  cluster.deliver(0)
  cluster
}
