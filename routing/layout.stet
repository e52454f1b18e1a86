// What all of a cluster's nodes and clients agree on from the start. With it, each of them can work
// out a name's hash and a partition's node by itself.
import siphash
import ./hash_range { Depth, PartitionId }

// The caller's number for a directory, such as a channel's id.
pub type DirectoryId = u64

pub type NodeCount = Int where it >= 1
pub type SizeLimit = Int where it >= 1

pub data Layout { key: [u8; 16], node_count: NodeCount, size_limit: SizeLimit, max_depth: Depth }

// The hash is keyed because users choose the names, and could otherwise aim them at one partition.
pub fn Layout.hash(self, directory: DirectoryId, name: [u8]) -> u64 {
  siphash.siphash13(@key, directory, name)
}

// Returns the node that a directory starts on.
pub fn Layout.home_of(self, directory: DirectoryId) -> Size {
  claim result < @node_count

  Size(@hash(directory, "").mul_high(u64(@node_count)))
}

// Returns the node of one of the partitions of a directory that started on `home`.
//
// Partitions go round the nodes in the order of their ids. But a split adds a power of two to an
// id, so if the number of nodes is one too, every late split would land where it began. In that
// case each of the id's upper bits moves the partition on by one more node.
pub fn node_of(id: PartitionId, home: Size, node_count: NodeCount) -> Size {
  claim result < node_count

  count = u64(node_count)
  extra = if count.is_power_of_two() { (u64(id) >> count.trailing_zeros()).count_ones() } else { 0 }
  (home + id + extra) % node_count
}
