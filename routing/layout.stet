// What all of a cluster's nodes and clients agree on from the start. With it, each of them can work
// out a name's hash by itself, and a partition's node until nodes are added.
import siphash
import ./hash_range { Depth, HashRange, PartitionId, deepest }

// The caller's number for a directory, such as a channel's id.
pub type DirectoryId = u64

pub type NodeCount = Size where it >= 1
pub type SizeLimit = Int where it >= 1

// `node_count` is how many nodes the cluster was made with.
pub data Layout { key: [u8; 16], node_count: NodeCount, size_limit: SizeLimit, max_depth: Depth }

// A partition on a node.
pub data Place { id: PartitionId, node: Size }

// A name only ever goes to a higher partition, or with its partition to a higher node.
pub spec fn Place.is_before(self, later: Place) -> Bool {
  @id < later.id or (@id == later.id and @node < later.node)
}

// The hash is keyed because users choose the names, and could otherwise aim them at one partition.
pub fn Layout.hash(self, directory: DirectoryId, name: [u8]) -> u64 {
  siphash.siphash13(@key, directory, name)
}

// Returns the node that a directory starts on.
pub fn Layout.home_of(self, directory: DirectoryId) -> Size {
  claim result < @node_count

  Size(@hash(directory, "").mul_high(u64(@node_count)))
}

// Returns the node of one of the partitions of a directory that started on `home`.
//
// Partitions go round the nodes in the order of their ids. But a split adds a power of two to an
// id, so if the number of nodes is one too, every late split would land where it began. In that
// case each of the id's upper bits moves the partition on by one more node.
pub fn node_of(id: PartitionId, home: Size, node_count: NodeCount) -> Size {
  claim result < node_count

  (home + steps_from_home(id, node_count)) % node_count
}

fn steps_from_home(id: PartitionId, node_count: NodeCount) -> Size {
  count = u64(node_count)
  if count.is_power_of_two() { id + (u64(id) >> count.trailing_zeros()).count_ones() } else { id }
}

// Unless there's only one node, a split always moves names to another.
pub proof fn a_split_changes_node(range: HashRange, home: Size, node_count: NodeCount) {
  require range.depth < deepest, node_count >= 2

  claim node_of(range.upper_half().id, home, node_count) != node_of(range.id, home, node_count)

  no_split_goes_full_circle(range, node_count)
  remainders_differ(
    home + steps_from_home(range.id, node_count),
    home + steps_from_home(range.upper_half().id, node_count),
    node_count,
  )
}

proof fn no_split_goes_full_circle(range: HashRange, node_count: NodeCount) {
  require range.depth < deepest, node_count >= 2

  spec steps =
    steps_from_home(range.upper_half().id, node_count) - steps_from_home(range.id, node_count)
  claim steps > 0 and steps % node_count != 0

  step = 1 << range.depth
  if u64(node_count).is_power_of_two() {
    a_new_bit_is_counted(u64(range.id), range.depth, u64(node_count).trailing_zeros())
    prove node_count == 1 << u64(node_count).trailing_zeros() by bits
    prove steps == step + Int(step >= node_count)
  } else if step % node_count == 0 {
    factors_are_powers_of_two(node_count, step / node_count, range.depth)
  }
}

proof fn a_new_bit_is_counted(id: u64, bit: Depth, shift: Int) {
  require 0 <= shift < 64, id < u64(1) << bit

  claim ((id + (u64(1) << bit)) >> shift).count_ones()
    == (id >> shift).count_ones() + Int(bit >= shift) by bits
}

proof fn factors_are_powers_of_two(factor: NodeCount, other: Int, exponent: Depth) {
  require factor * other == 1 << exponent

  claim u64(factor).is_power_of_two()

  if exponent == 0 { return }
  if factor % 2 == 0 {
    factors_are_powers_of_two(factor / 2, other, exponent - 1)
  } else {
    factors_are_powers_of_two(factor, other / 2, exponent - 1)
  }
}

proof fn remainders_differ(low: Int, high: Int, count: Int) {
  require 0 <= low < high, count > 0, (high - low) % count != 0

  claim low % count != high % count
}
