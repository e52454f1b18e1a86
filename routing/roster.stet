// The nodes that a cluster has, and which of them each partition belongs on. Every node knows this,
// and no client does.
//
// At each addition, each partition draws one of all the nodes. It belongs there if that's a new
// one, and otherwise stays. So the new nodes get an even share, and the old ones trade nothing.
import ./family { parent_id }
import ./hash_range { HashRange, PartitionId, deepest, parent_of }
import ./layout { DirectoryId, Layout, NodeCount, Place, a_split_changes_node, node_of }

// `counts` has the number of nodes at the start, and after each addition.
pub type Roster { pub readonly layout: Layout, counts: List<NodeCount> } where counts.size >= 1
  claim @counts[0] == @layout.node_count
  claim every addition in 1..@counts.size { @counts[addition - 1] < @counts[addition] }

pub fn Roster.new(layout: Layout) -> Roster {
  claim result.layout == layout, result.node_count() == layout.node_count
  claim every directory: DirectoryId {
    every id: PartitionId {
      result.target(directory, id) == first_node(layout, directory, id)
    }
  }

  Roster { layout, counts: [layout.node_count] }
}

pub fn Roster.node_count(self) -> NodeCount { @counts[@counts.size - 1] }
pub fn Roster.has_grown(self) -> Bool { @counts.size > 1 }

pub fn Roster.add_nodes(edit self, count: NodeCount) {
  claim @node_count() == (old self).node_count() + count, @grew_from(old self)

  @counts.push(@node_count() + count)
  prove every directory: DirectoryId {
    every id: PartitionId {
      @target_after(@counts.size - 2, directory, id) == (old self).target(directory, id)
    }
  }
}

// Returns the node that a partition belongs on.
pub fn Roster.node_for(self, directory: DirectoryId, id: PartitionId) -> Size {
  claim result == @target(directory, id)
  claim terminates

  for addition in reverse 1..@counts.size {
    invariant @target_after(addition - 1, directory, id) == @target(directory, id)

    node = draw(@layout.hash(directory, ""), id, @counts[addition])
    if node >= @counts[addition - 1] { return node }
  }

  node_of(id, @layout.home_of(directory), @layout.node_count)
}

// Partition 0 draws any node, and every other draws any but the one that its parent drew.
fn draw(seed: u64, id: PartitionId, node_count: NodeCount) -> Size {
  decreases id
  claim result == drawn(seed, id, node_count)
  claim terminates

  if id == 0 { return pick(seed, id, node_count) }

  // allow(deep-input): a partition has at most 32 ancestors.
  another_node(seed, id, draw(seed, parent_of(id), node_count), node_count)
}

fn another_node(seed: u64, id: PartitionId, taken: Size, node_count: NodeCount) -> Size {
  claim if node_count >= 2 { result < node_count and result != taken }

  node = pick(seed, id, node_count - 1)
  if node == taken { node_count - 1 } else { node }
}

// Returns a number below `count`. It's unrelated to the one for any other id or count.
fn pick(seed: u64, id: PartitionId, count: Size) -> Size {
  claim result < count or result == 0

  Size(scramble(scramble(seed ^ u64(count)) ^ u64(id)).mul_high(u64(count)))
}

// This is SplitMix64's finalizer.
fn scramble(bits: u64) -> u64 {
  once = (bits ^ (bits >> 30)) *% 0xbf58_476d_1ce4_e5b9
  twice = (once ^ (once >> 27)) *% 0x94d0_49bb_1331_11eb
  twice ^ (twice >> 31)
}

// The rest of this file is for proofs.

// The node that a partition belongs on in a cluster that has never grown.
pub spec fn first_node(layout: Layout, directory: DirectoryId, id: PartitionId) -> Size {
  placed(id, layout.home_of(directory), layout.node_count)
}

pub spec fn placed(id: PartitionId, home: Size, node_count: NodeCount) -> Size {
  opaque

  claim result == node_of(id, home, node_count), result < node_count

  node_of(id, home, node_count)
}

// The node that it belongs on now.
pub spec fn Roster.target(self, directory: DirectoryId, id: PartitionId) -> Size {
  opaque

  claim first_node(@layout, directory, id) <= result < @node_count()

  @target_after(@counts.size - 1, directory, id)
}

// Each partition belongs where it did, or on a node that has been added since.
pub spec fn Roster.grew_from(self, was: Roster) -> Bool {
  @layout == was.layout and was.node_count() <= @node_count() and every directory: DirectoryId {
    every id: PartitionId {
      @target(directory, id) == was.target(directory, id)
        or @target(directory, id) >= was.node_count()
    }
  }
}

// A partition's node only ever gets higher, so these are the ones that it can be on.
pub spec fn Roster.permits(self, directory: DirectoryId, place: Place) -> Bool {
  first_node(@layout, directory, place.id) <= place.node <= @target(directory, place.id)
}

spec fn Roster.target_after(self, addition: Int, directory: DirectoryId, id: PartitionId) -> Size {
  require 0 <= addition < @counts.size
  claim first_node(@layout, directory, id) <= result < @counts[addition]

  if addition == 0 { return first_node(@layout, directory, id) }
  earlier = @target_after(addition - 1, directory, id)
  node = drawn(@layout.hash(directory, ""), id, @counts[addition])
  if node >= @counts[addition - 1] { node } else { earlier }
}

spec fn drawn(seed: u64, id: PartitionId, node_count: NodeCount) -> Size {
  decreases id
  claim node_count < 2 or result < node_count

  if id == 0 { return pick(seed, id, node_count) }
  another_node(seed, id, drawn(seed, parent_id(id), node_count), node_count)
}

// Unless there's only one node, the halves of a split belong on different ones.
pub proof fn halves_belong_apart(roster: Roster, directory: DirectoryId, range: HashRange) {
  require range.depth < deepest

  claim roster.node_count() == 1
    or roster.target(directory, range.upper_half().id) != roster.target(directory, range.id)

  halves_stay_apart(roster, roster.counts.size - 1, directory, range)
}

proof fn halves_stay_apart(
  roster: Roster,
  addition: Int,
  directory: DirectoryId,
  range: HashRange,
) {
  require range.depth < deepest, 0 <= addition < roster.counts.size

  claim roster.counts[addition] == 1
    or roster.target_after(addition, directory, range.upper_half().id)
      != roster.target_after(addition, directory, range.id)

  if addition > 0 {
    halves_stay_apart(roster, addition - 1, directory, range)
  } else if roster.layout.node_count >= 2 {
    a_split_changes_node(range, roster.layout.home_of(directory), roster.layout.node_count)
  }
}
