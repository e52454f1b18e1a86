// The bitmap of the splits that a client or a node knows of, in one directory.
import bitset { BitSet }
import ./family { a_guess_starts_with_its_hash, starts_with }
import ./hash_range { Depth, PartitionId, deepest, id_at, ids_grow_with_depth }

// Bit n is set if the split that made partition n is known. Splits are never undone, so a map can
// be incomplete but is never false. `depth` is where a search starts.
pub type SplitMap { splits: BitSet, depth: Depth }
  claim every id: Int {
    if @splits.has(id) { id < 1 << @depth }
  }

pub fn SplitMap.new() -> SplitMap {
  claim every id: PartitionId { result.knows(id) == (id == 0) }

  SplitMap { splits: BitSet.new(), depth: 0 }
}

// Partition 0 needs no bit, so the map of a directory that has never split takes no memory.
pub fn SplitMap.knows(self, id: PartitionId) -> Bool { id == 0 or @splits.has(id) }

pub fn SplitMap.add(edit self, id: PartitionId) {
  require id > 0

  claim every other: PartitionId { @knows(other) == (other == id or (old self).knows(other)) }

  @depth = max(@depth, u64(id).bit_width())
  @splits.add(id)
}

pub fn SplitMap.add_all(edit self, other: SplitMap) {
  claim every id: PartitionId { @knows(id) == (other.knows(id) or (old self).knows(id)) }

  @depth = max(@depth, other.depth)
  @splits.add_all(other.splits)
}

// Returns the last partition that this map knows the hash to have moved to. A hash only ever moves
// to a higher id.
pub fn SplitMap.route(self, hash: u64) -> PartitionId {
  claim never panics
  claim terminates
  claim @knows(result), starts_with(result, hash)
  claim any depth in 0..=deepest { result == id_at(hash, depth) }
  claim every depth in 0..=deepest {
    if @knows(id_at(hash, depth)) { id_at(hash, depth) <= result }
  }

  // Partitions fill evenly, so nearly all of them are at the last depth or the one before.
  var depth = @depth
  prove every deeper in depth..=deepest {
    if @knows(id_at(hash, deeper)) { id_at(hash, deeper) == id_at(hash, depth) }
  } by {
    ids_grow_with_depth(hash, depth, deeper)
  }

  while not @knows(id_at(hash, depth)) {
    invariant every deeper in depth..=deepest {
      if @knows(id_at(hash, deeper)) { id_at(hash, deeper) == id_at(hash, depth) }
    }

    depth -= 1
  }

  proof a_guess_starts_with_its_hash(hash, depth)
  id_at(hash, depth)
}

// Returns the ids of the partitions that it knows, in order.
pub fn SplitMap.partitions(self) -> List<Size> {
  claim every id: PartitionId { result.has(id) or not @knows(id) }

  [Size(0)] + @splits.list()
}

pub fn SplitMap.size_in_bytes(self) -> Int { @splits.key().size * 8 }
