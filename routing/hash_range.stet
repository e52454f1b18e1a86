// How a directory's hashes are divided among its partitions.
//
// A partition at depth d has the hashes whose lowest d bits spell its id. (Those are one contiguous
// range, if hashes are read from the lowest bit up.) When it splits, it keeps the hashes whose next
// bit is 0, and the rest go to a new partition, whose id is 2^d higher:
//
//     depth 0   0
//     depth 1   0           1
//     depth 2   0     2     1     3
//     depth 3   0  4  2  6  1  5  3  7
//
// So an id says which split made it, and nobody has to hand ids out.
import ./family { has_made }

// A name's hash has 64 bits, and the index inside a partition needs the upper ones for itself.
pub const deepest = 32

pub type Depth = Int where 0 <= it <= deepest
pub type PartitionId = Int where 0 <= it < 1 << deepest

pub data HashRange { id: PartitionId, depth: Depth } where id < 1 << depth

// Returns the id of the partition that has this hash, if it's at this depth.
pub fn id_at(hash: u64, depth: Depth) -> PartitionId {
  claim result == Int(hash % (u64(1) << depth))

  Int(hash & ((u64(1) << depth) - 1))
}

// Returns the range that a partition has when it's made.
pub fn first_range(id: PartitionId) -> HashRange { HashRange { id, depth: u64(id).bit_width() } }

// Returns the partition that this one was split from.
pub fn parent_of(id: PartitionId) -> PartitionId {
  require id > 0

  id - (1 << (u64(id).bit_width() - 1))
}

pub fn HashRange.covers(self, hash: u64) -> Bool { id_at(hash, @depth) == @id }

// Returns the half that a partition keeps when it splits.
pub fn HashRange.lower_half(self) -> HashRange {
  require @depth < deepest

  HashRange { id: @id, depth: @depth + 1 }
}

// Returns the half that goes to the new partition.
pub fn HashRange.upper_half(self) -> HashRange {
  require @depth < deepest

  HashRange { id: @id + (1 << @depth), depth: @depth + 1 }
}

// Returns the partitions that this one has made, in shrinking to this range.
pub fn HashRange.children(self) -> List<PartitionId> {
  claim every child: PartitionId { result.has(child) == has_made(self, child) }

  var children = List<PartitionId>(), earlier = first_range(@id)
  while earlier.depth < @depth {
    invariant every child: PartitionId { children.has(child) == has_made(earlier, child) }
    decreases @depth - earlier.depth

    children.push(earlier.upper_half().id)
    earlier = earlier.lower_half()
  }

  children
}

// Returns where a hash comes in a listing. Its bits are reversed, so that a range is a run of
// positions. The index's bits are left out, so that nobody can learn them by trying cursors.
pub fn position_of(hash: u64) -> u64 { u64(id_at(hash, deepest)).reverse_bits() }

// Returns the first position after this range, unless it's the last.
pub fn HashRange.end(self) -> u64? {
  last = u64(@id).reverse_bits() | (u64.max_value() >> @depth)
  last.checked_add(1)
}

// From a cursor that's in a range to the range's end, every position is the range's own.
pub proof fn a_range_is_a_run(range: HashRange, cursor: u64, hash: u64) {
  require range.covers(cursor.reverse_bits())

  claim if range.end() is some(end) { cursor < end }
  claim if position_of(hash) >= cursor {
    range.covers(hash) == if range.end() is some(end) { position_of(hash) < end } else { true }
  }

  prove cursor.reverse_bits().reverse_bits() == cursor by bits

  low_bits_become_high_bits(u64(range.id), range.depth, cursor.reverse_bits())
  low_bits_become_high_bits(u64(range.id), range.depth, u64(id_at(hash, deepest)))
  prove id_at(u64(id_at(hash, deepest)), range.depth) == id_at(hash, range.depth) by bits
}

proof fn low_bits_become_high_bits(id: u64, depth: Depth, hash: u64) {
  require id < u64(1) << depth

  claim ((hash & ((u64(1) << depth) - 1)) == id)
    == (id.reverse_bits()
      <= hash.reverse_bits()
      <= (id.reverse_bits() | (u64.max_value() >> depth))) by bits
}

// A split leaves each of a range's hashes in exactly one half, and takes in no others.
pub proof fn the_halves_divide(range: HashRange) {
  claim every hash: u64 {
    if range.depth < deepest {
      Int(range.covers(hash))
        == Int(range.lower_half().covers(hash)) + Int(range.upper_half().covers(hash))
    }
  }
}

// As its partition splits, a hash either stays or moves to an id that no shallower partition has.
pub proof fn ids_grow_with_depth(hash: u64, shallow: Depth, deep: Depth) {
  require shallow <= deep

  claim id_at(hash, shallow) <= id_at(hash, deep)
  claim id_at(hash, deep) == id_at(hash, shallow) or id_at(hash, deep) >= 1 << shallow
}
