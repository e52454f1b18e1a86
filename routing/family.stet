// Lemmas about how partitions descend from each other. This file is only here for proofs.
import ./hash_range { Depth, HashRange, PartitionId, deepest, first_range, id_at, parent_of }

// The depth that a partition starts at.
pub spec fn first_depth(id: PartitionId) -> Depth {
  opaque

  claim result == first_range(id).depth, (result == 0) == (id == 0)

  u64(id).bit_width()
}

// Partition 0 counts as its own parent here.
pub spec fn parent_id(id: PartitionId) -> PartitionId {
  opaque

  claim if id > 0 { result == parent_of(id) and result < id } else { result == 0 }
  claim if id > 0 { first_depth(result) < first_depth(id) }

  if id > 0 { parent_of(id) } else { 0 }
}

// Whether a partition that has shrunk to this range has made that child on the way.
pub spec fn has_made(range: HashRange, child: PartitionId) -> Bool {
  child > 0 and parent_id(child) == range.id and first_depth(child) <= range.depth
}

// Whether the partition has this hash when it's made.
pub spec fn starts_with(id: PartitionId, hash: u64) -> Bool { id_at(hash, first_depth(id)) == id }

pub proof fn a_split_makes_one_child(range: HashRange) {
  require range.depth < deepest

  spec made = range.upper_half().id
  claim made > range.id, parent_id(made) == range.id, first_depth(made) == range.depth + 1
  claim every child: PartitionId {
    has_made(range.lower_half(), child) == (has_made(range, child) or child == made)
  }
}

pub proof fn a_guess_starts_with_its_hash(hash: u64, depth: Depth) {
  claim starts_with(id_at(hash, depth), hash)
}

// Returns the child that took a hash away from this range.
pub spec fn heir(range: HashRange, hash: u64) -> PartitionId {
  opaque

  require starts_with(range.id, hash), not range.covers(hash)
  decreases range.depth
  claim has_made(range, result), starts_with(result, hash)

  if id_at(hash, range.depth - 1) == range.id { return id_at(hash, range.depth) }
  heir(HashRange { id: range.id, depth: range.depth - 1 }, hash)
}

// Of two partitions that a hash passes through, the later descends from the earlier.
pub proof fn a_hash_passes_from_parent_to_child(
  earlier: PartitionId,
  later: PartitionId,
  hash: u64,
) {
  require starts_with(earlier, hash), starts_with(later, hash), earlier < later

  claim starts_with(parent_id(later), hash), earlier <= parent_id(later)
}

pub proof fn a_range_has_what_no_child_took(range: HashRange, hash: u64) {
  require range.covers(hash)

  claim starts_with(range.id, hash)
  claim every child: PartitionId { not (has_made(range, child) and starts_with(child, hash)) }
}
