// One directory as it's spread over all the nodes, and what's true of it between any two steps.
// No node can see this much. It's only here for proofs.
import ../routing/family {
  a_guess_starts_with_its_hash, a_hash_passes_from_parent_to_child, a_range_has_what_no_child_took,
  a_split_makes_one_child, first_depth, heir, parent_id, starts_with,
}
import ../routing/hash_range { Depth, PartitionId, deepest, id_at, ids_grow_with_depth }
import ../routing/layout { DirectoryId, Layout }
import ../routing/roster { placed }
import ../storage/block { Block, Name }
import ../storage/partition { Partition, is_copy, names_stay_in_range }
import ./messages { Body, Message }
import ./pages { has_true_hash }
import ./share { Share, addressee, child_in }

pub spec data Spread { layout: Layout, directory: DirectoryId, home: Size, shares: List<Share> }
  where shares.size == layout.node_count

pub spec fn Spread.node_for(self, id: PartitionId) -> Size { placed(id, @home, @layout.node_count) }
pub spec fn Spread.share_for(self, id: PartitionId) -> Share { @shares[@node_for(id)] }

pub spec fn Spread.partition(self, id: PartitionId) -> Partition? {
  @share_for(id).partitions.get(id)
}

spec fn Spread.blocks_of(self, id: PartitionId) -> [Block] { @share_for(id).blocks_of(id) }

// A partition is made when its parent gives its names up, and open once its own node knows that.
pub spec fn Spread.is_made(self, id: PartitionId) -> Bool {
  id == 0 or @share_for(parent_id(id)).has_handed_over(id)
}

pub spec fn Spread.is_open(self, id: PartitionId) -> Bool { @share_for(id).map.knows(id) }

// Each node is sound, no node's map is false, and each copy agrees with its parent.
pub spec fn Spread.is_sound(self) -> Bool {
  opaque

  (every number in 0..@shares.size { @fits(@shares[number], number) })
    and (every number in 0..@shares.size {
      every id: PartitionId { @is_made(id) or not @shares[number].map.knows(id) }
    })
    and every id: PartitionId { @is_in_step(id) }
}

pub spec fn Spread.fits(self, member: Share, number: Int) -> Bool {
  member.layout == @layout
    and member.directory == @directory
    and member.home == @home
    and member.node == number
    and member.is_sound()
}

pub spec fn Spread.is_in_step(self, id: PartitionId) -> Bool {
  if @is_made(id) { return @partition(id) is some(made) and made.is_sound() }
  if @partition(parent_id(id)) is some(parent) and parent.is_splitting_to(id) {
    arrived = @blocks_of(id)
    is_copy(arrived, parent.leaving(), 0)
      and (arrived.size == parent.confirmed() or arrived.size == parent.sent())
  } else {
    @partition(id) is none
  }
}

// Whether a message can arrive now, or at any later time, and do no harm.
pub spec fn Spread.allows(self, message: Message) -> Bool {
  opaque

  child = child_in(message.body)
  child > 0
    and message.node == @node_for(addressee(message.body))
    and (@is_open(child) or match message.body {
      :shipment(shipment) => @has_arrived(child, shipment.end())
        or (@partition(parent_id(child)) is some(parent) and parent.is_waiting_on(shipment))
      :receipt(receipt) => @has_arrived(child, receipt.end)
      :handed_over(_) => @is_made(child)
    })
}

spec fn Spread.has_arrived(self, id: PartitionId, block_count: Int) -> Bool {
  @partition(id) is not none and block_count <= @blocks_of(id).size
}

// The last partition that a hash has moved to.
pub spec fn Spread.owner(self, hash: u64) -> PartitionId {
  opaque

  claim @is_made(result), starts_with(result, hash)
  claim every id: PartitionId {
    if @is_made(id) and starts_with(id, hash) { id <= result }
  }

  @owner_down_to(hash, deepest)
}

spec fn Spread.owner_down_to(self, hash: u64, depth: Depth) -> PartitionId {
  claim @is_made(result), starts_with(result, hash)
  claim every above in 0..=depth {
    if @is_made(id_at(hash, above)) { id_at(hash, above) <= result }
  }

  proof a_guess_starts_with_its_hash(hash, depth)
  prove every above in 0..=depth { id_at(hash, above) <= id_at(hash, depth) } by {
    ids_grow_with_depth(hash, above, depth)
  }

  if @is_made(id_at(hash, depth)) { id_at(hash, depth) } else { @owner_down_to(hash, depth - 1) }
}

// A name's value, going by the records in its owner's blocks.
pub spec fn Spread.value_of(self, name: Name) -> u64? {
  opaque

  id = @owner(name.hash)
  @share_for(id).value_of(id, name)
}

pub spec fn Spread.has_true_hashes(self) -> Bool {
  opaque

  every name: Name {
    @value_of(name) is none or has_true_hash(name, @layout, @directory)
  }
}

// Of the partitions that have been made, exactly one has a name's hash in its range, and no other
// has the name in its blocks.
pub proof fn a_name_has_one_partition(spread: Spread, name: Name, id: PartitionId) {
  require spread.is_sound(), spread.is_made(id)

  claim spread.partition(id) is some(found)
    and found.range.covers(name.hash) == (id == spread.owner(name.hash))
    and found.value_of(name)
      == if id == spread.owner(name.hash) { spread.value_of(name) } else { none }

  a_hash_has_one_owner(spread, name.hash, id)
  if spread.partition(id) is some(found) { names_stay_in_range(found, name) }
}

proof fn a_hash_has_one_owner(spread: Spread, hash: u64, id: PartitionId) {
  require spread.is_sound(), spread.is_made(id)

  claim spread.partition(id) is some(found)
    and found.is_sound()
    and found.range.covers(hash) == (id == spread.owner(hash))

  basics(spread, id)
  if spread.partition(id) is some(found) {
    if found.range.covers(hash) {
      none_is_later(spread, id, spread.owner(hash), hash)
    } else if starts_with(id, hash) {
      prove spread.is_made(heir(found.range, hash))
    }
  }
}

proof fn none_is_later(spread: Spread, id: PartitionId, other: PartitionId, hash: u64) {
  require spread.is_sound(), spread.partition(id) is some(found) and found.range.covers(hash)
  require spread.is_made(other), starts_with(other, hash)
  decreases other

  claim other <= id

  basics(spread, id)
  basics(spread, parent_id(other))
  if id < other and spread.partition(id) is some(found) {
    a_range_has_what_no_child_took(found.range, hash)
    a_hash_passes_from_parent_to_child(id, other, hash)
    none_is_later(spread, id, parent_id(other), hash)
  }
}

// What `is_sound` says about one partition.
pub proof fn basics(spread: Spread, id: PartitionId) {
  require spread.is_sound()

  claim spread.fits(spread.share_for(id), spread.node_for(id)), spread.is_in_step(id)
  claim spread.is_made(id) == spread.share_for(parent_id(id)).map.knows(id)
  claim spread.is_made(id) or not spread.is_open(id)
  claim if spread.partition(id) is some(found) {
    found.range.id == id
      and if spread.is_open(id) {
        found.is_sound()
      } else {
        found.range.depth == first_depth(id) and not found.is_splitting()
      }
  }
}

pub proof fn an_unused_directory_is_sound(spread: Spread) {
  require every number in 0..spread.shares.size {
    spread.fits(spread.shares[number], number) and spread.shares[number].is_unused()
  }

  claim spread.is_sound()
  claim every name: Name { spread.value_of(name) is none }
}
