// One directory as it's spread over all the nodes, and what's true of it between any two steps.
// No node can see this much. It's only here for proofs.
import ../routing/family {
  a_guess_starts_with_its_hash, a_hash_passes_from_parent_to_child, a_range_has_what_no_child_took,
  a_split_makes_one_child, has_made, heir, parent_id, starts_with,
}
import ../routing/hash_range { Depth, PartitionId, deepest, id_at, ids_grow_with_depth }
import ../routing/layout { DirectoryId, Place }
import ../routing/place_map { PlaceMap, are_children }
import ../routing/roster { Roster, first_node }
import ../storage/block { Name }
import ../storage/partition { Partition, is_copy, names_stay_in_range }
import ./messages { Message }
import ./pages { has_true_hash }
import ./share { Share }

pub spec data Spread { roster: Roster, directory: DirectoryId, shares: List<Share> }
  where shares.size == roster.node_count()

// The node that has a partition now, or -1 if it hasn't been made. A node's map gains a place at
// the moment when it gives the names up, so that's the latest place that any node knows of.
pub spec fn Spread.holder(self, id: PartitionId) -> Int {
  opaque

  claim -1 <= result <= Size.largest(), id > 0 or result >= 0
  claim every number in 0..@shares.size { @shares[number].map.last_node(id) <= result }
  claim @shares[@best_informed(id, @shares.size)].map.last_node(id) == result

  @shares[@best_informed(id, @shares.size)].map.last_node(id)
}

// Which of the first `count` nodes knows the latest place of a partition.
spec fn Spread.best_informed(self, id: PartitionId, count: Int) -> Int {
  opaque

  require 1 <= count <= @shares.size
  claim 0 <= result < count
  claim every number in 0..count {
    @shares[number].map.last_node(id) <= @shares[result].map.last_node(id)
  }

  if count == 1 { return 0 }
  best = @best_informed(id, count - 1)
  if @shares[count - 1].map.last_node(id) > @shares[best].map.last_node(id) {
    count - 1
  } else {
    best
  }
}

// A partition is made when its parent gives its names up.
pub spec fn Spread.is_made(self, id: PartitionId) -> Bool { @holder(id) >= 0 }

pub spec fn Spread.has_reached(self, place: Place) -> Bool { @holder(place.id) >= place.node }

pub spec fn Spread.place_of(self, id: PartitionId) -> Place {
  Place { id, node: max(@holder(id), 0) }
}

// Whatever a node has under an id, which may be a copy that's still arriving.
pub spec fn Spread.held_at(self, place: Place) -> Partition? {
  if place.node < @shares.size { @shares[place.node].partitions.get(place.id) } else { none }
}

pub spec fn Spread.partition(self, id: PartitionId) -> Partition? {
  if @is_made(id) { @held_at(@place_of(id)) } else { none }
}

pub spec fn Spread.is_past_arrival(self, place: Place) -> Bool {
  place.node < @shares.size and @shares[place.node].is_past_arrival(place.id)
}

pub spec fn Spread.is_sending(self, source: Place, target: Place) -> Bool {
  @held_at(source) is some(sender) and sender.is_sending_to(target)
}

pub spec fn Spread.is_known_to(self, number: Size, place: Place) -> Bool {
  number < @shares.size and @shares[number].map.has_heard_of(place)
}

// The partition is at this place, or else that node knows a later one.
pub spec fn Spread.leads_on(self, place: Place) -> Bool {
  opaque

  claim if result { place.node < @shares.size and @has_reached(place) }

  first_node(@roster.layout, @directory, place.id) <= place.node < @shares.size
    and (@holder(place.id) == place.node
      or @shares[place.node].map.last_node(place.id) > place.node)
}

pub spec fn Spread.is_true_map(self, map: PlaceMap) -> Bool {
  every id: PartitionId {
    map.last_node(id) < 0 or @leads_on(Place { id, node: map.last_node(id) })
  }
}

// Each node is sound, no node's map is false, and each copy agrees with its source.
pub spec fn Spread.is_sound(self) -> Bool {
  opaque

  (every number in 0..@shares.size { @fits(@shares[number], number) })
    and @has_true_maps()
    and (every id: PartitionId { @agrees_with_parent(id) })
    and every place: Place { @is_in_step(place) }
}

pub spec fn Spread.fits(self, member: Share, number: Int) -> Bool {
  member.directory == @directory and member.node == number and member.is_sound(@roster)
}

// That goes for a new client's map too.
pub spec fn Spread.has_true_maps(self) -> Bool {
  opaque

  @leads_on(Place { id: 0, node: first_node(@roster.layout, @directory, 0) })
    and every number in 0..@shares.size { @is_true_map(@shares[number].map) }
}

pub spec fn Spread.agrees_with_parent(self, id: PartitionId) -> Bool {
  opaque

  id == 0
    or @is_made(id) == (@partition(parent_id(id)) is some(parent) and has_made(parent.range, id))
}

// A partition is only open on its holder. Any other copy is whole and handed over, or is arriving.
pub spec fn Spread.is_in_step(self, place: Place) -> Bool {
  opaque

  is_holder = @holder(place.id) == place.node
  held = @held_at(place) else return not is_holder
  source = held.source else {
    target = held.destination() else return is_holder
    return is_holder and (held.confirmed() == 0 or @held_at(target) is not none)
  }

  if is_holder { return held.is_sound() and @is_known_to(source.node, place) }
  @held_at(source) is some(sender) and sender.is_sending_to(place) and keeps_up(held, sender)
}

pub spec fn keeps_up(arriving: Partition, sender: Partition) -> Bool {
  arriving.range == sender.leaving_range()
    and is_copy(arriving.kept(), sender.leaving(), 0)
    and (arriving.kept().size == sender.confirmed() or arriving.kept().size == sender.sent())
}

// No partition with names is putting off a move.
pub spec fn Spread.is_placed(self) -> Bool {
  opaque

  every number in 0..@shares.size { @shares[number].is_all_placed(@roster) }
}

// Whether a message can arrive now, or at any later time, and do no harm.
pub spec fn Spread.allows(self, message: Message) -> Bool {
  opaque

  source = message.source
  target = message.target
  match message.body {
    :shipment(shipment, children) => shipment.range.id == target.id
      and @roster.permits(@directory, target)
      and are_children(children, shipment.range)
      and (every child in children { @leads_on(child) })
      and (@is_past_arrival(target)
        or @has_arrived(target, shipment.end())
        or (@held_at(source) is some(sender) and sender.is_shipping(target, shipment)))
    :receipt(end) => @is_known_to(source.node, target)
      or (@is_sending(source, target) and @has_arrived(target, end))
    :handed_over => @leads_on(target)
  }
}

pub spec fn Spread.has_arrived(self, target: Place, block_count: Int) -> Bool {
  @held_at(target) is some(arriving) and block_count <= arriving.kept().size
}

// The last partition that a hash has moved to.
pub spec fn Spread.owner(self, hash: u64) -> PartitionId {
  opaque

  claim @is_made(result), starts_with(result, hash)
  claim every id: PartitionId {
    if @is_made(id) and starts_with(id, hash) { id <= result }
  }

  @owner_down_to(hash, deepest)
}

spec fn Spread.owner_down_to(self, hash: u64, depth: Depth) -> PartitionId {
  claim @is_made(result), starts_with(result, hash)
  claim every above in 0..=depth {
    if @is_made(id_at(hash, above)) { id_at(hash, above) <= result }
  }

  proof a_guess_starts_with_its_hash(hash, depth)
  prove every above in 0..=depth { id_at(hash, above) <= id_at(hash, depth) } by {
    ids_grow_with_depth(hash, above, depth)
  }

  if @is_made(id_at(hash, depth)) { id_at(hash, depth) } else { @owner_down_to(hash, depth - 1) }
}

// A name's value, going by the records in its owner's blocks.
pub spec fn Spread.value_of(self, name: Name) -> u64? {
  opaque

  (try @partition(@owner(name.hash))).value_of(name)
}

pub spec fn Spread.has_true_hashes(self) -> Bool {
  opaque

  every name: Name {
    @value_of(name) is none or has_true_hash(name, @roster.layout, @directory)
  }
}

// Of the partitions that have been made, exactly one has a name's hash in its range, and no other
// has the name in its blocks.
pub proof fn a_name_has_one_partition(spread: Spread, name: Name, id: PartitionId) {
  require spread.is_sound(), spread.is_made(id)

  claim spread.partition(id) is some(found)
    and found.range.covers(name.hash) == (id == spread.owner(name.hash))
    and found.value_of(name)
      == if id == spread.owner(name.hash) { spread.value_of(name) } else { none }

  a_hash_has_one_owner(spread, name.hash, id)
  if spread.partition(id) is some(found) { names_stay_in_range(found, name) }
}

proof fn a_hash_has_one_owner(spread: Spread, hash: u64, id: PartitionId) {
  require spread.is_sound(), spread.is_made(id)

  claim spread.partition(id) is some(found)
    and found.is_sound()
    and found.range.covers(hash) == (id == spread.owner(hash))

  basics(spread, id)
  if spread.partition(id) is some(found) {
    if found.range.covers(hash) {
      none_is_later(spread, id, spread.owner(hash), hash)
    } else if starts_with(id, hash) {
      basics(spread, heir(found.range, hash))
    }
  }
}

proof fn none_is_later(spread: Spread, id: PartitionId, other: PartitionId, hash: u64) {
  require spread.is_sound(), spread.partition(id) is some(found) and found.range.covers(hash)
  require spread.is_made(other), starts_with(other, hash)
  decreases other

  claim other <= id

  basics(spread, id)
  basics(spread, other)
  if id < other and spread.partition(id) is some(found) {
    a_range_has_what_no_child_took(found.range, hash)
    a_hash_passes_from_parent_to_child(id, other, hash)
    none_is_later(spread, id, parent_id(other), hash)
  }
}

// What `is_sound` says about one partition.
pub proof fn basics(spread: Spread, id: PartitionId) {
  require spread.is_sound()

  claim spread.holder(id) < spread.shares.size
  claim id == 0
    or spread.is_made(id)
      == (spread.partition(parent_id(id)) is some(parent) and has_made(parent.range, id))
  claim if spread.is_made(id) {
    spread.partition(id) is some(found) and found.range.id == id and found.is_sound()
  }

  place_basics(spread, spread.place_of(id))
}

// What it says about whatever is at one place.
pub proof fn place_basics(spread: Spread, place: Place) {
  require spread.is_sound()

  spec is_holder = spread.holder(place.id) == place.node
  claim spread.has_reached(place) or not spread.is_past_arrival(place)
  claim spread.held_at(place) is not none or not is_holder
  claim if spread.held_at(place) is some(held) {
    held.range.id == place.id and spread.roster.permits(spread.directory, place)
  }

  claim if spread.held_at(place) is some(held) and held.is_open() { is_holder and held.is_sound() }
  claim if spread.held_at(place) is some(held) and held.destination() is some(target) {
    held.is_open()
      and place.is_before(target)
      and spread.roster.permits(spread.directory, target)
      and (held.confirmed() == 0 or spread.held_at(target) is not none)
  }

  claim if spread.held_at(place) is some(held) and held.source is some(source) {
    if is_holder {
      held.is_sound() and spread.is_known_to(source.node, place)
    } else {
      spread.held_at(source) is some(sender)
        and sender.is_sending_to(place)
        and keeps_up(held, sender)
    }
  }

  prove spread.is_in_step(place)
}

// The only partition that can be sending this one's names: itself once it's made, or else its
// parent.
pub spec fn Spread.source_of(self, id: PartitionId) -> Place {
  @place_of(if @is_made(id) { id } else { parent_id(id) })
}

proof fn a_target_has_one_source(spread: Spread, source: Place, target: Place) {
  require spread.is_sound(), spread.is_sending(source, target)

  claim source == spread.source_of(target.id), not spread.has_reached(target)

  place_basics(spread, source)
  basics(spread, target.id)
  if spread.held_at(source) is some(sender) and target.id != source.id {
    a_split_makes_one_child(sender.range)
  }
}

// What `is_sound` says about a transfer, if it's under way.
pub proof fn transfer_basics(spread: Spread, source: Place, target: Place) {
  require spread.is_sound()

  claim if spread.held_at(source) is some(sender) and sender.is_sending_to(target) {
    sender.is_open()
      and sender.is_sound()
      and sender.range.id == source.id
      and spread.holder(source.id) == source.node
      and source == spread.source_of(target.id)
      and spread.roster.permits(spread.directory, target)
      and not spread.has_reached(target)
      and not spread.is_past_arrival(target)
      and if spread.held_at(target) is some(arriving) {
        arriving.source == source and not arriving.is_sending() and keeps_up(arriving, sender)
      } else {
        sender.confirmed() == 0
      }
  }

  if not spread.is_sending(source, target) { return }
  a_target_has_one_source(spread, source, target)
  place_basics(spread, source)
  place_basics(spread, target)
  if spread.held_at(target) is some(arriving) and arriving.source is some(other) {
    a_target_has_one_source(spread, other, target)
  }
}

// This node has had nothing to do with the directory.
pub spec fn Spread.is_new(self, number: Size) -> Bool {
  member = @shares.get(number) else return false
  member.layout == @roster.layout
    and member.directory == @directory
    and member.node == number
    and member.is_unused()
}

pub proof fn an_unused_directory_is_sound(spread: Spread) {
  require every number in 0..spread.shares.size { spread.is_new(number) }

  claim spread.is_sound()
  claim every name: Name { spread.value_of(name) is none }
  claim every place: Place {
    if spread.held_at(place) is some(held) { held.is_open() and not held.is_sending() }
  }

  home = first_node(spread.roster.layout, spread.directory, 0)
  prove every id: PartitionId {
    spread.holder(id) == if id == 0 { home } else { -1 }
  }

  prove every number in 0..spread.shares.size { spread.fits(spread.shares[number], number) }
  prove spread.has_true_maps()
  prove every id: PartitionId { spread.agrees_with_parent(id) }
  prove every place: Place { spread.is_in_step(place) }
}
