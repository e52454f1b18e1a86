// Proves that adding nodes keeps a directory sound and keeps its names, and that all it begins is
// moves to the new nodes. steps.stet covers the rest of each move.
import ../routing/hash_range { PartitionId }
import ../routing/layout { Place }
import ../storage/block { Name }
import ./messages { Message }
import ./spread { Spread, basics, place_basics }
import ./steps {
  a_steady_message_stays_allowed, a_steady_place_stays_in_step, all_basics, carrying_on_is_safe,
  differs_at, has_same_names, hearsay_moves_nothing, is_safe_step, is_steady, stage,
  stays_or_begins,
}

// What an addition does to a directory, at the moment of the call.
pub spec fn is_only_sent_on(was: Spread, now: Spread) -> Bool {
  opaque

  every id: PartitionId {
    now.holder(id) == was.holder(id) and is_sent_on(was, now, id)
  }
}

// The partition has kept its range, and has begun no split. Any move that it has begun is to a new
// node. That's only said if it has names, since `is_placed` says nothing of an empty one.
spec fn is_sent_on(was: Spread, now: Spread, id: PartitionId) -> Bool {
  earlier = was.partition(id) else return true
  later = now.partition(id) else return false
  if later.range != earlier.range { return false }
  if later.destination() == earlier.destination() { return true }
  not earlier.is_sending()
    and later.destination() is some(target)
    and target.id == id
    and (target.node >= was.shares.size or earlier.name_count() == 0)
}

// There are more nodes, and nothing else has happened.
pub spec fn has_only_added_nodes(was: Spread, now: Spread) -> Bool {
  now.roster.grew_from(was.roster)
    and now.directory == was.directory
    and is_safe_step(was, now)
    and has_same_names(was, now)
    and (every number in 0..was.shares.size { identical(now.shares[number], was.shares[number]) })
    and (every id: PartitionId { now.holder(id) == was.holder(id) })
    and every target: Place { stage(now, target) == stage(was, target) }
}

pub proof fn growing_is_safe(was: Spread, now: Spread) {
  require was.is_sound(), now.roster.grew_from(was.roster), now.directory == was.directory
  require every number in 0..was.shares.size { identical(now.shares[number], was.shares[number]) }
  require every number in was.shares.size..now.shares.size { now.is_new(number) }

  claim has_only_added_nodes(was, now)

  all_basics(was)
  prove was.roster.target(was.directory, 0) < was.shares.size
  prove every number in 0..now.shares.size { now.fits(now.shares[number], number) }
  prove every id: PartitionId { now.holder(id) == was.holder(id) }
  prove every place: Place { identical(now.held_at(place), was.held_at(place)) }
  prove every place: Place { now.is_past_arrival(place) == was.is_past_arrival(place) }
  prove every place: Place { now.leads_on(place) or not was.leads_on(place) }
  prove every id: PartitionId { now.agrees_with_parent(id) }
  prove every place: Place { now.is_in_step(place) } by {
    a_steady_place_stays_in_step(was, now, place)
  }

  prove now.is_sound()

  // No place has changed, so each message is as harmless as it was.
  prove every message: Message { now.allows(message) or not was.allows(message) } by {
    a_steady_message_stays_allowed(was, now, message)
  }

  prove every hash: u64 { now.owner(hash) == was.owner(hash) }
}

pub proof fn beginning_moves_is_safe(was: Spread, now: Spread, number: Size) {
  require was.is_sound(), differs_at(was, now, number)
  require now.shares[number].has_only_begun_moves(was.shares[number], was.roster)

  claim is_safe_step(was, now), has_same_names(was, now)
  claim every target: Place { stays_or_begins(was, now, number, target) }

  unfold now.shares[number].has_only_begun_moves(was.shares[number], was.roster)
  hearsay_moves_nothing(was, now, number)
  prove every place: Place { is_steady(was, now, place) } by { place_basics(was, place) }
  carrying_on_is_safe(was, now, number)
  prove every name: Name { now.value_of(name) == was.value_of(name) } by {
    prove now.shares[number].keeps_names(was.shares[number], was.owner(name.hash))
  }
}

pub proof fn an_addition_only_sends_on(was: Spread, grown: Spread, now: Spread) {
  require was.is_sound(),
    was.is_placed(),
    has_only_added_nodes(was, grown),
    now.roster == grown.roster
  require every number in 0..now.shares.size {
    now.shares[number].has_only_begun_moves(grown.shares[number], now.roster)
  }

  claim is_only_sent_on(was, now)

  prove every number in 0..now.shares.size {
    identical(now.shares[number].map, grown.shares[number].map)
  }

  prove every id: PartitionId { now.holder(id) == grown.holder(id) }
  prove every id: PartitionId { is_sent_on(was, now, id) } by {
    place = was.place_of(id)
    basics(was, id)
    place_basics(was, place)
    prove was.shares[place.node].node == place.node
      and was.shares[place.node].directory == was.directory

    prove was.shares[place.node].is_placed(id, was.roster)
    unfold now.shares[place.node].has_only_begun_moves(grown.shares[place.node], now.roster)
  }
}
