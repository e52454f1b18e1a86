// Proves that each step that a node can take keeps its directory sound and keeps its names.
import ../routing/family { a_split_makes_one_child, parent_id }
import ../routing/hash_range { HashRange, PartitionId, the_halves_divide }
import ../routing/layout { Place }
import ../storage/block { Name }
import ../storage/partition { Shipment, a_full_copy_has_what_is_leaving }
import ./messages { Action, Message, Messages, Reply, Request }
import ./spread { Spread, a_name_has_one_partition, basics, place_basics, transfer_basics }

// How far the transfer to a place has got. It's idle before it begins, and once the copy has
// opened.
pub spec type Stage = idle | sending(Round) | handed_over
pub spec data Round { range: HashRange, confirmed: Int, sent: Int, is_second: Bool }

pub spec fn stage(spread: Spread, target: Place) -> Stage {
  opaque

  claim if result is :sending(_) { not spread.has_reached(target) }

  if spread.has_reached(target) {
    is_unopened = spread.holder(target.id) == target.node and not spread.is_past_arrival(target)
    return if is_unopened { :handed_over } else { :idle }
  }

  if spread.held_at(spread.source_of(target.id)) is some(sender) and sender.is_sending_to(target) {
    :sending(Round {
      range: sender.leaving_range(),
      confirmed: sender.confirmed(),
      sent: sender.sent(),
      is_second: sender.is_in_second_round(),
    })
  } else {
    :idle
  }
}

// Only this node's share has changed.
pub spec fn differs_at(was: Spread, now: Spread, number: Size) -> Bool {
  was.roster == now.roster
    and was.directory == now.directory
    and number < was.shares.size
    and now.shares[number].is_sound(was.roster)
    and now.shares[number].is_same_share(was.shares[number])
    and every other in 0..was.shares.size {
      other == number or identical(now.shares[other], was.shares[other])
    }
}

// The directory is still sound, nothing has been undone, and no old message has become harmful.
pub spec fn is_safe_step(was: Spread, now: Spread) -> Bool {
  now.is_sound()
    and (every id: PartitionId { was.holder(id) <= now.holder(id) })
    and (every place: Place { now.leads_on(place) or not was.leads_on(place) })
    and (every place: Place { now.is_past_arrival(place) or not was.is_past_arrival(place) })
    and every message: Message { now.allows(message) or not was.allows(message) }
}

pub spec fn has_same_names(was: Spread, now: Spread) -> Bool {
  every name: Name { now.value_of(name) == was.value_of(name) }
}

// This transfer has got no further, unless this node has just begun it.
pub spec fn stays_or_begins(was: Spread, now: Spread, number: Size, target: Place) -> Bool {
  opaque

  source = now.source_of(target.id)
  stage(now, target) == stage(was, target)
    or (stage(was, target) is :idle
      and source.node == number
      and now.is_sending(source, target)
      and not was.is_sending(source, target))
}

pub proof fn all_basics(spread: Spread) {
  require spread.is_sound()

  claim every number in 0..spread.shares.size { spread.fits(spread.shares[number], number) }
  claim spread.has_true_maps()
}

// A node has only learned of places that partitions have been at.
pub proof fn hearsay_moves_nothing(was: Spread, now: Spread, number: Size) {
  require was.is_sound(), differs_at(was, now, number)
  require every id: PartitionId {
    last = now.shares[number].map.last_node(id)
    last == was.shares[number].map.last_node(id)
      or (last > was.shares[number].map.last_node(id) and was.leads_on(Place { id, node: last }))
  }

  claim every id: PartitionId { now.holder(id) == was.holder(id) }
  claim every place: Place { now.leads_on(place) or not was.leads_on(place) }
  claim now.has_true_maps()
}

// A node has given some names up, which takes their partition to this place.
proof fn giving_up_moves_one(was: Spread, now: Spread, source: Place, target: Place) {
  require was.is_sound(), differs_at(was, now, source.node), was.is_sending(source, target)
  require now.shares[source.node].map.has_gained(was.shares[source.node].map, target)

  claim every id: PartitionId {
    now.holder(id) == if id == target.id { target.node } else { was.holder(id) }
  }

  claim every place: Place { now.leads_on(place) or not was.leads_on(place) }
  claim now.leads_on(target), now.has_true_maps()

  transfer_basics(was, source, target)
  prove was.has_true_maps()
}

proof fn the_parts_are_sound(was: Spread, now: Spread, number: Size) {
  require was.is_sound(), differs_at(was, now, number), now.has_true_maps()
  require every id: PartitionId { now.agrees_with_parent(id) }
  require every place: Place { now.is_in_step(place) }

  claim now.is_sound()
}

// What's at this place is unchanged, or is the partition itself, which is open and carries on.
pub spec fn is_steady(was: Spread, now: Spread, place: Place) -> Bool {
  is_holder = was.holder(place.id) == place.node
  is_holder == (now.holder(place.id) == place.node)
    and (identical(now.held_at(place), was.held_at(place))
      or (is_holder
        and was.held_at(place) is some(earlier)
        and now.held_at(place) is some(later)
        and later.is_open()
        and later.carries_on(earlier)))
}

spec fn forgets_nothing(was: Spread, now: Spread) -> Bool {
  was.shares.size <= now.shares.size and every number in 0..was.shares.size {
    now.shares[number].node == was.shares[number].node and every id: PartitionId {
      was.shares[number].map.last_node(id) <= now.shares[number].map.last_node(id)
    }
  }
}

pub proof fn a_steady_place_stays_in_step(was: Spread, now: Spread, place: Place) {
  require was.is_sound(), forgets_nothing(was, now), is_steady(was, now, place)
  require if was.held_at(place)?.source is some(source) {
    not was.is_sending(source, place) or is_steady(was, now, source)
  }

  require if was.held_at(place)?.destination() is some(target) {
    was.held_at(target) is none or now.held_at(target) is not none
  }

  claim now.is_in_step(place)

  place_basics(was, place)
  if was.held_at(place)?.source is some(source) { transfer_basics(was, source, place) }
  unfold now.is_in_step(place)
}

// A message stays harmless if its target is steady, and so is any source that's still sending
// there.
pub proof fn a_steady_message_stays_allowed(was: Spread, now: Spread, message: Message) {
  require was.is_sound(), forgets_nothing(was, now), was.allows(message)
  require now.roster.grew_from(was.roster), now.directory == was.directory
  require every place: Place { now.leads_on(place) or not was.leads_on(place) }
  require was.holder(message.target.id) <= now.holder(message.target.id)
  require is_steady(was, now, message.target)
    or (was.is_past_arrival(message.target) and now.is_past_arrival(message.target))
  require not was.is_sending(message.source, message.target) or is_steady(was, now, message.source)

  claim now.allows(message)

  transfer_basics(was, message.source, message.target)
  unfold was.allows(message)
}

// A transfer is at a stage if any partition is sending to its target.
pub proof fn a_sender_sets_the_stage(spread: Spread, source: Place, target: Place) {
  require spread.is_sound()

  claim if spread.held_at(source) is some(sender) and sender.is_sending_to(target) {
    stage(spread, target) == :sending(Round {
      range: sender.leaving_range(),
      confirmed: sender.confirmed(),
      sent: sender.sent(),
      is_second: sender.is_in_second_round(),
    })
  }

  transfer_basics(spread, source, target)
}

proof fn a_steady_transfer_stays(was: Spread, now: Spread, number: Size, target: Place) {
  spec source = was.source_of(target.id)

  require was.is_sound(), now.is_sound(), differs_at(was, now, number)
  require not was.is_sending(source, target) or is_steady(was, now, source)
  require (was.holder(target.id) == target.node and not was.is_past_arrival(target))
    == (now.holder(target.id) == target.node and not now.is_past_arrival(target))

  claim stays_or_begins(was, now, number, target)

  a_sender_sets_the_stage(now, source, target)
  transfer_basics(was, now.source_of(target.id), target)
}

// A node opens a partition that has been handed over, or answers a request from one.
pub proof fn using_is_safe(was: Spread, now: Spread, used: Place) {
  require was.is_sound(), differs_at(was, now, used.node), was.holder(used.id) == used.node
  require now.shares[used.node].has_used(was.shares[used.node], used.id)

  claim is_safe_step(was, now), now.is_past_arrival(used)
  claim every target: Place {
    (target == used and not was.is_past_arrival(used))
      or stays_or_begins(was, now, used.node, target)
  }

  claim every name: Name {
    now.value_of(name)
      == if was.owner(name.hash) == used.id {
        now.shares[used.node].value_of(used.id, name)
      } else {
        was.value_of(name)
      }
  }

  hearsay_moves_nothing(was, now, used.node)
  prove every place: Place {
    place == used or identical(now.held_at(place), was.held_at(place))
  }

  carrying_on_is_safe(was, now, used.node)
}

pub proof fn carrying_on_is_safe(was: Spread, now: Spread, number: Size) {
  require was.is_sound(), differs_at(was, now, number), forgets_nothing(was, now)
  require now.has_true_maps(), every id: PartitionId { now.holder(id) == was.holder(id) }
  require every place: Place { now.leads_on(place) or not was.leads_on(place) }
  require every place: Place { is_steady(was, now, place) }

  claim is_safe_step(was, now), every hash: u64 { now.owner(hash) == was.owner(hash) }
  claim every target: Place {
    (was.held_at(target) is some(held)
        and not held.is_open()
        and now.is_past_arrival(target)
        and not identical(now.held_at(target), was.held_at(target)))
      or stays_or_begins(was, now, number, target)
  } by {
    prove is_steady(was, now, target)
    a_steady_transfer_stays(was, now, number, target)
  }

  prove every id: PartitionId { now.agrees_with_parent(id) } by {
    basics(was, id)
    prove is_steady(was, now, was.place_of(parent_id(id)))
  }

  prove every place: Place { now.is_in_step(place) } by {
    a_steady_place_stays_in_step(was, now, place)
  }

  the_parts_are_sound(was, now, number)
  prove every message: Message { now.allows(message) or not was.allows(message) } by {
    a_steady_message_stays_allowed(was, now, message)
  }
}

proof fn storing_is_safe(
  was: Spread,
  now: Spread,
  message: Message,
  shipment: Shipment,
  children: List<Place>,
) {
  spec target = message.target

  require was.is_sound(), differs_at(was, now, target.node), not was.is_past_arrival(target)
  require was.allows(message), identical(message.body, :shipment(shipment, children))
  require now.shares[target.node].has_stored(
    was.shares[target.node],
    message.source,
    shipment,
    children,
  )

  claim is_safe_step(was, now), has_same_names(was, now)
  claim every other: Place { stage(now, other) == stage(was, other) }

  unfold was.allows(message)
  hearsay_moves_nothing(was, now, target.node)
  prove forgets_nothing(was, now)
  place_basics(was, target)
  transfer_basics(was, message.source, target)
  prove every place: Place {
    place == target or identical(now.held_at(place), was.held_at(place))
  }

  prove if was.holder(target.id) == target.node {
    identical(
      now.shares[target.node].blocks_of(target.id),
      was.shares[target.node].blocks_of(target.id),
    )
  }

  prove every id: PartitionId { now.agrees_with_parent(id) } by { basics(was, id) }
  prove now.is_in_step(target)
  prove every place: Place { now.is_in_step(place) } by {
    a_steady_place_stays_in_step(was, now, place)
  }

  the_parts_are_sound(was, now, target.node)
  prove every other: Message { now.allows(other) or not was.allows(other) } by {
    if other.target != target { a_steady_message_stays_allowed(was, now, other) }
  }

  prove every hash: u64 { now.owner(hash) == was.owner(hash) }
  prove if was.holder(target.id) == target.node {
    now.shares[target.node].keeps_names(was.shares[target.node], target.id)
  }
}

// Whether a copy has every block that its source has sent.
spec fn has_caught_up(spread: Spread, source: Place, target: Place) -> Bool {
  spread.held_at(source) is some(sender)
    and sender.is_sending_to(target)
    and spread.held_at(target) is some(arrived)
    and arrived.kept().size == sender.sent()
}

// No other transfer has got further, though this node may have begun some.
pub spec fn advances_only(was: Spread, now: Spread, number: Size, target: Place) -> Bool {
  every other: Place { other == target or stays_or_begins(was, now, number, other) }
}

proof fn a_second_round_is_safe(was: Spread, now: Spread, source: Place, target: Place) {
  require was.is_sound(), differs_at(was, now, source.node), has_caught_up(was, source, target)
  require now.shares[source.node].has_begun_second_round(was.shares[source.node], source.id)

  claim is_safe_step(was, now),
    has_same_names(was, now),
    advances_only(was, now, source.node, target)

  hearsay_moves_nothing(was, now, source.node)
  prove forgets_nothing(was, now)
  transfer_basics(was, source, target)
  prove every place: Place {
    place == source or identical(now.held_at(place), was.held_at(place))
  }

  prove every id: PartitionId { now.agrees_with_parent(id) } by { basics(was, id) }
  prove now.is_in_step(source), now.is_in_step(target)
  prove every place: Place { now.is_in_step(place) } by {
    a_steady_place_stays_in_step(was, now, place)
  }

  the_parts_are_sound(was, now, source.node)
  prove every message: Message { now.allows(message) or not was.allows(message) } by {
    if message.target != target or message.source != source {
      a_steady_message_stays_allowed(was, now, message)
    }
  }

  prove every other: Place {
    other == target or stays_or_begins(was, now, source.node, other)
  } by {
    a_steady_transfer_stays(was, now, source.node, other)
  }

  prove every hash: u64 { now.owner(hash) == was.owner(hash) }
}

proof fn a_copy_is_ready(spread: Spread, source: Place, target: Place) {
  require spread.is_sound(), has_caught_up(spread, source, target)

  claim if spread.held_at(source) is some(sender) and sender.sent() == sender.leaving().size {
    spread.held_at(target) is some(arrived)
      and arrived.is_sound()
      and arrived.range == sender.leaving_range()
      and every name: Name {
        arrived.value_of(name)
          == if arrived.range.covers(name.hash) { sender.value_of(name) } else { none }
      }
  }

  transfer_basics(spread, source, target)
  if spread.held_at(source) is some(sender)
      and spread.held_at(target) is some(arrived)
      and sender.sent() == sender.leaving().size {
    a_full_copy_has_what_is_leaving(sender, arrived)
  }
}

// What's common to the ends of all transfers, once their own two places are known to be in step.
proof fn handing_over_is_safe(was: Spread, now: Spread, source: Place, target: Place) {
  require was.is_sound(), differs_at(was, now, source.node), has_caught_up(was, source, target)
  require now.shares[source.node].map.has_gained(was.shares[source.node].map, target)
  require every place: Place {
    place == source or place == target or identical(now.held_at(place), was.held_at(place))
  }

  require now.is_in_step(source), now.is_in_step(target), now.is_past_arrival(source)
  require now.held_at(target) is some(arrived)
    and (arrived.is_open() or identical(now.held_at(target), was.held_at(target)))
  require every id: PartitionId { now.agrees_with_parent(id) }

  claim is_safe_step(was, now), advances_only(was, now, source.node, target)

  giving_up_moves_one(was, now, source, target)
  prove forgets_nothing(was, now)
  transfer_basics(was, source, target)
  prove every place: Place { now.is_in_step(place) } by {
    transfer_basics(was, place, source)
    a_steady_place_stays_in_step(was, now, place)
  }

  the_parts_are_sound(was, now, source.node)
  prove every message: Message { now.allows(message) or not was.allows(message) } by {
    if message.target == target {
      transfer_basics(was, message.source, target)
    } else {
      a_steady_message_stays_allowed(was, now, message)
    }
  }

  prove every other: Place {
    other == target or stays_or_begins(was, now, source.node, other)
  } by {
    a_steady_transfer_stays(was, now, source.node, other)
  }
}

proof fn splitting_is_safe(was: Spread, now: Spread, parent: Place, child: Place) {
  require was.is_sound(), differs_at(was, now, parent.node), has_caught_up(was, parent, child)
  require now.shares[parent.node].has_split(was.shares[parent.node], parent.id, child)

  claim is_safe_step(was, now),
    has_same_names(was, now),
    advances_only(was, now, parent.node, child)

  giving_up_moves_one(was, now, parent, child)
  transfer_basics(was, parent, child)
  a_copy_is_ready(was, parent, child)
  if was.held_at(parent) is some(whole) {
    a_split_makes_one_child(whole.range)
    the_halves_divide(whole.range)
  }

  prove every place: Place {
    place == parent or place == child or identical(now.held_at(place), was.held_at(place))
  }

  prove child.node == parent.node or identical(now.held_at(child), was.held_at(child))
  prove was.shares[parent.node].node == parent.node by { all_basics(was) }
  prove every id: PartitionId { now.agrees_with_parent(id) } by { basics(was, id) }
  prove now.is_in_step(parent), now.is_in_step(child)
  handing_over_is_safe(was, now, parent, child)
  prove every name: Name { now.value_of(name) == was.value_of(name) } by {
    a_name_has_one_partition(was, name, was.owner(name.hash))
    a_name_has_one_partition(now, name, was.owner(name.hash))
    a_name_has_one_partition(now, name, child.id)
  }
}

proof fn moving_is_safe(was: Spread, now: Spread, source: Place, target: Place) {
  require was.is_sound(), differs_at(was, now, source.node), has_caught_up(was, source, target)
  require target.id == source.id, now.shares[source.node].has_moved(was.shares[source.node], target)

  claim is_safe_step(was, now),
    has_same_names(was, now),
    advances_only(was, now, source.node, target)

  // A move changes no partition's range.
  claim every id: PartitionId { now.partition(id)?.range == was.partition(id)?.range }

  giving_up_moves_one(was, now, source, target)
  transfer_basics(was, source, target)
  a_copy_is_ready(was, source, target)
  prove every place: Place {
    place == source or identical(now.held_at(place), was.held_at(place))
  }

  prove was.shares[source.node].node == source.node
  prove every id: PartitionId {
    id == source.id or identical(now.partition(id), was.partition(id))
  }

  prove identical(now.partition(source.id), was.held_at(target))
  prove every id: PartitionId { now.agrees_with_parent(id) }
  handing_over_is_safe(was, now, source, target)
  prove every hash: u64 { now.owner(hash) == was.owner(hash) }
}

pub proof fn a_node_sends_what_is_allowed(spread: Spread, number: Size) {
  require spread.is_sound(), number < spread.shares.size

  claim every message: Message {
    if spread.shares[number].could_send(message) {
      message.directory == spread.directory and spread.allows(message)
    }
  } by {
    all_basics(spread)
    basics(spread, message.target.id)
    place_basics(spread, message.target)
    transfer_basics(spread, message.source, message.target)
    unfold spread.shares[number].could_send(message)
    unfold spread.allows(message)
  }
}

pub proof fn a_node_is_ready_for_what_is_allowed(spread: Spread, message: Message) {
  require spread.is_sound(), spread.allows(message)

  spec source = message.source
  spec target = message.target
  claim message.node() < spread.shares.size
  claim spread.shares[message.node()].is_ready_for(message, spread.roster)
  claim if message.body is :receipt(end)
      and spread.shares[source.node].is_confirmed_by(source, target, end) {
    has_caught_up(spread, source, target)
  }

  claim if message.body is :handed_over and spread.held_at(target) is not none {
    spread.holder(target.id) == target.node
  }

  unfold spread.allows(message)
  all_basics(spread)
  basics(spread, target.id)
  transfer_basics(spread, source, target)
  place_basics(spread, target)
  if spread.held_at(target)?.source is some(sender) { transfer_basics(spread, sender, target) }
  if has_caught_up(spread, source, target) { a_copy_is_ready(spread, source, target) }
}

// A node has received an allowed message, and done what `Share.receive` claims.
pub spec fn is_delivery(was: Spread, now: Spread, message: Message, outbox: Messages) -> Bool {
  was.is_sound()
    and was.allows(message)
    and differs_at(was, now, message.node())
    and now.shares[message.node()].has_received(was.shares[message.node()], message, outbox)
}

pub proof fn receiving_is_safe(was: Spread, now: Spread, message: Message, outbox: Messages) {
  require is_delivery(was, now, message, outbox)

  spec number = message.node()
  claim is_safe_step(was, now),
    has_same_names(was, now),
    advances_only(was, now, number, message.target)
  claim if message.body is :shipment(_, _) {
    stage(now, message.target) == stage(was, message.target)
  }

  a_node_is_ready_for_what_is_allowed(was, message)
  if identical(now.shares[number], was.shares[number]) {
    // The message changed nothing, as when it's a repeat.
    prove identical(now, was)
  } else if message.body is :shipment(shipment, children) {
    storing_is_safe(was, now, message, shipment, children)
  } else if message.body is :handed_over {
    using_is_safe(was, now, message.target)
  } else if not now.shares[number].map.has_heard_of(message.target) {
    a_second_round_is_safe(was, now, message.source, message.target)
  } else if message.target.id == message.source.id {
    moving_is_safe(was, now, message.source, message.target)
  } else {
    splitting_is_safe(was, now, message.source, message.target)
  }
}

// What a reply says about the directory that gave it.
pub spec fn is_true_reply(spread: Spread, request: Request, reply: Reply) -> Bool {
  owner = spread.owner(request.hash)
  is_from_owner = request.guess.node == spread.holder(owner)
  match reply {
    :previous(value) => is_from_owner and value == spread.value_of(request.full_name())
    :page(_) => is_from_owner and request.action == :list
    :redirect(map) => map.is_for(spread.roster.layout, spread.directory)
      and spread.is_true_map(map)
      and map.has_heard_of(request.guess)
      and map.guess(request.hash) != request.guess
    :frozen => request.action.can_be_held_up()
      and spread.partition(owner) is some(found)
      and found.is_frozen(request.hash)
    :not_open => not spread.is_past_arrival(request.guess)
  }
}

// Only the name that was asked about has changed, and only if the reply has its earlier value.
pub spec fn has_applied(
  was: Spread,
  now: Spread,
  asked: Name,
  action: Action,
  reply: Reply,
) -> Bool {
  every name: Name {
    now.value_of(name)
      == if name == asked and reply is :previous(_) {
        action.applied_to(was.value_of(name))
      } else {
        was.value_of(name)
      }
  }
}

pub proof fn answering_is_safe(was: Spread, now: Spread, request: Request, reply: Reply) {
  spec number = request.guess.node

  require was.is_sound(), differs_at(was, now, number)
  require now.shares[number].has_answered(was.shares[number], was.roster, request, reply)

  claim is_safe_step(was, now), every target: Place { stays_or_begins(was, now, number, target) }
  claim is_true_reply(was, request, reply), reply is :previous(_) | :page(_) or identical(now, was)
  claim has_applied(was, now, request.full_name(), request.action, reply)

  asked = was.shares[number]
  used = Place { id: asked.map.guess(request.hash).id, node: number }
  place_basics(was, used)
  if asked.is_open(used.id) { a_name_has_one_partition(was, request.full_name(), used.id) }
  if reply is :previous(_) | :page(_) {
    using_is_safe(was, now, used)
  } else {
    prove identical(now, was)
  }
}
