// Proves that each step that a node can take keeps its directory sound and keeps its names.
import ../routing/family { a_split_makes_one_child, parent_id }
import ../routing/hash_range { PartitionId }
import ../storage/block { Name }
import ../storage/partition { Receipt, Shipment, a_full_copy_has_the_upper_half, the_halves_divide }
import ./messages { Action, Message, Reply, Request }
import ./share { addressee, child_in }
import ./spread { Spread, a_name_has_one_partition, basics }

// How far the split that makes a partition has got.
pub spec type Stage = not_begun | sending(Round) | made | open
pub spec data Round { confirmed: Int, sent: Int, is_second: Bool }

pub spec fn stage(spread: Spread, id: PartitionId) -> Stage {
  if spread.is_open(id) { return :open }
  if spread.is_made(id) { return :made }
  if spread.partition(parent_id(id)) is some(parent) and parent.is_splitting_to(id) {
    :sending(Round {
      confirmed: parent.confirmed(),
      sent: parent.sent(),
      is_second: parent.is_in_second_round(),
    })
  } else {
    :not_begun
  }
}

// Only this node's share has changed.
pub spec fn differs_at(was: Spread, now: Spread, number: Size) -> Bool {
  was.layout == now.layout
    and was.directory == now.directory
    and was.home == now.home
    and number < was.shares.size
    and now.shares[number].is_sound()
    and now.shares[number].is_same_share(was.shares[number])
    and every other in 0..was.shares.size {
      other == number or identical(now.shares[other], was.shares[other])
    }
}

// The directory is still sound, nothing has been undone, and no old message has become harmful.
pub spec fn is_safe_step(was: Spread, now: Spread) -> Bool {
  now.is_sound()
    and (every id: PartitionId { now.is_made(id) or not was.is_made(id) })
    and (every id: PartitionId { now.is_open(id) or not was.is_open(id) })
    and every message: Message { now.allows(message) or not was.allows(message) }
}

pub spec fn has_same_names(was: Spread, now: Spread) -> Bool {
  every name: Name { now.value_of(name) == was.value_of(name) }
}

// No other split has got further, though some may have begun.
pub spec fn moves_only(was: Spread, now: Spread, moved: PartitionId) -> Bool {
  every id: PartitionId {
    id == moved
      or stage(now, id) == stage(was, id)
      or (stage(was, id) is :not_begun and stage(now, id) is :sending(_))
  }
}

pub proof fn all_basics(spread: Spread) {
  require spread.is_sound()

  claim every number in 0..spread.shares.size { spread.fits(spread.shares[number], number) }
  claim every number in 0..spread.shares.size {
    every id: PartitionId {
      spread.is_made(id) or not spread.shares[number].map.knows(id)
    }
  }
}

// A node opens a partition that has been made, or answers a request from one.
pub proof fn using_is_safe(was: Spread, now: Spread, used: PartitionId) {
  require was.is_sound(), differs_at(was, now, was.node_for(used)), was.is_made(used)
  require now.share_for(used).has_used(was.share_for(used), used)

  claim is_safe_step(was, now), moves_only(was, now, used), now.is_open(used)
  claim every name: Name {
    now.value_of(name)
      == if was.owner(name.hash) == used {
        now.share_for(used).value_of(used, name)
      } else {
        was.value_of(name)
      }
  }

  all_basics(was)
  basics(was, used)
  prove every id: PartitionId {
    id == used or identical(now.partition(id), was.partition(id))
  }

  prove every id: PartitionId { now.is_made(id) == was.is_made(id) }
  prove every id: PartitionId { now.is_open(id) == (id == used or was.is_open(id)) }
  prove every id: PartitionId { now.is_in_step(id) } by { basics(was, id) }
  prove now.is_sound()
  prove every message: Message { now.allows(message) or not was.allows(message) } by {
    basics(was, child_in(message.body))
  }

  prove every hash: u64 { now.owner(hash) == was.owner(hash) }
}

proof fn storing_is_safe(was: Spread, now: Spread, message: Message, shipment: Shipment) {
  require was.is_sound(),
    differs_at(was, now, was.node_for(shipment.to)),
    not was.is_open(shipment.to)
  require was.allows(message), identical(message.body, :shipment(shipment))
  require now.share_for(shipment.to).has_stored(was.share_for(shipment.to), shipment)

  claim is_safe_step(was, now), has_same_names(was, now)
  claim every id: PartitionId { stage(now, id) == stage(was, id) }

  child = shipment.to
  all_basics(was)
  basics(was, child)
  basics(was, parent_id(child))
  a_made_partition_is_not_sent(was, child)
  prove every id: PartitionId {
    id == child or identical(now.partition(id), was.partition(id))
  }

  prove every id: PartitionId { now.is_made(id) == was.is_made(id) }
  prove every id: PartitionId { now.is_open(id) == was.is_open(id) }
  prove if was.is_made(child) {
    identical(now.share_for(child).blocks_of(child), was.share_for(child).blocks_of(child))
  }

  prove now.is_in_step(child)
  prove every id: PartitionId { now.is_in_step(id) } by { basics(was, id) }
  prove now.is_sound()
  prove every other: Message { now.allows(other) or not was.allows(other) } by {
    basics(was, child_in(other.body))
  }

  prove every hash: u64 { now.owner(hash) == was.owner(hash) }
  prove if was.is_made(child) {
    now.share_for(child).keeps_names(was.share_for(child), child)
  }
}

pub proof fn a_made_partition_is_not_sent(spread: Spread, child: PartitionId) {
  claim not (spread.is_made(child) and spread.share_for(parent_id(child)).is_sending(child))
}

// Whether a new partition has every block that its parent has sent.
spec fn has_caught_up(spread: Spread, child: PartitionId) -> Bool {
  not spread.is_made(child)
    and spread.partition(parent_id(child)) is some(parent)
    and parent.is_splitting_to(child)
    and spread.partition(child) is some(arrived)
    and arrived.kept().size == parent.sent()
}

proof fn a_second_round_is_safe(was: Spread, now: Spread, child: PartitionId) {
  spec parent = parent_id(child)

  require was.is_sound(), differs_at(was, now, was.node_for(parent)), has_caught_up(was, child)
  require now.share_for(parent).has_begun_second_round(was.share_for(parent), parent)

  claim is_safe_step(was, now), has_same_names(was, now), moves_only(was, now, child)

  all_basics(was)
  basics(was, child)
  basics(was, parent)
  prove every id: PartitionId {
    id == parent or identical(now.partition(id), was.partition(id))
  }

  prove every id: PartitionId { now.is_made(id) == was.is_made(id) }
  prove every id: PartitionId { now.is_open(id) == was.is_open(id) }
  prove now.is_in_step(child)
  prove every id: PartitionId { now.is_in_step(id) } by { basics(was, id) }
  prove now.is_sound()
  prove every message: Message { now.allows(message) or not was.allows(message) } by {
    basics(was, child_in(message.body))
  }

  prove every hash: u64 { now.owner(hash) == was.owner(hash) }
}

proof fn a_copy_is_ready(spread: Spread, child: PartitionId) {
  require spread.is_sound(), has_caught_up(spread, child)

  claim if spread.partition(parent_id(child)) is some(parent)
      and parent.sent() == parent.leaving().size {
    spread.partition(child) is some(arrived)
      and arrived.is_sound()
      and arrived.range == parent.range.upper_half()
      and every name: Name {
        arrived.value_of(name)
          == if arrived.range.covers(name.hash) { parent.value_of(name) } else { none }
      }
  }

  basics(spread, child)
  basics(spread, parent_id(child))
  if spread.partition(parent_id(child)) is some(parent)
      and spread.partition(child) is some(arrived)
      and parent.sent() == parent.leaving().size {
    a_split_makes_one_child(parent.range)
    a_full_copy_has_the_upper_half(parent, arrived)
  }
}

proof fn finishing_is_safe(was: Spread, now: Spread, child: PartitionId) {
  spec parent = parent_id(child)

  require was.is_sound(), differs_at(was, now, was.node_for(parent)), has_caught_up(was, child)
  require now.share_for(parent).has_finished(was.share_for(parent), child)

  claim is_safe_step(was, now),
    has_same_names(was, now),
    moves_only(was, now, child),
    now.is_made(child)

  all_basics(was)
  basics(was, child)
  basics(was, parent)
  a_copy_is_ready(was, child)
  if was.partition(parent) is some(whole) {
    a_split_makes_one_child(whole.range)
    the_halves_divide(whole.range)
  }

  prove every id: PartitionId {
    id == parent or id == child or identical(now.partition(id), was.partition(id))
  }

  prove every id: PartitionId { now.is_made(id) == (id == child or was.is_made(id)) }
  prove every id: PartitionId { id == child or now.is_open(id) == was.is_open(id) }
  prove if now.is_open(child) {
    now.share_for(child).carries_on(was.share_for(child), child)
  } else {
    identical(now.partition(child), was.partition(child))
  }

  prove every id: PartitionId { now.is_in_step(id) } by { basics(was, id) }
  prove now.is_sound()
  prove every message: Message { now.allows(message) or not was.allows(message) } by {
    basics(was, child_in(message.body))
  }

  prove every name: Name { now.value_of(name) == was.value_of(name) } by {
    a_name_has_one_partition(was, name, was.owner(name.hash))
    a_name_has_one_partition(now, name, was.owner(name.hash))
    a_name_has_one_partition(now, name, child)
  }
}

pub proof fn a_node_sends_what_is_allowed(spread: Spread, number: Size) {
  require spread.is_sound(), number < spread.shares.size

  claim every message: Message {
    if spread.shares[number].could_send(message) { spread.allows(message) }
  } by {
    all_basics(spread)
    basics(spread, child_in(message.body))
  }
}

pub proof fn a_node_is_ready_for_what_is_allowed(spread: Spread, message: Message) {
  require spread.is_sound(), spread.allows(message)

  spec child = child_in(message.body)
  claim child > 0, message.node == spread.node_for(addressee(message.body))
  claim spread.shares[message.node].is_ready_for(message.body)
  claim if message.body is :receipt(receipt)
      and spread.shares[message.node].is_confirmed_by(receipt) {
    has_caught_up(spread, child)
  }

  basics(spread, child)
  basics(spread, parent_id(child))
  if has_caught_up(spread, child) { a_copy_is_ready(spread, child) }
}

// A node has received an allowed message, and done what `Share.receive` claims.
pub spec fn is_delivery(was: Spread, now: Spread, message: Message, outbox: [Message]) -> Bool {
  was.is_sound()
    and was.allows(message)
    and differs_at(was, now, message.node)
    and now.shares[message.node].has_received(was.shares[message.node], message.body, outbox)
}

pub proof fn receiving_is_safe(was: Spread, now: Spread, message: Message, outbox: [Message]) {
  require is_delivery(was, now, message, outbox)

  spec child = child_in(message.body)
  claim is_safe_step(was, now), has_same_names(was, now), moves_only(was, now, child)

  a_node_is_ready_for_what_is_allowed(was, message)
  if identical(now.shares[message.node], was.shares[message.node]) {
    // The message changed nothing, as when it's a repeat.
    prove identical(now, was)
  } else if message.body is :shipment(shipment) {
    storing_is_safe(was, now, message, shipment)
  } else if message.body is :handed_over(_) {
    using_is_safe(was, now, child)
  } else if now.shares[message.node].map.knows(child) {
    finishing_is_safe(was, now, child)
  } else {
    a_second_round_is_safe(was, now, child)
  }
}

// What a reply says about the directory that gave it.
pub spec fn is_true_reply(spread: Spread, request: Request, reply: Reply) -> Bool {
  owner = spread.owner(request.hash)
  is_from_owner = spread.node_for(request.guess) == spread.node_for(owner)
  match reply {
    :previous(value) => is_from_owner and value == spread.value_of(request.full_name())
    :page(_) => is_from_owner and request.action == :list
    :redirect(map) => map.knows(request.guess)
      and map.route(request.hash) != request.guess
      and every id: PartitionId { spread.is_made(id) or not map.knows(id) }
    :frozen => request.action.is_change()
      and spread.partition(owner) is some(found)
      and found.is_frozen(request.hash)
    :not_open => not spread.is_open(request.guess)
  }
}

// Only the name that was asked about has changed, and only if the reply has its earlier value.
pub spec fn has_applied(
  was: Spread,
  now: Spread,
  asked: Name,
  action: Action,
  reply: Reply,
) -> Bool {
  every name: Name {
    now.value_of(name)
      == if name == asked and reply is :previous(_) {
        action.applied_to(was.value_of(name))
      } else {
        was.value_of(name)
      }
  }
}

pub proof fn answering_is_safe(was: Spread, now: Spread, request: Request, reply: Reply) {
  require was.is_sound(), differs_at(was, now, was.node_for(request.guess))
  require now.share_for(request.guess).has_answered(was.share_for(request.guess), request, reply)

  claim is_safe_step(was, now), moves_only(was, now, 0)
  claim is_true_reply(was, request, reply), reply is :previous(_) | :page(_) or identical(now, was)
  claim has_applied(was, now, request.full_name(), request.action, reply)

  asked = was.share_for(request.guess)
  id = asked.map.route(request.hash)
  all_basics(was)
  basics(was, request.guess)
  if asked.map.knows(request.guess) and asked.partitions.has(id) {
    a_name_has_one_partition(was, request.full_name(), id)
  }

  if reply is :previous(_) | :page(_) {
    using_is_safe(was, now, id)
  } else {
    prove identical(now, was)
  }
}
