// Proves that a request or a handover neither begins nor ends any name's wait. Nothing else reaches
// a node while the network is paused, so a name that can be changed then stays that way.
import ../routing/hash_range { the_halves_divide }
import ../routing/layout { Place }
import ../storage/block { Name }
import ./messages { Message, Messages, Reply, Request }
import ./progress { holds_up, is_frozen }
import ./spread { Spread, a_name_has_one_partition, place_basics, transfer_basics }
import ./steps {
  a_node_is_ready_for_what_is_allowed, a_sender_sets_the_stage, differs_at, hearsay_moves_nothing,
  is_delivery, stage, using_is_safe,
}

// Whether this hash is in the range that some transfer is sending, in its second round.
pub spec fn is_held_up(spread: Spread, hash: u64) -> Bool {
  opaque

  any target: Place { holds_up(spread, target, hash) }
}

pub spec fn has_same_waits(was: Spread, now: Spread) -> Bool {
  opaque

  every hash: u64 { is_held_up(now, hash) == is_held_up(was, hash) }
}

proof fn only_the_owner_holds_up(spread: Spread, hash: u64) {
  require spread.is_sound()

  claim is_held_up(spread, hash) == is_frozen(spread, hash)

  prove every target: Place {
    if holds_up(spread, target, hash) { is_frozen(spread, hash) }
  } by {
    a_sender_owns_what_it_holds_up(spread, target, hash)
  }

  owner = spread.place_of(spread.owner(hash))
  if is_frozen(spread, hash) and spread.partition(owner.id)?.destination() is some(target) {
    a_sender_sets_the_stage(spread, owner, target)
  }
}

proof fn a_sender_owns_what_it_holds_up(spread: Spread, target: Place, hash: u64) {
  require spread.is_sound()

  claim if holds_up(spread, target, hash) { is_frozen(spread, hash) }

  if not holds_up(spread, target, hash) { return }
  source = spread.source_of(target.id)
  unfold stage(spread, target)
  transfer_basics(spread, source, target)
  a_name_has_one_partition(spread, Name { hash, bytes: [] }, source.id)
  if spread.held_at(source) is some(sender) { the_halves_divide(sender.range) }
}

proof fn using_keeps_the_waits(was: Spread, now: Spread, used: Place) {
  require was.is_sound(), differs_at(was, now, used.node), was.holder(used.id) == used.node
  require now.shares[used.node].has_used(was.shares[used.node], used.id)

  claim has_same_waits(was, now)

  using_is_safe(was, now, used)
  hearsay_moves_nothing(was, now, used.node)
  prove every place: Place {
    place == used or identical(now.held_at(place), was.held_at(place))
  }

  prove every hash: u64 { is_held_up(now, hash) == is_held_up(was, hash) } by {
    only_the_owner_holds_up(was, hash)
    only_the_owner_holds_up(now, hash)
    prove now.owner(hash) == was.owner(hash)
  }
}

pub proof fn answering_keeps_the_waits(was: Spread, now: Spread, request: Request, reply: Reply) {
  spec number = request.guess.node

  require was.is_sound(), differs_at(was, now, number)
  require now.shares[number].has_answered(was.shares[number], was.roster, request, reply)

  claim has_same_waits(was, now)
  claim if request.action.can_be_held_up() and reply is :previous(_) {
    not is_held_up(was, request.hash)
  }

  asked = was.shares[number]
  used = Place { id: asked.map.guess(request.hash).id, node: number }
  place_basics(was, used)
  if reply is :previous(_) | :page(_) {
    a_name_has_one_partition(was, request.full_name(), used.id)
    only_the_owner_holds_up(was, request.hash)
    using_keeps_the_waits(was, now, used)
  }
}

pub proof fn a_handover_keeps_the_waits(
  was: Spread,
  now: Spread,
  message: Message,
  outbox: Messages,
) {
  require is_delivery(was, now, message, outbox), message.body is :handed_over

  claim has_same_waits(was, now)

  a_node_is_ready_for_what_is_allowed(was, message)
  if not identical(now.shares[message.node()], was.shares[message.node()]) {
    using_keeps_the_waits(was, now, message.target)
  }
}
