// Proves that no transfer is left waiting for a message that nobody will send.
import ../routing/family {
  a_hash_passes_from_parent_to_child, a_range_has_what_no_child_took, starts_with,
}
import ../routing/hash_range { PartitionId }
import ../routing/layout { Place }
import ./messages { Message, Messages, keeps_the_others, only_adds_to }
import ./spread { Spread, place_basics, transfer_basics }
import ./steps {
  a_sender_sets_the_stage, all_basics, differs_at, is_delivery, receiving_is_safe, stage,
  stays_or_begins,
}

// Whether this message is the next step of the transfer to `target`, or leads to it.
pub spec fn drives(spread: Spread, message: Message, target: Place) -> Bool {
  if message.directory != spread.directory or message.target != target { return false }
  match stage(spread, target) {
    :sending(round) => match message.body {
      :shipment(shipment, _) => shipment.start == round.confirmed and shipment.end() == round.sent
      :receipt(end) => end == round.sent
      :handed_over => false
    }
    :handed_over => true
    :idle => false
  }
}

// If that transfer is under way, one of these messages drives it.
pub spec fn is_driven(spread: Spread, messages: Messages, target: Place) -> Bool {
  stage(spread, target) is :idle
    or any i in 0..messages.size { drives(spread, messages[i], target) }
}

pub spec fn has_receipt(spread: Spread, messages: Messages, target: Place) -> Bool {
  any i in 0..messages.size {
    drives(spread, messages[i], target) and messages[i].body is :receipt(_)
  }
}

pub spec fn is_in_second_round(spread: Spread, target: Place) -> Bool {
  stage(spread, target) is :sending(round) and round.is_second
}

// A message that drives a transfer leads to another that does. In the second round, a shipment
// leads to a receipt, and a receipt ends the round.
pub spec fn is_progress(
  was: Spread,
  now: Spread,
  message: Message,
  outbox: Messages,
  target: Place,
) -> Bool {
  is_unmoved = stage(now, target) == stage(was, target)
  if is_unmoved and not drives(was, message, target) { return true }
  is_driven(now, outbox, target)
    and (not is_in_second_round(was, target)
      or now.has_reached(target)
      or (is_unmoved and message.body is :shipment(_, _) and has_receipt(now, outbox, target)))
}

proof fn what_a_node_tells_drives(spread: Spread, number: Size, outbox: Messages, target: Place) {
  require spread.is_sound(), number < spread.shares.size

  spec sender = spread.shares[number]
  claim if sender.has_told(outbox, :shipment, target) { is_driven(spread, outbox, target) }
  claim if sender.has_told(outbox, :handover, target) { is_driven(spread, outbox, target) }
  claim if sender.has_told(outbox, :receipt, target)
      and (stage(spread, target) is :handed_over
        or (stage(spread, target) is :sending(round)
          and round.sent == sender.blocks_of(target.id).size)) {
    has_receipt(spread, outbox, target)
  }

  prove every message: Message {
    if sender.could_send(message) and message.body is :shipment(_, _) {
      drives(spread, message, message.target)
    }
  } by {
    a_sender_sets_the_stage(spread, message.source, message.target)
  }
}

pub proof fn new_transfers_are_driven(
  was: Spread,
  now: Spread,
  number: Size,
  before: Messages,
  outbox: Messages,
) {
  require now.is_sound(), differs_at(was, now, number)
  require now.shares[number].follows(was.shares[number], was.roster, before, outbox)

  claim every target: Place {
    if stays_or_begins(was, now, number, target) {
      stage(now, target) == stage(was, target)
        or (stage(was, target) is :idle and is_driven(now, outbox, target))
    }
  } by {
    what_a_node_tells_drives(now, number, outbox, target)
    unfold stays_or_begins(was, now, number, target)
  }
}

pub proof fn receiving_is_progress(
  was: Spread,
  now: Spread,
  message: Message,
  before: Messages,
  outbox: Messages,
) {
  require is_delivery(was, now, message, outbox)
  require now.shares[message.node()].follows(was.shares[message.node()], was.roster, before, outbox)

  claim every target: Place { is_progress(was, now, message, outbox, target) }

  receiving_is_safe(was, now, message, outbox)
  new_transfers_are_driven(was, now, message.node(), before, outbox)
  its_own_transfer_progresses(was, now, message, outbox)
}

proof fn its_own_transfer_progresses(was: Spread, now: Spread, message: Message, outbox: Messages) {
  require is_delivery(was, now, message, outbox)

  spec target = message.target
  claim is_progress(was, now, message, outbox, target)

  number = message.node()
  receiving_is_safe(was, now, message, outbox)
  what_a_node_tells_drives(now, number, outbox, target)
  prove was.shares[number].node == number
  transfer_basics(was, was.source_of(target.id), target)
  transfer_basics(was, message.source, target)
  if identical(now.shares[number], was.shares[number]) {
    prove identical(now, was)
  } else if message.body is :shipment(_, _) {
    prove stage(now, target) == stage(was, target)
  } else if message.body is :receipt(_) {
    prove is_driven(now, outbox, target)
  }
}

pub proof fn a_delivery_leaves_it_driven(
  was: Spread,
  now: Spread,
  before: Messages,
  position: Size,
  after: Messages,
  target: Place,
) {
  require position < before.size, keeps_the_others(before, position, after)
  require was.directory == now.directory, is_progress(was, now, before[position], after, target)

  claim is_driven(now, after, target) or not is_driven(was, before, target)
}

pub proof fn resending_drives_every_transfer(spread: Spread, outbox: Messages, target: Place) {
  require spread.is_sound()
  require every member in spread.shares {
    every id: PartitionId { member.has_resent(outbox, id) }
  }

  claim is_driven(spread, outbox, target)

  source = spread.source_of(target.id)
  unfold stage(spread, target)
  if stage(spread, target) is :handed_over {
    prove spread.shares[target.node].has_resent(outbox, target.id)
  } else if stage(spread, target) is :sending(_) {
    prove spread.shares[source.node].has_resent(outbox, source.id)
    what_a_node_tells_drives(spread, source.node, outbox, target)
  }
}

// With no transfer under way, every partition is within the limit or as deep as it can go, and one
// with names is on the node that it belongs on.
pub proof fn nothing_is_due_when_all_is_quiet(spread: Spread, id: PartitionId) {
  require spread.is_sound(), every target: Place { is_driven(spread, Messages(), target) }

  claim if spread.partition(id) is some(found) {
    found.is_open() and not found.is_sending() and not found.is_due(spread.roster.layout)
  }

  claim if spread.is_placed() and spread.partition(id) is some(found) and found.name_count() > 0 {
    spread.holder(id) == spread.roster.target(spread.directory, id)
  }

  place = spread.place_of(id)
  found = spread.partition(id) else return
  prove stage(spread, place) is :idle
  prove spread.shares[place.node].can_hold(id, found, spread.roster) by { all_basics(spread) }
  if found.destination() is some(target) { a_sender_sets_the_stage(spread, place, target) }
}

// Whether the transfer to this place is in its second round, and has this hash.
pub spec fn holds_up(spread: Spread, target: Place, hash: u64) -> Bool {
  stage(spread, target) is :sending(round) and round.is_second and round.range.covers(hash)
}

pub spec fn is_frozen(spread: Spread, hash: u64) -> Bool {
  spread.partition(spread.owner(hash)) is some(found) and found.is_frozen(hash)
}

// The target of the transfer that a change to a frozen hash is waiting for.
pub spec fn awaited(spread: Spread, hash: u64) -> Place? {
  opaque

  spread.partition(spread.owner(hash))?.destination()
}

// Whether a change to this hash could have been waiting for this place.
pub spec fn could_await(spread: Spread, hash: u64, target: Place) -> Bool {
  starts_with(target.id, hash)
    and (spread.has_reached(target) or is_in_second_round(spread, target))
}

pub proof fn a_frozen_hash_awaits_a_transfer(spread: Spread, hash: u64) {
  require spread.is_sound(), is_frozen(spread, hash)

  claim awaited(spread, hash) is some(target)
    and starts_with(target.id, hash)
    and holds_up(spread, target, hash)

  source = spread.place_of(spread.owner(hash))
  found = spread.partition(source.id) else return
  target = found.destination() else return
  a_sender_sets_the_stage(spread, source, target)
  a_range_has_what_no_child_took(found.leaving_range(), hash)
}

pub proof fn a_wait_is_for_the_latest_transfer(spread: Spread, hash: u64, earlier: Place) {
  require spread.is_sound(), is_frozen(spread, hash), could_await(spread, hash, earlier)

  claim awaited(spread, hash) is some(target) and not target.is_before(earlier)

  a_frozen_hash_awaits_a_transfer(spread, hash)
  source = spread.place_of(spread.owner(hash))
  target = awaited(spread, hash) else return
  prove source.is_before(target) by { place_basics(spread, source) }
  if spread.has_reached(earlier) { return }
  transfer_basics(spread, source, target)
  transfer_basics(spread, spread.source_of(earlier.id), earlier)
  unfold stage(spread, earlier)
  if source.id < earlier.id {
    a_hash_passes_from_parent_to_child(source.id, earlier.id, hash)
  }
}

// The most ticks that a second round can still take.
pub spec fn ticks_left(spread: Spread, in_flight: Messages, target: Place) -> Int {
  if spread.has_reached(target) {
    0
  } else if has_receipt(spread, in_flight, target) {
    1
  } else {
    2
  }
}

// How a transfer stands partway through a tick, when the first `done` messages have been delivered.
pub spec fn is_on_course(
  start: Spread,
  now: Spread,
  arriving: Messages,
  done: Int,
  outbox: Messages,
  target: Place,
) -> Bool {
  opaque

  require 0 <= done <= arriving.size

  has_one_to_come = any i in done..arriving.size { drives(now, arriving[i], target) }
  if not has_one_to_come and not is_driven(now, outbox, target) { return false }
  if not is_in_second_round(start, target) or now.has_reached(target) { return true }
  stage(now, target) == stage(start, target)
    and (has_one_to_come or has_receipt(now, outbox, target))
    and every i in 0..done {
      not drives(start, arriving[i], target) or arriving[i].body is :shipment(_, _)
    }
}

pub proof fn progress_stays_on_course(
  start: Spread,
  was: Spread,
  now: Spread,
  arriving: Messages,
  done: Size,
  before: Messages,
  outbox: Messages,
  target: Place,
) {
  require done < arriving.size, is_on_course(start, was, arriving, done, before, target)
  require start.directory == was.directory, was.directory == now.directory
  require is_progress(was, now, arriving[done], outbox, target),
    now.has_reached(target) or not was.has_reached(target)
  require only_adds_to(before, outbox)

  claim is_on_course(start, now, arriving, done + 1, outbox, target)
}
