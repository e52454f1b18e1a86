// Proves that no split is left waiting for a message that nobody will send.
import ../routing/family {
  a_hash_passes_from_parent_to_child, a_range_has_what_no_child_took, a_split_makes_one_child,
  parent_id, starts_with,
}
import ../routing/hash_range { PartitionId, deepest }
import ./messages { Message }
import ./share { Share, child_in }
import ./spread { Spread, a_name_has_one_partition, basics }
import ./steps {
  a_made_partition_is_not_sent, a_node_is_ready_for_what_is_allowed, all_basics, differs_at,
  is_delivery, moves_only, receiving_is_safe, stage,
}

// Whether this message is the next step of the split that makes `child`, or leads to it.
pub spec fn drives(spread: Spread, message: Message, child: PartitionId) -> Bool {
  if message.directory != spread.directory or child_in(message.body) != child { return false }
  match stage(spread, child) {
    :sending(round) => match message.body {
      :shipment(shipment) => shipment.start == round.confirmed and shipment.end() == round.sent
      :receipt(receipt) => receipt.end == round.sent
      :handed_over(_) => false
    }
    :made => true
    :not_begun | :open => false
  }
}

// If that split is under way, one of these messages drives it.
pub spec fn is_driven(spread: Spread, messages: [Message], child: PartitionId) -> Bool {
  stage(spread, child) is :not_begun | :open
    or any message in messages { drives(spread, message, child) }
}

pub spec fn has_receipt(spread: Spread, messages: [Message], child: PartitionId) -> Bool {
  any message in messages {
    drives(spread, message, child) and message.body is :receipt(_)
  }
}

pub spec fn is_in_second_round(spread: Spread, child: PartitionId) -> Bool {
  stage(spread, child) is :sending(round) and round.is_second
}

// A message that drives a split leads to another that does. In the second round, a shipment leads
// to a receipt, and a receipt ends the round.
pub spec fn is_progress(
  was: Spread,
  now: Spread,
  message: Message,
  outbox: [Message],
  child: PartitionId,
) -> Bool {
  is_unmoved = stage(now, child) == stage(was, child)
  if is_unmoved and not drives(was, message, child) { return true }
  is_driven(now, outbox, child)
    and (not is_in_second_round(was, child)
      or now.is_made(child)
      or (is_unmoved and message.body is :shipment(_) and has_receipt(now, outbox, child)))
}

proof fn what_a_node_tells_drives(
  spread: Spread,
  number: Size,
  outbox: [Message],
  child: PartitionId,
) {
  require spread.is_sound(), number < spread.shares.size

  spec sender = spread.shares[number]
  claim if sender.has_told(outbox, :shipment, child) { is_driven(spread, outbox, child) }
  claim if sender.has_told(outbox, :handover, child) { is_driven(spread, outbox, child) }
  claim if sender.has_told(outbox, :receipt, child)
      and (spread.is_made(child)
        or (stage(spread, child) is :sending(round)
          and round.sent == sender.blocks_of(child).size)) {
    spread.is_open(child) or has_receipt(spread, outbox, child)
  }

  all_basics(spread)
}

pub proof fn new_splits_are_driven(
  was: Spread,
  now: Spread,
  number: Size,
  moved: PartitionId,
  before: [Message],
  outbox: [Message],
) {
  require now.is_sound(), differs_at(was, now, number), moves_only(was, now, moved)
  require now.shares[number].follows(was.shares[number], before, outbox)

  claim every child: PartitionId {
    child == moved or stage(now, child) == stage(was, child) or is_driven(now, outbox, child)
  }
}

pub proof fn receiving_is_progress(
  was: Spread,
  now: Spread,
  message: Message,
  before: [Message],
  outbox: [Message],
) {
  require is_delivery(was, now, message, outbox)
  require now.shares[message.node].follows(was.shares[message.node], before, outbox)

  claim every child: PartitionId { is_progress(was, now, message, outbox, child) }

  receiving_is_safe(was, now, message, outbox)
  new_splits_are_driven(was, now, message.node, child_in(message.body), before, outbox)
  its_own_split_progresses(was, now, message, outbox)
}

proof fn its_own_split_progresses(was: Spread, now: Spread, message: Message, outbox: [Message]) {
  require is_delivery(was, now, message, outbox)

  spec child = child_in(message.body)
  claim is_progress(was, now, message, outbox, child)

  receiving_is_safe(was, now, message, outbox)
  a_node_is_ready_for_what_is_allowed(was, message)
  basics(was, child)
  basics(now, child)
  what_a_node_tells_drives(now, message.node, outbox, child)
  if identical(now.shares[message.node], was.shares[message.node]) { prove identical(now, was) }
}

pub proof fn resending_drives_every_split(spread: Spread, outbox: [Message], child: PartitionId) {
  require spread.is_sound(), every member in spread.shares { member.has_resent(outbox, child) }

  claim is_driven(spread, outbox, child)

  basics(spread, child)
  what_a_node_tells_drives(spread, spread.node_for(child), outbox, child)
}

// With no split under way, every partition is within the limit or as deep as it can go.
pub proof fn nothing_is_due_when_all_is_quiet(spread: Spread, id: PartitionId) {
  require spread.is_sound(), every child: PartitionId { is_driven(spread, [], child) }

  claim if spread.partition(id) is some(found) {
    spread.is_open(id) and not found.is_splitting() and not found.is_due(spread.layout)
  }

  if spread.partition(id) is some(found) and found.is_splitting() {
    child = found.range.upper_half().id
    basics(spread, child)
  }
}

// The new partition that a change to a frozen hash is waiting for.
pub spec fn awaited(spread: Spread, hash: u64) -> PartitionId {
  opaque

  if spread.partition(spread.owner(hash)) is some(found) and found.range.depth < deepest {
    found.range.upper_half().id
  } else {
    0
  }
}

pub proof fn a_wait_is_for_the_latest_split(spread: Spread, hash: u64, earlier: PartitionId) {
  require spread.is_sound(),
    spread.partition(spread.owner(hash)) is some(found) and found.is_frozen(hash)
  require starts_with(earlier, hash), spread.is_made(earlier) or is_in_second_round(spread, earlier)

  spec child = awaited(spread, hash)
  claim earlier <= child, starts_with(child, hash), is_in_second_round(spread, child)

  basics(spread, spread.owner(hash))
  basics(spread, child)
  basics(spread, parent_id(earlier))
  if spread.partition(spread.owner(hash)) is some(found) { a_split_makes_one_child(found.range) }
  if child < earlier { a_hash_passes_from_parent_to_child(child, earlier, hash) }
}

// The most ticks that a second round can still take.
pub spec fn ticks_left(spread: Spread, in_flight: [Message], child: PartitionId) -> Int {
  if spread.is_made(child) { 0 } else if has_receipt(spread, in_flight, child) { 1 } else { 2 }
}

// How a split stands partway through a tick, when the first `done` messages have been delivered.
pub spec fn is_on_course(
  start: Spread,
  now: Spread,
  arriving: [Message],
  done: Int,
  outbox: [Message],
  child: PartitionId,
) -> Bool {
  opaque

  require 0 <= done <= arriving.size

  has_one_to_come = any i in done..arriving.size { drives(now, arriving[i], child) }
  if not has_one_to_come and not is_driven(now, outbox, child) { return false }
  if not is_in_second_round(start, child) or now.is_made(child) { return true }
  stage(now, child) == stage(start, child)
    and (has_one_to_come or has_receipt(now, outbox, child))
    and every i in 0..done {
      not drives(start, arriving[i], child) or arriving[i].body is :shipment(_)
    }
}

pub proof fn progress_stays_on_course(
  start: Spread,
  was: Spread,
  now: Spread,
  arriving: [Message],
  done: Size,
  before: [Message],
  outbox: [Message],
  child: PartitionId,
) {
  require done < arriving.size, is_on_course(start, was, arriving, done, before, child)
  require start.directory == was.directory, was.directory == now.directory
  require is_progress(was, now, arriving[done], outbox, child),
    now.is_made(child) or not was.is_made(child)
  require before.size <= outbox.size, every i in 0..before.size { identical(outbox[i], before[i]) }

  claim is_on_course(start, now, arriving, done + 1, outbox, child)
}
