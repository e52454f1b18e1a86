// The words that claims about a share use. They say what one node does at each step, and
// ../steps.stet proves from that what all of them do together.
part of share

pub spec fn Share.node_for(self, id: PartitionId) -> Size { placed(id, @home, @layout.node_count) }

pub spec fn Share.is_same_share(self, other: Share) -> Bool {
  @layout == other.layout
    and @directory == other.directory
    and @home == other.home
    and @node == other.node
}

// What a node can tell is right by itself. No open partition puts off a split that's due.
pub spec fn Share.is_sound(self) -> Bool {
  (every id: PartitionId {
    if @partitions.get(id) is some(held) {
      @node_for(id) == @node
        and held.range.id == id
        and if @map.knows(id) {
          held.is_sound() and not held.is_due(@layout)
        } else {
          held.range.depth == first_depth(id) and not held.is_splitting()
        }
    } else {
      @node_for(id) != @node or not @map.knows(id)
    }
  }) and every child: PartitionId { @map.knows(child) or not @has_handed_over(child) }
}

pub spec fn Share.has_handed_over(self, child: PartitionId) -> Bool {
  @partitions.get(parent_id(child)) is some(parent) and has_made(parent.range, child)
}

pub spec fn Share.is_unused(self) -> Bool {
  (every id: PartitionId { id == 0 or not (@map.knows(id) or @partitions.has(id)) })
    and (if @partitions.get(0) is some(first) {
      first.range.depth == 0 and not first.is_splitting()
    } else {
      true
    })
    and every name: Name { @value_of(0, name) is none }
}

pub spec fn Share.value_of(self, id: PartitionId, name: Name) -> u64? {
  (try @partitions.get(id)).value_of(name)
}

// The new partition that a message is about.
pub spec fn child_in(body: Body) -> PartitionId {
  match body {
    :shipment(shipment) => shipment.to
    :receipt(receipt) => receipt.from
    :handed_over(id) => id
  }
}

// The partition whose node it goes to.
pub spec fn addressee(body: Body) -> PartitionId {
  if body is :receipt(_) { parent_id(child_in(body)) } else { child_in(body) }
}

// Whether a message says just how things stand on this node.
pub spec fn Share.stands_by(self, body: Body) -> Bool {
  child_in(body) > 0 and match body {
    :shipment(shipment) =>
      @partitions.get(parent_id(shipment.to)) is some(parent) and parent.is_waiting_on(shipment)
    :receipt(receipt) =>
      @partitions.get(receipt.from) is some(child) and receipt.end == child.kept().size
    :handed_over(id) => @map.knows(id)
  }
}

pub spec fn Share.could_send(self, message: Message) -> Bool {
  message.directory == @directory
    and message.node == @node_for(addressee(message.body))
    and @stands_by(message.body)
}

// It has only added to the outbox, and only messages that it stands by.
pub spec fn Share.has_sent(self, before: [Message], outbox: [Message]) -> Bool {
  before.size <= outbox.size
    and (every i in 0..before.size { identical(outbox[i], before[i]) })
    and every i in before.size..outbox.size { @could_send(outbox[i]) }
}

// It has added just the shipment that this partition is waiting on.
spec fn Share.has_shipped(self, id: PartitionId, before: [Message], outbox: [Message]) -> Bool {
  outbox.size == before.size + 1
    and @has_sent(before, outbox)
    and outbox[before.size].body is :shipment(shipment)
    and parent_id(shipment.to) == id
}

pub spec type Kind = shipment | receipt | handover

pub spec fn kind_of(body: Body) -> Kind {
  match body {
    :shipment(_) => :shipment
    :receipt(_) => :receipt
    :handed_over(_) => :handover
  }
}

pub spec fn Share.has_told(self, outbox: [Message], kind: Kind, child: PartitionId) -> Bool {
  any message in outbox {
    @could_send(message) and kind_of(message.body) == kind and child_in(message.body) == child
  }
}

pub spec fn Share.is_sending(self, child: PartitionId) -> Bool {
  @partitions.get(parent_id(child)) is some(parent) and parent.is_splitting_to(child)
}

// It has repeated its side of this split, if it's waiting for the other.
pub spec fn Share.has_resent(self, outbox: [Message], child: PartitionId) -> Bool {
  (not @is_sending(child) or @has_told(outbox, :shipment, child))
    and (@map.knows(child) or not @partitions.has(child) or @has_told(outbox, :receipt, child))
}

spec fn Share.splits_only_what_is_large(self, was: Share) -> Bool {
  every id: PartitionId {
    if @partitions.get(id) is some(now) and now.is_splitting() {
      (was.partitions.get(id) is some(earlier)
          and earlier.is_splitting()
          and earlier.range == now.range)
        or (now.name_count() > @layout.size_limit and now.range.depth < @layout.max_depth)
    }
  }
}

// What's true after any step. Each split that it began has its shipment on the way.
pub spec fn Share.follows(self, was: Share, before: [Message], outbox: [Message]) -> Bool {
  @is_sound() and @is_same_share(was) and @has_sent(before, outbox) and every child: PartitionId {
    if @is_sending(child) and not was.is_sending(child) { @has_told(outbox, :shipment, child) }
  }
}

// The map has gained this partition and no other. Pass 0 for none.
pub spec fn Share.has_learned(self, was: Share, learned: PartitionId) -> Bool {
  every id: PartitionId { @map.knows(id) == (was.map.knows(id) or id == learned) }
}

pub spec fn Share.leaves_alone(self, was: Share, id: PartitionId) -> Bool {
  identical(@partitions.get(id), was.partitions.get(id))
}

pub spec fn Share.carries_on(self, was: Share, id: PartitionId) -> Bool {
  was.partitions.get(id) is some(earlier)
    and @partitions.get(id) is some(now)
    and now.carries_on(earlier)
}

pub spec fn Share.keeps_names(self, was: Share, id: PartitionId) -> Bool {
  every name: Name { @value_of(id, name) == was.value_of(id, name) }
}

// A partition is open, and may have begun a split. Nothing else has changed, but for its names.
pub spec fn Share.has_used(self, was: Share, used: PartitionId) -> Bool {
  @has_learned(was, used)
    and @carries_on(was, used)
    and every id: PartitionId { id == used or @leaves_alone(was, id) }
}

spec fn Share.has_split_if_due(
  self,
  was: Share,
  id: PartitionId,
  before: [Message],
  outbox: [Message],
) -> Bool {
  earlier = was.partitions.get(id) else return true
  if not earlier.is_sound() or earlier.range.id != id { return true }
  @carries_on(was, id)
    and @keeps_names(was, id)
    and @partitions.get(id) is some(now)
    and not now.is_due(@layout)
    and if now.is_splitting() == earlier.is_splitting() {
      identical(outbox, before)
    } else {
      @has_shipped(id, before, outbox)
    }
}

spec fn Share.is_idle(self, id: PartitionId) -> Bool {
  @partitions.get(id) is some(held)
    and held.is_sound()
    and held.range.id == id
    and not held.is_splitting()
}

spec fn Share.can_hand_over(self, child: PartitionId) -> Bool {
  @is_idle(parent_id(child)) and (@is_idle(child) or not @partitions.has(child))
}

// An idle partition has begun a split if one was due, and its shipment is on the way.
spec fn Share.has_woken(self, was: Share, id: PartitionId, outbox: [Message]) -> Bool {
  @carries_on(was, id)
    and @keeps_names(was, id)
    and @partitions.get(id) is some(now)
    and not now.is_due(@layout)
    and every child: PartitionId {
      not now.is_splitting_to(child) or @has_told(outbox, :shipment, child)
    }
}

pub spec fn Share.has_stored(self, was: Share, shipment: Shipment) -> Bool {
  @has_learned(was, 0)
    and @partitions.has(shipment.to)
    and identical(@blocks_of(shipment.to), shipment.added_to(was.blocks_of(shipment.to)))
    and every id: PartitionId { id == shipment.to or @leaves_alone(was, id) }
}

pub spec fn Share.blocks_of(self, id: PartitionId) -> [Block] {
  if @partitions.get(id) is some(held) { held.kept() } else { [] }
}

pub spec fn Share.is_confirmed_by(self, receipt: Receipt) -> Bool {
  @partitions.get(parent_id(receipt.from)) is some(parent) and parent.is_confirmed_by(receipt)
}

pub spec fn Share.has_begun_second_round(self, was: Share, parent: PartitionId) -> Bool {
  @has_learned(was, 0)
    and was.partitions.get(parent) is some(earlier)
    and @partitions.get(parent) is some(now)
    and now.is_second_round_of(earlier)
    and @keeps_names(was, parent)
    and every id: PartitionId { id == parent or @leaves_alone(was, id) }
}

pub spec fn Share.has_finished(self, was: Share, child: PartitionId) -> Bool {
  @has_learned(was, child)
    and was.partitions.get(parent_id(child)) is some(earlier)
    and @partitions.get(parent_id(child)) is some(now)
    and now.is_what_remains_of(earlier)
    and (if was.partitions.has(child) {
      @carries_on(was, child)
    } else {
      not @partitions.has(child)
    })
    and @keeps_names(was, child)
    and every id: PartitionId {
      id == parent_id(child) or id == child or @leaves_alone(was, id)
    }
}

// Whether this node has all of a partition that a message would have it open.
pub spec fn Share.is_ready_for(self, body: Body) -> Bool {
  child = child_in(body)
  would_open = not @map.knows(child) and match body {
    :shipment(_) => false
    :receipt(receipt) => @is_confirmed_by(receipt)
      and @node_for(child) == @node
      and @partitions.get(parent_id(child))?.leaving().size == some(receipt.end)
    :handed_over(_) => true
  }

  child > 0
    and @node_for(addressee(body)) == @node
    and (not would_open or (@partitions.get(child) is some(held) and held.is_sound()))
}

pub spec fn Share.has_received(self, was: Share, body: Body, outbox: [Message]) -> Bool {
  child = child_in(body)
  if was.map.knows(child) {
    return identical(self, was) and (body is not :receipt(_) or @has_told(outbox, :handover, child))
  }

  match body {
    :shipment(shipment) => @has_stored(was, shipment) and @has_told(outbox, :receipt, child)
    :receipt(receipt) => if was.is_confirmed_by(receipt) {
      (@has_begun_second_round(was, parent_id(child)) and @has_told(outbox, :shipment, child))
        or (@has_finished(was, child) and @has_told(outbox, :handover, child))
    } else {
      identical(self, was)
    }
    :handed_over(_) => @has_used(was, child) and @keeps_names(was, child)
  }
}

pub spec fn Share.has_answered(self, was: Share, request: Request, reply: Reply) -> Bool {
  id = was.map.route(request.hash)
  if not was.map.knows(request.guess) { return reply is :not_open and identical(self, was) }
  owner = was.partitions.get(id)
    else return reply is :redirect(map) and identical(map, was.map) and identical(self, was)
  if not owner.range.covers(request.hash) { return false }
  if request.action.is_change() and owner.is_frozen(request.hash) {
    return reply is :frozen and identical(self, was)
  }

  previous = owner.value_of(request.full_name())
  @has_used(was, id)
    and (if request.action == :list {
      reply is :page(page) and is_page_of(page, owner, request.cursor(), @layout, @directory)
    } else {
      reply is :previous(value) and value == previous
    })
    and every name: Name {
      @value_of(id, name)
        == if name == request.full_name() {
          request.action.applied_to(previous)
        } else {
          owner.value_of(name)
        }
    }
}

// If a node routes a hash to a partition of its own, that partition has the hash.
proof fn a_node_knows_its_own(holder: Share, hash: u64) {
  require holder.is_sound()

  claim if holder.partitions.get(holder.map.route(hash)) is some(found) { found.range.covers(hash) }

  if holder.partitions.get(holder.map.route(hash)) is some(found) and not found.range.covers(hash) {
    prove holder.has_handed_over(heir(found.range, hash))
  }
}

proof fn a_shipment_tells(sender: Share, id: PartitionId, outbox: [Message], at: Int) {
  require 0 <= at < outbox.size, sender.could_send(outbox[at])
  require outbox[at].body is :shipment(shipment) and parent_id(shipment.to) == id

  claim every child: PartitionId {
    if sender.partitions.get(id) is some(held) and held.is_splitting_to(child) {
      sender.has_told(outbox, :shipment, child)
    }
  }
}
