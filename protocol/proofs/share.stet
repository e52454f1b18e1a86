// The words that claims about a share use. They say what one node does at each step, and
// ../steps.stet proves from that what all of them do together.
part of share

pub spec fn Share.is_same_share(self, other: Share) -> Bool {
  @layout == other.layout
    and @directory == other.directory
    and @node == other.node
    and @map.has_origin_of(other.map)
}

pub spec fn Share.is_open(self, id: PartitionId) -> Bool {
  @partitions.get(id) is some(held) and held.is_open()
}

// This node can tell that the partition has nothing more to arrive.
pub spec fn Share.is_past_arrival(self, id: PartitionId) -> Bool {
  @is_open(id) or @map.last_node(id) > @node
}

// What a node can tell is right by itself.
pub spec fn Share.is_sound(self, roster: Roster) -> Bool {
  roster.layout == @layout and @map.is_for(@layout, @directory) and every id: PartitionId {
    if @partitions.get(id) is some(held) { @can_hold(id, held, roster) }
  }
}

// The node knows the partition's children. No open partition puts off a split that's due.
pub spec fn Share.can_hold(self, id: PartitionId, held: Partition, roster: Roster) -> Bool {
  @is_on_its_way(id, held, roster)
    and (every child: PartitionId {
      not has_made(held.range, child) or @map.last_node(child) >= 0
    })
    and if held.is_open() {
      @map.last_node(id) >= @node and held.is_sound() and not held.is_due(@layout)
    } else {
      not held.is_sending()
    }
}

// Neither the partition nor what it's sending is past the node that it belongs on.
spec fn Share.is_on_its_way(self, id: PartitionId, held: Partition, roster: Roster) -> Bool {
  held.range.id == id
    and roster.permits(@directory, @here(id))
    and if held.destination() is some(target) {
      roster.permits(@directory, target) and @here(id).is_before(target)
    } else {
      true
    }
}

pub spec fn Share.is_unused(self) -> Bool {
  home = first_node(@layout, @directory, 0)
  @map.is_for(@layout, @directory)
    and (every id: PartitionId {
      @map.last_node(id) == if id == 0 { home } else { -1 }
    })
    and (every id: PartitionId { @partitions.has(id) == (id == 0 and @node == home) })
    and (if @partitions.get(0) is some(first) {
      first.range.id == 0
        and first.range.depth == 0
        and first.is_open()
        and first.is_sound()
        and first.name_count() == 0
        and not first.is_sending()
    } else {
      true
    })
    and every name: Name { @value_of(0, name) is none }
}

pub spec fn Share.value_of(self, id: PartitionId, name: Name) -> u64? {
  (try @partitions.get(id)).value_of(name)
}

// Whether a message says just how things stand on this node.
pub spec fn Share.could_send(self, message: Message) -> Bool {
  opaque

  message.directory == @directory and match message.body {
    :shipment(shipment, children) => message.source.node == @node
      and @partitions.get(message.source.id) is some(sender)
      and sender.is_shipping(message.target, shipment)
      and are_children(children, shipment.range)
      and every child in children {
        @map.last_node(child.id) == child.node or @map.last_node(child.id) < 0
      }
    :receipt(end) => message.target.node == @node
      and @partitions.get(message.target.id) is some(arriving)
      and arriving.source == message.source
      and end == arriving.kept().size
    :handed_over => @map.points_to(message.target)
  }
}

// It has only added to the outbox, and only messages that it could send.
pub spec fn Share.has_sent(self, before: Messages, outbox: Messages) -> Bool {
  only_adds_to(before, outbox)
    and (every i in before.size..outbox.size { @could_send(outbox[i]) })
    and @has_kept(before, outbox)
}

pub spec fn Share.has_kept(self, before: Messages, outbox: Messages) -> Bool {
  every kind: Kind {
    every target: Place {
      @has_told(outbox, kind, target) or not @has_told(before, kind, target)
    }
  }
}

pub spec type Kind = shipment | receipt | handover

pub spec fn kind_of(body: Body) -> Kind {
  match body {
    :shipment(_, _) => :shipment
    :receipt(_) => :receipt
    :handed_over => :handover
  }
}

pub spec fn Share.has_told(self, outbox: Messages, kind: Kind, target: Place) -> Bool {
  opaque

  any message in outbox {
    @could_send(message) and kind_of(message.body) == kind and message.target == target
  }
}

// If this partition is sending, its shipment is on the way.
pub spec fn Share.has_shipped(self, outbox: Messages, id: PartitionId) -> Bool {
  target = @destination(id) else return true
  @has_told(outbox, :shipment, target)
}

pub spec fn Share.has_acknowledged(self, outbox: Messages, id: PartitionId) -> Bool {
  @has_told(outbox, :receipt, @here(id))
}

spec fn Share.has_handed_over(self, outbox: Messages, target: Place) -> Bool {
  not @map.points_to(target) or @has_told(outbox, :handover, target)
}

pub spec fn Share.destination(self, id: PartitionId) -> Place? {
  (try @partitions.get(id)).destination()
}

// It has repeated this partition's side of a transfer, if it's waiting for the other.
pub spec fn Share.has_resent(self, outbox: Messages, id: PartitionId) -> Bool {
  held = @partitions.get(id) else return true
  if held.is_open() { @has_shipped(outbox, id) } else { @has_acknowledged(outbox, id) }
}

spec fn Share.splits_only_what_is_large(self, was: Share) -> Bool {
  every id: PartitionId {
    if @partitions.get(id) is some(now) and now.is_splitting() {
      (was.partitions.get(id) is some(earlier)
          and earlier.is_splitting()
          and earlier.range == now.range)
        or (now.name_count() > @layout.size_limit and now.range.depth < @layout.max_depth)
    }
  }
}

// An idle partition is on the node that it belongs on, if it has any names.
pub spec fn Share.is_placed(self, id: PartitionId, roster: Roster) -> Bool {
  held = @partitions.get(id) else return true
  if held.is_sending() or not held.is_open() { return true }
  held.name_count() == 0 or roster.target(@directory, id) == @node
}

pub spec fn Share.is_all_placed(self, roster: Roster) -> Bool {
  opaque

  every id: PartitionId { @is_placed(id, roster) }
}

// A new transfer goes to the node that its names belong on. That's another, unless there's only
// one.
spec fn Share.aims_well(self, was: Share, id: PartitionId, roster: Roster) -> Bool {
  target = @destination(id) else return true
  was.destination(id) == target
    or (target.node == roster.target(@directory, target.id)
      and (target.node != @node or roster.node_count() == 1))
}

spec fn Share.keeps_to(self, was: Share, roster: Roster) -> Bool {
  opaque

  claim if result and was.is_all_placed(roster) { @is_all_placed(roster) }

  every id: PartitionId {
    @aims_well(was, id, roster) and (@is_placed(id, roster) or not was.is_placed(id, roster))
  }
}

// What's true after any step. Each transfer that it began has its shipment on the way.
pub spec fn Share.follows(
  self,
  was: Share,
  roster: Roster,
  before: Messages,
  outbox: Messages,
) -> Bool {
  @is_sound(roster)
    and @is_same_share(was)
    and @keeps_to(was, roster)
    and @has_sent(before, outbox)
    and every id: PartitionId {
      @destination(id) == was.destination(id) or @has_shipped(outbox, id)
    }
}

pub spec fn Share.leaves_alone(self, was: Share, id: PartitionId) -> Bool {
  identical(@partitions.get(id), was.partitions.get(id))
}

pub spec fn Share.changes_only(self, was: Share, changed: PartitionId) -> Bool {
  every id: PartitionId { id == changed or @leaves_alone(was, id) }
}

// For this directory, the set has just the partitions that are in transfer.
pub spec fn Share.is_tracked_by(self, in_transfer: InTransfer) -> Bool {
  every id: PartitionId { in_transfer.has((@directory, id)) == @is_in_transfer(id) }
}

// A step has kept that true, and has left the entries of other directories alone.
pub spec fn Share.keeps_track(
  self,
  was: Share,
  before: InTransfer,
  in_transfer: InTransfer,
) -> Bool {
  (@is_tracked_by(in_transfer) or not was.is_tracked_by(before)) and every other: DirectoryId {
    every id: PartitionId {
      other == @directory or in_transfer.has((other, id)) == before.has((other, id))
    }
  }
}

// The partition is open, and may have begun a transfer.
pub spec fn Share.carries_on(self, was: Share, id: PartitionId) -> Bool {
  was.partitions.get(id) is some(earlier)
    and @partitions.get(id) is some(now)
    and now.is_open()
    and now.carries_on(earlier)
}

pub spec fn Share.keeps_names(self, was: Share, id: PartitionId) -> Bool {
  every name: Name { @value_of(id, name) == was.value_of(id, name) }
}

// One partition carries on. Nothing else has changed, but for its names.
pub spec fn Share.has_used(self, was: Share, used: PartitionId) -> Bool {
  @map.has_gained(was.map, @here(used)) and @carries_on(was, used) and @changes_only(was, used)
}

// This node has all of a partition, which may be due to start a transfer.
spec fn Share.is_whole(self, id: PartitionId, roster: Roster) -> Bool {
  roster.layout == @layout
    and @map.is_for(@layout, @directory)
    and @partitions.get(id) is some(held)
    and held.is_sound()
    and @is_on_its_way(id, held, roster)
}

// If this node's halves of a split were whole, it knows the child's place and they've woken.
spec fn Share.has_given_up(
  self,
  was: Share,
  parent: PartitionId,
  child: Place,
  roster: Roster,
) -> Bool {
  is_own = child.node == @node
  was_ready = parent != child.id
    and roster.permits(@directory, child)
    and was.is_open(parent)
    and was.is_whole(parent, roster)
    and (not is_own or was.is_whole(child.id, roster))
  if not was_ready { return true }
  @map.has_gained(was.map, child)
    and @has_woken(was, parent, roster)
    and (not is_own or @has_woken(was, child.id, roster))
    and every id: PartitionId {
      id == parent or (is_own and id == child.id) or @leaves_alone(was, id)
    }
}

// A partition has begun a transfer if one was due.
spec fn Share.has_woken(self, was: Share, id: PartitionId, roster: Roster) -> Bool {
  @carries_on(was, id)
    and @keeps_names(was, id)
    and @partitions.get(id) is some(now)
    and @is_on_its_way(id, now, roster)
    and not now.is_due(@layout)
    and @is_placed(id, roster)
    and @aims_well(was, id, roster)
}

pub spec fn Share.has_stored(
  self,
  was: Share,
  source: Place,
  shipment: Shipment,
  children: [Place],
) -> Bool {
  id = shipment.range.id
  @map.has_gained_all(was.map, children)
    and @changes_only(was, id)
    and @partitions.get(id) is some(now)
    and identical(now.kept(), shipment.added_to(was.blocks_of(id)))
    and now.destination() == was.destination(id)
    and if was.partitions.get(id) is some(earlier) {
      now.range == earlier.range and now.source == earlier.source
    } else {
      now.range == shipment.range and now.source == source
    }
}

pub spec fn Share.blocks_of(self, id: PartitionId) -> [Block] {
  if @partitions.get(id) is some(held) { held.kept() } else { [] }
}

pub spec fn Share.is_confirmed_by(self, source: Place, target: Place, end: Size) -> Bool {
  @partitions.get(source.id) is some(sender) and sender.is_confirmed_by(target, end)
}

pub spec fn Share.has_begun_second_round(self, was: Share, id: PartitionId) -> Bool {
  identical(@map, was.map)
    and was.partitions.get(id) is some(earlier)
    and @partitions.get(id) is some(now)
    and now.is_open()
    and now.is_second_round_of(earlier)
    and @keeps_names(was, id)
    and @changes_only(was, id)
}

pub spec fn Share.has_split(self, was: Share, parent: PartitionId, child: Place) -> Bool {
  is_own = child.node == @node
  @map.has_gained(was.map, child)
    and was.partitions.get(parent) is some(earlier)
    and @partitions.get(parent) is some(now)
    and now.is_open()
    and now.is_what_remains_of(earlier)
    and (not is_own or (@carries_on(was, child.id) and @keeps_names(was, child.id)))
    and every id: PartitionId {
      id == parent or (is_own and id == child.id) or @leaves_alone(was, id)
    }
}

// The move had nothing left to send, and this node has none of the partition's blocks.
pub spec fn Share.has_moved(self, was: Share, target: Place) -> Bool {
  @map.has_gained(was.map, target)
    and was.partitions.get(target.id) is some(earlier)
    and earlier.sent() == earlier.leaving().size
    and not @partitions.has(target.id)
    and @changes_only(was, target.id)
}

// No partition has changed, except by beginning a move.
pub spec fn Share.has_only_begun_moves(self, was: Share, roster: Roster) -> Bool {
  opaque

  @is_same_share(was)
    and identical(@map, was.map)
    and every id: PartitionId { @leaves_alone(was, id) or @has_begun_move(was, id, roster) }
}

spec fn Share.has_begun_move(self, was: Share, id: PartitionId, roster: Roster) -> Bool {
  was.is_open(id)
    and was.destination(id) is none
    and roster.target(@directory, id) != @node
    and @destination(id) == Place { id, node: roster.target(@directory, id) }
    and @carries_on(was, id)
    and @keeps_names(was, id)
}

// Whether this node has all of any partition that a receipt would have it open.
spec fn Share.can_confirm(self, source: Place, target: Place, end: Size) -> Bool {
  would_open = not @map.has_heard_of(target)
    and @is_confirmed_by(source, target, end)
    and target.node == @node
    and @partitions.get(source.id)?.leaving().size == some(end)
  not would_open or (@partitions.get(target.id) is some(held) and held.is_sound())
}

// Whether a message is for this node, which has all of any partition that it would open.
pub spec fn Share.is_ready_for(self, message: Message, roster: Roster) -> Bool {
  target = message.target
  @is_sound(roster) and message.node() == @node and match message.body {
    :shipment(shipment, children) => shipment.range.id == target.id
      and roster.permits(@directory, target)
      and are_children(children, shipment.range)
      and every child in children { child.node >= @map.first_node(child.id) }
    :receipt(end) => @can_confirm(message.source, target, end)
    :handed_over => @source_of(target.id) is none
      or (@partitions.get(target.id) is some(held) and held.is_sound())
  }
}

pub spec fn Share.has_confirmed(
  self,
  was: Share,
  source: Place,
  target: Place,
  end: Size,
  outbox: Messages,
) -> Bool {
  if was.map.has_heard_of(target) {
    identical(self, was) and @has_handed_over(outbox, target)
  } else if not was.is_confirmed_by(source, target, end) {
    identical(self, was)
  } else if @map.has_heard_of(target) {
    (if target.id == source.id {
      @has_moved(was, target)
    } else {
      @has_split(was, source.id, target)
    }) and @has_told(outbox, :handover, target)
  } else {
    @has_begun_second_round(was, source.id) and @has_told(outbox, :shipment, target)
  }
}

pub spec fn Share.has_received(self, was: Share, message: Message, outbox: Messages) -> Bool {
  id = message.target.id
  match message.body {
    :receipt(end) => @has_confirmed(was, message.source, message.target, end, outbox)
    :shipment(_, _) if was.is_past_arrival(id) => identical(self, was)
    :shipment(shipment, children) =>
      @has_stored(was, message.source, shipment, children) and @has_acknowledged(outbox, id)
    :handed_over if was.source_of(id) is none => identical(self, was)
    :handed_over => @has_used(was, id) and @keeps_names(was, id)
  }
}

pub spec fn Share.has_answered(
  self,
  was: Share,
  roster: Roster,
  request: Request,
  reply: Reply,
) -> Bool {
  id = was.map.guess(request.hash).id
  is_close_enough =
    id == request.guess.id or (was.map.last_node(request.guess.id) >= 0 and not roster.has_grown())
  if not (is_close_enough and was.is_open(id)) {
    return identical(self, was)
      and if was.is_past_arrival(request.guess.id) {
        reply is :redirect(map) and identical(map, was.map)
      } else {
        reply is :not_open
      }
  }

  owner = was.partitions.get(id) else return false
  if not owner.range.covers(request.hash) { return false }
  if request.action.can_be_held_up() and owner.is_frozen(request.hash) {
    return reply is :frozen and identical(self, was)
  }

  previous = owner.value_of(request.full_name())
  @has_used(was, id)
    and (if request.action == :list {
      reply is :page(page) and is_page_of(page, owner, request.cursor(), @layout, @directory)
    } else {
      reply is :previous(value) and value == previous
    })
    and every name: Name {
      @value_of(id, name)
        == if name == request.full_name() {
          request.action.applied_to(previous)
        } else {
          owner.value_of(name)
        }
    }
}

// If a node routes a hash to a partition of its own, that partition has the hash.
proof fn a_node_knows_its_own(holder: Share, roster: Roster, hash: u64) {
  require holder.is_sound(roster)

  spec id = holder.map.guess(hash).id
  claim if holder.partitions.get(id) is some(found) { found.range.covers(hash) }

  if holder.partitions.get(id) is some(found) and not found.range.covers(hash) {
    prove holder.map.last_node(heir(found.range, hash)) >= 0
  }
}

pub proof fn what_was_told_stays(sender: Share, before: Messages, outbox: Messages) {
  require only_adds_to(before, outbox)

  claim sender.has_kept(before, outbox)
}

// The next three are the ways that a receipt can change a share. Each keeps it sound.
proof fn a_second_round_follows(was: Share, now: Share, id: PartitionId, roster: Roster) {
  require was.is_sound(roster), now.is_same_share(was), was.destination(id) is not none
  require now.has_begun_second_round(was, id)

  claim now.is_sound(roster), now.keeps_to(was, roster)
}

proof fn a_move_follows(was: Share, now: Share, target: Place, roster: Roster) {
  require was.is_sound(roster), now.is_same_share(was), now.has_moved(was, target)

  claim now.is_sound(roster), now.keeps_to(was, roster)
}

proof fn a_split_follows(
  was: Share,
  halved: Share,
  now: Share,
  parent: PartitionId,
  child: Place,
  roster: Roster,
) {
  require was.is_sound(roster), halved.is_same_share(was), now.is_same_share(halved)
  require identical(halved.map, was.map), halved.changes_only(was, parent)
  require was.partitions.get(parent) is some(whole)
    and whole.is_sending_to(child)
    and halved.partitions.get(parent) is some(half)
    and half.is_open()
    and not half.is_sending()
    and half.is_what_remains_of(whole)
  require child.node != was.node or (was.partitions.get(child.id) is some(held) and held.is_sound())
  require now.has_given_up(halved, parent, child, roster)

  claim now.has_split(was, parent, child), now.is_sound(roster), now.keeps_to(was, roster)

  a_split_makes_one_child(was.partition(parent).range)
  prove halved.is_whole(parent, roster)
  prove child.node != was.node or halved.is_whole(child.id, roster)
  prove now.has_woken(halved, parent, roster)
}

pub proof fn moves_add_up(first: Share, middle: Share, last: Share, roster: Roster) {
  require middle.has_only_begun_moves(first, roster), last.has_only_begun_moves(middle, roster)

  claim last.has_only_begun_moves(first, roster), last.keeps_to(first, roster)
  claim last.is_all_placed(roster) or not middle.is_all_placed(roster)
}

proof fn shipments_add_up(
  first: Share,
  middle: Share,
  last: Share,
  roster: Roster,
  before: Messages,
  between: Messages,
  outbox: Messages,
) {
  require middle.follows(first, roster, before, between),
    last.follows(middle, roster, between, outbox)
  require last.has_only_begun_moves(middle, roster), last.keeps_to(first, roster)

  claim last.follows(first, roster, before, outbox)

  prove every message: Message { last.could_send(message) or not middle.could_send(message) }
  prove every target: Place {
    last.has_told(between, :shipment, target) or not middle.has_told(between, :shipment, target)
  }

  what_was_told_stays(last, before, outbox)
}
