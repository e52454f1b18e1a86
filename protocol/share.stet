// One node's share of one directory. It decides everything from what it holds itself, and from the
// roster of nodes.
part proofs/share

import ../routing/family { a_split_makes_one_child, has_made, heir }
import ../routing/hash_range { PartitionId, first_range }
import ../routing/layout { DirectoryId, Layout, Place }
import ../routing/place_map { PlaceMap, are_children }
import ../routing/roster { Roster, first_node, halves_belong_apart }
import ../storage/block { Block, Name, Record }
import ../storage/partition { Partition, Shipment }
import ../storage/table { Table }
import ./messages { Action, Body, Message, Messages, Reply, Request, only_adds_to }
import ./pages { is_page_of, page_of }

// `partitions` also has the copies that are arriving, from which nothing is answered. `map` has
// every split of this node's own partitions, so if it routes a hash to an open one, that's where
// the hash belongs.
pub type Share {
  pub readonly layout: Layout,
  pub readonly directory: DirectoryId,
  pub readonly node: Size,
  pub readonly map: PlaceMap,
  pub readonly partitions: Map<PartitionId, Partition> = Map(),
}
  // Only a partition that's over the limit begins a split.
  claim every pub method except [partition] { @splits_only_what_is_large(old self) }

// A node's partitions that are being sent or are arriving, in all of its directories. Each step of
// a share is lent this, and calls `track` on any partition whose transfer it may have begun or
// ended.
pub type InTransfer = Set<(DirectoryId, PartitionId)>

pub fn Share.new(layout: Layout, directory: DirectoryId, node: Size) -> Share {
  claim result.layout == layout, result.directory == directory, result.node == node
  claim result.is_unused()

  var share = Share { layout, directory, node, map: PlaceMap.new(layout, directory) }
  if node == share.map.home { share.partitions[0] = Partition.new(first_range(0)) }
  share
}

pub fn Share.answer(
  edit self,
  request: Request,
  roster: Roster,
  edit outbox: Messages,
  edit in_transfer: InTransfer,
) -> Reply {
  // A node that has the guessed partition open only redirects to a different one.
  claim if result is :redirect(map) and (old self).is_open(request.guess.id) {
    map.splits.knows(request.guess.id) and map.guess(request.hash).id != request.guess.id
  }

  claim if (old self).is_sound(roster) { @follows(old self, roster, old outbox, outbox) }
  claim if (old self).is_sound(roster) { @has_answered(old self, roster, request, result) }
  claim request.action is :create(_) or identical(outbox, old outbox)
  claim if (old self).is_sound(roster) { @keeps_track(old self, old in_transfer, in_transfer) }

  id = @map.splits.route(request.hash)
  proof if @is_sound(roster) { a_node_knows_its_own(self, roster, request.hash) }
  edit partition =
    @answering_partition(id, request.guess.id, roster) else return @turn_away(request.guess.id)

  reply = carry_out(edit partition, request)
  if may_have_made_due(request.action, partition, @layout) and @start_if_due(id, roster) {
    @ship(id, edit outbox)
    @track(id, edit in_transfer)
  }

  reply
}

// Returns the partition that a request's hash leads to, unless the request is to be turned away.
inline fn Share.answering_partition(
  self,
  id: PartitionId,
  guess: PartitionId,
  roster: Roster,
) -> edit Partition? {
  if id != guess and not @accepts_lucky_guess(guess, roster) { return none }
  edit partition = try @partitions.get(id)
  if partition.is_open() { partition } else { none }
}

// A lucky guess has the wrong partition but the right node. Answering it saves the client a round
// trip, and means that a lone node never redirects, so a cluster does that until it grows. The
// price is that the client learns nothing, and may be redirected when it repeats a batch. A cluster
// that has grown promises that this won't happen, so it redirects the guess instead.
fn Share.accepts_lucky_guess(self, guess: PartitionId, roster: Roster) -> Bool {
  not roster.has_grown() and @map.splits.knows(guess)
}

// Replies to a request that no partition here answers. A client's word doesn't open a partition,
// since its map may be from a copy of the cluster.
fn Share.turn_away(self, guess: PartitionId) -> Reply {
  if @map.splits.knows(guess) and @has_opened(guess) { :redirect(@map) } else { :not_open }
}

inline fn carry_out(edit partition: Partition, request: Request) -> Reply {
  if request.action.can_be_held_up() and partition.is_frozen(request.hash) { return :frozen }
  match request.action {
    :lookup | :probe => :previous(partition.get(request.hash, request.name))
    :list => :page(page_of(partition, request.cursor()))
    :remove => :previous(partition.remove(request.hash, request.name))
    :create(value) =>
      :previous(partition.insert(Record { hash: request.hash, name: request.name, value }))
  }
}

// Returns true if a request may have left a partition due to split or to move. An addition can't
// move a directory that's unused, so its first name starts any move.
fn may_have_made_due(action: Action, partition: Partition, layout: Layout) -> Bool {
  action is :create(_) and (partition.size() == 1 or partition.is_due_to_split(layout))
}

// Returns the table that a request would read, if its guess is right.
pub fn Share.find_table(self, guess: PartitionId, hash: u64) -> read Table? {
  (try @partitions.get(guess)).find_table(hash)
}

pub fn Share.receive(
  edit self,
  take message: Message,
  roster: Roster,
  edit outbox: Messages,
  edit in_transfer: InTransfer,
) {
  claim if (old self).is_ready_for(message, roster) {
    @follows(old self, roster, old outbox, outbox) and @has_received(old self, message, outbox)
  }

  claim if (old self).is_ready_for(message, roster) {
    @keeps_track(old self, old in_transfer, in_transfer)
  }

  Message { source, target, body, .. } = take message
  match take body {
    :shipment(shipment, children) => @store(source, shipment, children, edit outbox)
    :receipt(end) => @confirm(source, target, end, roster, edit outbox)
    :handed_over => if @source_of(target.id) is not none {
      @open(target.id, roster)
      @ship(target.id, edit outbox)
    }
  }

  @track(target.id, edit in_transfer)
  if source.id != target.id { @track(source.id, edit in_transfer) }
}

// Starts to move each open partition that now belongs on another node. One that's arriving or
// sending is looked at when it has finished.
pub fn Share.start_moves(
  edit self,
  roster: Roster,
  edit outbox: Messages,
  edit in_transfer: InTransfer,
) {
  claim if (old self).is_sound(roster) {
    @follows(old self, roster, old outbox, outbox) and @has_only_begun_moves(old self, roster)
  }

  claim if (old self).is_sound(roster) { @is_all_placed(roster) }
  claim if (old self).is_sound(roster) { @keeps_track(old self, old in_transfer, in_transfer) }

  ids = @partitions.keys()
  for _done, id in ids {
    invariant @splits_only_what_is_large(old self)

    // The moves so far add up to one step.
    invariant if (old self).is_sound(roster) {
      @follows(old self, roster, old outbox, outbox) and @has_only_begun_moves(old self, roster)
    }

    invariant if (old self).is_sound(roster) {
      every i in 0.._done { @is_placed(ids[i], roster) }
    }

    spec earlier = self
    spec sent = outbox
    @start_move(id, roster, edit outbox, edit in_transfer)
    proof if (old self).is_sound(roster) {
      moves_add_up(old self, earlier, self, roster)
      shipments_add_up(old self, earlier, self, roster, old outbox, sent, outbox)
    }
  }
}

fn Share.start_move(
  edit self,
  id: PartitionId,
  roster: Roster,
  edit outbox: Messages,
  edit in_transfer: InTransfer,
) {
  claim @splits_only_what_is_large(old self)
  claim if (old self).is_sound(roster) {
    @follows(old self, roster, old outbox, outbox)
      and @has_only_begun_moves(old self, roster)
      and @is_placed(id, roster)
  }

  claim if (old self).is_sound(roster) { @keeps_track(old self, old in_transfer, in_transfer) }

  if @partition(id).is_open() and @start_if_due(id, roster) {
    @ship(id, edit outbox)
    @track(id, edit in_transfer)
  }
}

fn Share.track(self, id: PartitionId, edit in_transfer: InTransfer) {
  claim every each: (DirectoryId, PartitionId) {
    in_transfer.has(each)
      == if each == (@directory, id) { @is_in_transfer(id) } else { (old in_transfer).has(each) }
  }

  if @is_in_transfer(id) {
    in_transfer.add((@directory, id))
  } else {
    in_transfer.swap_remove((@directory, id))
  }
}

// Returns true if a partition is being sent from here, or is arriving here.
fn Share.is_in_transfer(self, id: PartitionId) -> Bool {
  @partitions.get(id) is some(held) and (held.is_sending() or not held.is_open())
}

// Repeats a partition's shipment that hasn't been confirmed, or its receipt that no handover has
// followed.
pub fn Share.resend(self, id: PartitionId, edit outbox: Messages) {
  claim @has_sent(old outbox, outbox), @has_resent(outbox, id)

  if @partition(id).is_open() { @ship(id, edit outbox) } else { @acknowledge(id, edit outbox) }
}

// Returns the place that's sending this node a partition, if one is arriving.
pub fn Share.source_of(self, id: PartitionId) -> Place? { (try @partitions.get(id)).source }

// Returns the message that opens a partition, if the target is the last place that this node knows
// it to have reached.
pub fn Share.handover(self, source: Place, target: Place) -> Message? {
  claim (result is not none) == @map.points_to(target)
  claim if result is some(message) { message.is_handover(@directory, target) }

  if @map.last_place(target.id) == target { @message(source, target, :handed_over) } else { none }
}

// Returns true if the partition is open here, or has gone on to another node.
fn Share.has_opened(self, id: PartitionId) -> Bool {
  claim result == @is_past_arrival(id)

  (@partitions.get(id)?.is_open() else false)
    or (@map.last_place(id) is some(last) and last.node > @node)
}

fn Share.store(
  edit self,
  source: Place,
  take shipment: Shipment,
  children: [Place],
  edit outbox: Messages,
) {
  spec arriving = old shipment.range.id
  claim @splits_only_what_is_large(old self)
  claim @is_same_share(old self), @has_sent(old outbox, outbox)
  claim if (old self).is_past_arrival(arriving) {
    identical(self, old self)
  } else {
    @has_stored(old self, source, shipment, children) and @has_acknowledged(outbox, arriving)
  }

  id = shipment.range.id
  if @has_opened(id) { return }
  @map.extend(children)
  @partitions.get_or_insert_by(id, () => Partition.new(shipment.range, source)).receive(shipment)
  @acknowledge(id, edit outbox)
}

fn Share.confirm(
  edit self,
  source: Place,
  target: Place,
  end: Size,
  roster: Roster,
  edit outbox: Messages,
) {
  claim @splits_only_what_is_large(old self)
  claim if (old self).is_sound(roster) and (old self).can_confirm(source, target, end) {
    @follows(old self, roster, old outbox, outbox)
      and @has_confirmed(old self, source, target, end, outbox)
  }

  // The transfer is over, so its handover may have been lost.
  if @map.knows(target) { return @hand_over(source, target, edit outbox) }

  spec was_ready = @is_sound(roster) and @can_confirm(source, target, end)
  match @partition(source.id).confirm(target, end) {
    :unchanged => {}
    :needs_second_round => {
      @ship(source.id, edit outbox)
      proof if was_ready { a_second_round_follows(old self, self, source.id, roster) }
    }
    :moved => {
      @finish_move(source, target, edit outbox)
      proof if was_ready { a_move_follows(old self, self, target, roster) }
    }
    :split => {
      spec halved = self
      @finish_split(source, target, roster, edit outbox)
      proof if was_ready {
        a_split_follows(old self, halved, self, source.id, target, roster)
      }
    }
  }
}

// Hands the upper half over, and ships whatever either half has then begun to send.
fn Share.finish_split(
  edit self,
  parent: Place,
  child: Place,
  roster: Roster,
  edit outbox: Messages,
) {
  claim @splits_only_what_is_large(old self), @is_same_share(old self)
  claim @has_given_up(old self, parent.id, child, roster)
  claim @has_sent(old outbox, outbox), @has_handed_over(outbox, child)
  claim @has_shipped(outbox, parent.id), child.node != @node or @has_shipped(outbox, child.id)

  @give_up_half(parent.id, child, roster)
  if child.node == @node { @ship(child.id, edit outbox) }
  @hand_over(parent, child, edit outbox)
  @ship(parent.id, edit outbox)
}

// This is the moment when the names change hands. A lone node hands them to itself.
fn Share.give_up_half(edit self, parent: PartitionId, child: Place, roster: Roster) {
  claim @splits_only_what_is_large(old self), @is_same_share(old self)
  claim @has_given_up(old self, parent, child, roster)

  if child.node == @node { @open(child.id, roster) } else { @map.add(child) }
  _ = @start_if_due(parent, roster)
}

// Gives the whole partition up. All that stays here is the new place, in the map.
fn Share.finish_move(edit self, source: Place, target: Place, edit outbox: Messages) {
  claim @is_same_share(old self), @has_sent(old outbox, outbox), @has_handed_over(outbox, target)
  claim @changes_only(old self, source.id), not @partitions.has(source.id)
  claim if target.node >= @map.first_node(target.id) { @map.has_gained(old @map, target) }

  @map.add(target)
  @partitions.swap_remove(source.id)

  // An emptied Map keeps its memory, which is a large part of a small folder's.
  if @partitions.is_empty() { @partitions = Map() }
  @hand_over(source, target, edit outbox)
}

fn Share.open(edit self, id: PartitionId, roster: Roster) {
  claim @splits_only_what_is_large(old self)
  claim @is_same_share(old self), @changes_only(old self, id)
  claim if (old self).is_whole(id, roster) {
    @map.has_gained(old @map, @here(id)) and @has_woken(old self, id, roster)
  }

  @map.add(@here(id))
  @partition(id).open()
  _ = @start_if_due(id, roster)
}

// Starts a move or a split if one is due, and returns true if it did. The caller then has to ship
// it.
fn Share.start_if_due(edit self, id: PartitionId, roster: Roster) -> Bool {
  claim @splits_only_what_is_large(old self)
  claim @is_same_share(old self), identical(@map, old @map), @changes_only(old self, id)
  claim if result { (old self).destination(id) is none } else { identical(self, old self) }
  claim if result and (old @partitions).get(id) is some(held) and not held.is_due(@layout) {
    @destination(id)?.id == held.range.id
  }

  claim if (old self).is_whole(id, roster) and (old self).is_open(id) {
    @has_woken(old self, id, roster)
  }

  edit partition = @partitions.get(id) else panic("a node only starts what it holds")
  if partition.is_sending() { return false }

  // Moving comes first, since the upper half may belong on the node that this one is leaving.
  target = roster.node_for(@directory, id)
  if target != @node {
    partition.start_move(target)
  } else if partition.is_due_to_split(@layout) {
    proof halves_belong_apart(roster, @directory, partition.range)
    partition.start_split(roster.node_for(@directory, partition.range.upper_half().id))
  }

  partition.is_sending()
}

// Sends whatever the partition's transfer is waiting to have confirmed, if it has one.
fn Share.ship(self, id: PartitionId, edit outbox: Messages) {
  claim @has_sent(old outbox, outbox), @has_shipped(outbox, id)

  (target, shipment) = @partition(id).shipment() else return
  children = @map.children_of(shipment.range)
  @post(@message(@here(id), target, :shipment(shipment, children)), edit outbox)
}

// Tells an arriving copy's source how much of it has arrived.
fn Share.acknowledge(self, id: PartitionId, edit outbox: Messages) {
  claim @has_sent(old outbox, outbox), @has_acknowledged(outbox, id)

  arriving = @partition(id)
  source = arriving.source else panic("only a copy that's arriving is acknowledged")
  @post(@message(source, @here(id), :receipt(arriving.receipt())), edit outbox)
}

fn Share.hand_over(self, source: Place, target: Place, edit outbox: Messages) {
  claim @has_sent(old outbox, outbox), @has_handed_over(outbox, target)

  if @handover(source, target) is some(message) { @post(message, edit outbox) }
}

fn Share.post(self, take message: Message, edit outbox: Messages) {
  proved require @could_send(message)
  claim @has_sent(old outbox, outbox), @has_told(outbox, kind_of(message.body), message.target)

  outbox.push_back(Box.of(message))
}

fn Share.message(self, source: Place, target: Place, take body: Body) -> Message {
  Message { directory: @directory, source, target, body }
}

pub fn Share.here(self, id: PartitionId) -> Place { Place { id, node: @node } }

pub fn Share.partition(self, id: PartitionId) -> edit Partition {
  @partitions.get(id) else panic("a node is only asked about partitions that were sent to it")
}
