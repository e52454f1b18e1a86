// One node's share of one directory. It decides everything from what it holds itself.
part proofs/share

import ../routing/family { a_split_makes_one_child, first_depth, has_made, heir, parent_id }
import ../routing/hash_range { PartitionId, deepest, first_range, parent_of }
import ../routing/layout { DirectoryId, Layout, NodeCount, node_of }
import ../routing/roster { placed }
import ../routing/split_map { SplitMap }
import ../storage/block { Block, Name, Record }
import ../storage/partition { Partition, Receipt, Shipment }
import ../storage/table { Table }
import ./messages { Body, Message, Reply, Request }
import ./pages { is_page_of, page_of }

// A partition is open once it's in `map`. Until then it's only a copy that's arriving, and nothing
// is routed to it. `map` has every split of this node's own partitions too, so if it routes a hash
// to one of them, that's where the hash belongs.
pub type Share {
  pub readonly layout: Layout,
  pub readonly directory: DirectoryId,
  pub readonly home: Size,
  pub readonly node: ProofOnly<Size>,
  pub readonly map: SplitMap = SplitMap.new(),
  pub readonly partitions: Map<PartitionId, Partition> = Map(),
}
  // Only a partition that's over the limit begins a split.
  claim every pub method except [partition] { @splits_only_what_is_large(old self) }

pub fn Share.new(layout: Layout, directory: DirectoryId, node: Size) -> Share {
  claim result.layout == layout, result.directory == directory, result.node == node
  claim result.home == layout.home_of(directory)
  claim result.is_sound(), result.is_unused()

  var share = Share { layout, directory, home: layout.home_of(directory), node: proof_only(node) }
  if node == share.home { share.partitions[0] = Partition.new(first_range(0)) }
  share
}

pub fn Share.answer(edit self, request: Request, edit outbox: List<Message>) -> Reply {
  // A node that has the guessed partition only redirects to a different one.
  claim if result is :redirect(map) and (old @partitions).has(request.guess) {
    map.knows(request.guess) and map.route(request.hash) != request.guess
  }

  claim if (old self).is_sound() { @follows(old self, old outbox, outbox) }
  claim if (old self).is_sound() { @has_answered(old self, request, result) }
  claim request.action is :create(_) or identical(outbox, old outbox)

  // A client's word doesn't open a partition, since its map may be from a copy of the cluster.
  if not @map.knows(request.guess) { return :not_open }

  id = @map.route(request.hash)
  proof if @is_sound() { a_node_knows_its_own(self, request.hash) }
  edit partition = @partitions.get(id) else return :redirect(@map)
  if request.action.is_change() and partition.is_frozen(request.hash) { return :frozen }
  match request.action {
    :lookup => :previous(partition.get(request.hash, request.name))
    :list => :page(page_of(partition, request.cursor()))
    :remove => :previous(partition.remove(request.hash, request.name))
    :create(value) => {
      previous = partition.insert(Record { hash: request.hash, name: request.name, value })
      if partition.split_if_too_large(@layout) { @ship(id, edit outbox) }
      :previous(previous)
    }
  }
}

// Returns the table that a request would read, if its guess is right.
pub fn Share.find_table(self, guess: PartitionId, hash: u64) -> read Table? {
  (try @partitions.get(guess)).find_table(hash)
}

pub fn Share.receive(edit self, take body: Body, edit outbox: List<Message>) {
  claim if (old self).is_sound() and (old self).is_ready_for(body) {
    @follows(old self, old outbox, outbox) and @has_received(old self, body, outbox)
  }

  match take body {
    :shipment(shipment) => @store(shipment, edit outbox)
    :receipt(receipt) => @confirm(receipt, edit outbox)
    :handed_over(id) => if not @map.knows(id) { @open(id, edit outbox) }
  }
}

// Repeats the shipments that haven't been confirmed, and the receipts that no handover has
// followed.
pub fn Share.resend(self, edit outbox: List<Message>) {
  claim if @is_sound() { @has_sent(old outbox, outbox) }
  claim if @is_sound() {
    every child: PartitionId { @has_resent(outbox, child) }
  }

  for id, _ in @partitions {
    invariant if @is_sound() { @has_sent(old outbox, outbox) }
    invariant every child: PartitionId {
      if @is_sound() and @is_sending(child) and not _rest.has(parent_id(child)) {
        @has_told(outbox, :shipment, child)
      }
    }

    invariant every child: PartitionId {
      if @is_sound() and @partitions.has(child) and not @map.knows(child) and not _rest.has(child) {
        @has_told(outbox, :receipt, child)
      }
    }

    if @map.knows(id) { @ship(id, edit outbox) } else { @acknowledge(id, edit outbox) }
  }
}

// Returns the message that opens a partition, if this node knows that its split is over.
pub fn Share.handover(self, id: PartitionId) -> Message? {
  if @map.knows(id) { @message_to(id, :handed_over(id)) } else { none }
}

fn Share.store(edit self, take shipment: Shipment, edit outbox: List<Message>) {
  claim @splits_only_what_is_large(old self)
  claim if (old self).is_sound() and (old self).is_ready_for(:shipment(shipment)) {
    @follows(old self, old outbox, outbox) and @has_received(old self, :shipment(shipment), outbox)
  }

  id = shipment.to
  if @map.knows(id) { return }
  @partitions.get_or_insert_by(id, () => Partition.new(first_range(id))).receive(shipment)
  @acknowledge(id, edit outbox)
}

fn Share.confirm(edit self, receipt: Receipt, edit outbox: List<Message>) {
  claim @splits_only_what_is_large(old self)
  claim if (old self).is_sound() and (old self).is_ready_for(:receipt(receipt)) {
    @follows(old self, old outbox, outbox) and @has_received(old self, :receipt(receipt), outbox)
  }

  child = receipt.from

  // The split is over, so its handover may have been lost.
  if @handover(child) is some(message) {
    outbox.push(message)
    return
  }

  parent = parent_of(child)
  match @partition(parent).confirm(receipt) {
    :unchanged => {}
    :needs_second_round => @ship(parent, edit outbox)
    :finished => {
      proof a_split_makes_one_child((old self).partition(parent).range)
      spec confirmed = self
      @hand_over(child, edit outbox)
      proof if (old self).is_sound() and (old self).is_ready_for(:receipt(receipt)) {
        prove confirmed.can_hand_over(child)
        prove @has_finished(old self, child)
        prove @is_sound()
      }
    }
  }
}

// This is the moment when the names change hands. A lone node hands them to itself.
fn Share.hand_over(edit self, child: PartitionId, edit outbox: List<Message>) {
  spec parent = parent_id(child)
  claim @splits_only_what_is_large(old self)
  claim @is_same_share(old self), @has_learned(old self, child)
  claim every id: PartitionId { id == parent or id == child or @leaves_alone(old self, id) }
  claim (old @partitions).has(child) or @leaves_alone(old self, child)
  claim if (old self).can_hand_over(child) {
    @has_sent(old outbox, outbox)
      and @has_told(outbox, :handover, child)
      and @has_woken(old self, parent, outbox)
      and (not (old @partitions).has(child) or @has_woken(old self, child, outbox))
  }

  if @partitions.has(child) { @open(child, edit outbox) } else { @map.add(child) }
  spec position = outbox.size
  outbox.push(@message_to(child, :handed_over(child)))
  spec sent = outbox
  @split_if_too_large(parent_of(child), edit outbox)
  proof if (old self).can_hand_over(child) {
    prove @has_sent(old outbox, outbox)
    prove identical(outbox[position], sent[position])
    if @partitions.get(parent) is some(held) and held.is_splitting() {
      a_shipment_tells(self, parent, outbox, position + 1)
    }

    if @partitions.get(child) is some(held) and held.is_splitting() {
      prove identical(outbox[position - 1], sent[position - 1])
      a_shipment_tells(self, child, outbox, position - 1)
    }
  }
}

fn Share.open(edit self, id: PartitionId, edit outbox: List<Message>) {
  claim @splits_only_what_is_large(old self)
  claim @is_same_share(old self), @has_learned(old self, id)
  claim every other: PartitionId { other == id or @leaves_alone(old self, other) }
  claim @has_split_if_due(old self, id, old outbox, outbox)

  @map.add(id)

  // It arrived with the records of any names that were removed on the way.
  @partition(id).reclaim_space()
  @split_if_too_large(id, edit outbox)
}

fn Share.split_if_too_large(edit self, id: PartitionId, edit outbox: List<Message>) {
  claim @splits_only_what_is_large(old self)
  claim @is_same_share(old self), identical(@map, old @map)
  claim every other: PartitionId { other == id or @leaves_alone(old self, other) }
  claim @has_split_if_due(old self, id, old outbox, outbox)

  if @partition(id).split_if_too_large(@layout) { @ship(id, edit outbox) }
}

// Sends whatever the partition's split is waiting to have confirmed, if it's splitting.
fn Share.ship(self, id: PartitionId, edit outbox: List<Message>) {
  claim if @partitions.get(id) is some(held) and held.range.id == id {
    if held.is_splitting() {
      @has_shipped(id, old outbox, outbox)
    } else {
      identical(outbox, old outbox)
    }
  }

  shipment = @partition(id).shipment() else return
  proof a_split_makes_one_child(@partition(id).range)
  outbox.push(@message_to(shipment.to, :shipment(shipment)))
}

// Tells a new partition's parent how much of it has arrived.
fn Share.acknowledge(self, id: PartitionId, edit outbox: List<Message>) {
  outbox.push(@message_to(parent_of(id), :receipt(@partition(id).receipt())))
}

fn Share.message_to(self, id: PartitionId, take body: Body) -> Message {
  Message { node: node_of(id, @home, @layout.node_count), directory: @directory, body }
}

pub fn Share.partition(self, id: PartitionId) -> edit Partition {
  @partitions.get(id) else panic("a node is only asked about partitions that were sent to it")
}
