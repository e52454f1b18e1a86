// One node's share of one directory. It decides everything from what it holds itself.
import ../routing/hash_range { PartitionId, first_range, parent_of }
import ../routing/layout { DirectoryId, Layout, node_of }
import ../routing/split_map { SplitMap }
import ../storage/block { Record }
import ../storage/partition { Partition, Receipt, Shipment }
import ../storage/table { Table }
import ./messages { Body, Entry, Message, Page, Reply, Request }

// A partition is open once it's in `map`. Until then it's only a copy that's arriving, and nothing
// is routed to it. `map` has every split of this node's own partitions too, so if it routes a hash
// to one of them, that's where the hash belongs.
pub type Share {
  layout: Layout,
  directory: DirectoryId,
  home: Size,
  pub readonly map: SplitMap = SplitMap.new(),
  pub readonly partitions: Map<PartitionId, Partition> = Map(),
}

pub fn Share.new(layout: Layout, directory: DirectoryId, node: Size) -> Share {
  var share = Share { layout, directory, home: layout.home_of(directory) }
  if node == share.home { share.partitions[0] = Partition.new(first_range(0)) }
  share
}

pub fn Share.answer(edit self, request: Request, edit outbox: List<Message>) -> Reply {
  // A node that has the guessed partition only redirects to a different one.
  claim if result is :redirect(map) and (old @partitions).has(request.guess) {
    map.knows(request.guess) and map.route(request.hash) != request.guess
  }

  // A client's word doesn't open a partition, since its map may be from a copy of the cluster.
  if not @map.knows(request.guess) { return :not_open }

  id = @map.route(request.hash)
  edit partition = @partitions.get(id) else return :redirect(@map)
  if request.action.is_change() and partition.is_frozen(request.hash) { return :frozen }
  match request.action {
    :lookup => :previous(partition.get(request.hash, request.name))
    :list => :page(page_of(partition))
    :remove => :previous(partition.remove(request.hash, request.name))
    :create(value) => {
      previous = partition.insert(Record { hash: request.hash, name: request.name, value })
      if partition.split_if_too_large(@layout) { @ship(id, edit outbox) }
      :previous(previous)
    }
  }
}

// Returns the table that a request would read, if its guess is right.
pub fn Share.find_table(self, guess: PartitionId, hash: u64) -> read Table? {
  (try @partitions.get(guess)).find_table(hash)
}

fn page_of(partition: Partition) -> Page {
  var entries = List<Entry>()
  entries.reserve(partition.size())
  partition.each(record => entries.push(Entry { name: record.name, value: record.value }))
  Page { entries, next: partition.range.end() }
}

pub fn Share.receive(edit self, take body: Body, edit outbox: List<Message>) {
  match take body {
    :shipment(shipment) => @store(shipment, edit outbox)
    :receipt(receipt) => @confirm(receipt, edit outbox)
    :handed_over(id) => if not @map.knows(id) { @open(id, edit outbox) }
  }
}

// Repeats the shipments that haven't been confirmed, and the receipts that no handover has
// followed.
pub fn Share.resend(self, edit outbox: List<Message>) {
  for id, _ in @partitions {
    if @map.knows(id) { @ship(id, edit outbox) } else { @acknowledge(id, edit outbox) }
  }
}

// Returns the message that opens a partition, if this node knows that its split is over.
pub fn Share.handover(self, id: PartitionId) -> Message? {
  if @map.knows(id) { @message_to(id, :handed_over(id)) } else { none }
}

fn Share.store(edit self, take shipment: Shipment, edit outbox: List<Message>) {
  id = shipment.to
  if @map.knows(id) { return }
  @partitions.get_or_insert_by(id, () => Partition.new(first_range(id))).receive(shipment)
  @acknowledge(id, edit outbox)
}

fn Share.confirm(edit self, receipt: Receipt, edit outbox: List<Message>) {
  child = receipt.from

  // The split is over, so its handover may have been lost.
  if @handover(child) is some(message) {
    outbox.push(message)
    return
  }

  parent = parent_of(child)
  match @partition(parent).confirm(receipt) {
    :unchanged => {}
    :needs_second_round => @ship(parent, edit outbox)
    :finished => {
      // This is the moment when the names change hands. A lone node hands them to itself.
      if @partitions.has(child) { @open(child, edit outbox) } else { @map.add(child) }
      outbox.push(@message_to(child, :handed_over(child)))
      @split_if_too_large(parent, edit outbox)
    }
  }
}

fn Share.open(edit self, id: PartitionId, edit outbox: List<Message>) {
  @map.add(id)
  @split_if_too_large(id, edit outbox)
}

fn Share.split_if_too_large(edit self, id: PartitionId, edit outbox: List<Message>) {
  if @partition(id).split_if_too_large(@layout) { @ship(id, edit outbox) }
}

// Sends whatever the partition's split is waiting to have confirmed, if it's splitting.
fn Share.ship(self, id: PartitionId, edit outbox: List<Message>) {
  shipment = @partition(id).shipment() else return
  outbox.push(@message_to(shipment.to, :shipment(shipment)))
}

// Tells a new partition's parent how much of it has arrived.
fn Share.acknowledge(self, id: PartitionId, edit outbox: List<Message>) {
  outbox.push(@message_to(parent_of(id), :receipt(@partition(id).receipt())))
}

fn Share.message_to(self, id: PartitionId, take body: Body) -> Message {
  Message { node: node_of(id, @home, @layout.node_count), directory: @directory, body }
}

pub fn Share.partition(self, id: PartitionId) -> edit Partition {
  @partitions.get(id) else panic("a node is only asked about partitions that were sent to it")
}
