// A simulated storage node, with its share of each directory that has reached it.
import ../routing/hash_range { PartitionId }
import ../routing/layout { DirectoryId, Layout, Place }
import ../routing/roster { Roster }
import ./messages { Message, Messages, Reply, Request, only_adds_to }
import ./share { InTransfer, Share, what_was_told_stays }

// The shares keep `in_transfer` up to date, so that a timeout needn't visit any other partition.
pub type Node {
  layout: Layout,
  number: Size,
  pub readonly shares: Map<DirectoryId, Share>,
  in_transfer: InTransfer = Set(),
}

// A node that has no share of a directory acts as if it had a new one.
pub spec fn Node.share_of(self, directory: DirectoryId) -> Share {
  opaque

  @shares.get(directory) else Share.new(@layout, directory, @number)
}

pub spec fn Node.changes_only(self, was: Node, changed: DirectoryId) -> Bool {
  every directory: DirectoryId {
    directory == changed or identical(@share_of(directory), was.share_of(directory))
  }
}

pub spec fn Node.tracks_its_transfers(self) -> Bool {
  opaque

  every directory: DirectoryId {
    @share_of(directory).directory == directory and @share_of(directory).is_tracked_by(@in_transfer)
  }
}

pub spec fn Node.has_sent(self, before: Messages, outbox: Messages) -> Bool {
  only_adds_to(before, outbox)
    and every i in before.size..outbox.size { @share_of(outbox[i].directory).could_send(outbox[i]) }
}

pub fn Node.new(layout: Layout, number: Size) -> Node {
  claim every directory: DirectoryId {
    identical(result.share_of(directory), Share.new(layout, directory, number))
  }

  claim result.tracks_its_transfers()

  Node { layout, number, shares: Map() }
}

pub fn Node.answer(edit self, request: Request, roster: Roster, edit outbox: Messages) -> Reply {
  spec was = (old self).share_of(request.directory)
  claim @changes_only(old self, request.directory)
  claim if was.is_sound(roster) {
    @share_of(request.directory).follows(was, roster, old outbox, outbox)
  }

  claim if was.is_sound(roster) {
    @share_of(request.directory).has_answered(was, roster, request, result)
  }

  claim if was.is_sound(roster) and (old self).tracks_its_transfers() { @tracks_its_transfers() }

  if edit @shares.get(request.directory) is some(share) {
    share.answer(request, roster, edit outbox, edit @in_transfer)
  } else {
    @answer_unused(request, roster, edit outbox)
  }
}

// A directory takes no room until a name is created in its first partition.
fn Node.answer_unused(edit self, request: Request, roster: Roster, edit outbox: Messages) -> Reply {
  var unused = Share.new(@layout, request.directory, @number)
  reply = unused.answer(request, roster, edit outbox, edit @in_transfer)
  if request.action is :create(_) and reply is :previous(_) { @shares[request.directory] = unused }
  reply
}

pub fn Node.receive(edit self, take message: Message, roster: Roster, edit outbox: Messages) {
  spec was = (old self).share_of(old message.directory)
  claim @changes_only(old self, message.directory)
  claim if was.is_ready_for(message, roster) {
    now = @share_of(message.directory)
    now.follows(was, roster, old outbox, outbox) and now.has_received(was, message, outbox)
  }

  claim if was.is_ready_for(message, roster) and (old self).tracks_its_transfers() {
    @tracks_its_transfers()
  }

  directory = message.directory
  @share(directory).receive(message, roster, edit outbox, edit @in_transfer)
}

// Returns the directories that have reached this node.
pub fn Node.directories(self) -> List<DirectoryId> {
  claim every directory: DirectoryId { result.has(directory) or @share_of(directory).is_unused() }

  @shares.keys()
}

pub fn Node.start_moves(edit self, directory: DirectoryId, roster: Roster, edit outbox: Messages) {
  spec was = (old self).share_of(directory)
  claim @changes_only(old self, directory)
  claim if was.is_sound(roster) {
    now = @share_of(directory)
    now.follows(was, roster, old outbox, outbox)
      and now.has_only_begun_moves(was, roster)
      and now.is_all_placed(roster)
  }

  claim if was.is_sound(roster) and (old self).tracks_its_transfers() { @tracks_its_transfers() }

  @share(directory).start_moves(roster, edit outbox, edit @in_transfer)
}

pub fn Node.resend(self, edit outbox: Messages) {
  claim if @tracks_its_transfers() { @has_sent(old outbox, outbox) }
  claim every directory: DirectoryId {
    every id: PartitionId {
      if @tracks_its_transfers() { @share_of(directory).has_resent(outbox, id) }
    }
  }

  transfers = @transfers_in_order()
  for _done, (directory, id) in transfers {
    invariant if @tracks_its_transfers() { @has_sent(old outbox, outbox) }
    invariant every i in 0.._done {
      if @tracks_its_transfers() { @share_of(transfers[i].0).has_resent(outbox, transfers[i].1) }
    }

    share = @shares[directory]
    prove identical(share, @share_of(directory))
    spec before = outbox
    share.resend(id, edit outbox)
    prove every done: DirectoryId { @share_of(done).has_kept(before, outbox) } by {
      what_was_told_stays(@share_of(done), before, outbox)
    }
  }
}

pub fn Node.source_of(self, directory: DirectoryId, id: PartitionId) -> Place? {
  claim result == @share_of(directory).source_of(id)

  (try @shares.get(directory)).source_of(id)
}

pub fn Node.handover(self, directory: DirectoryId, source: Place, target: Place) -> Message? {
  claim (result is not none) == @share_of(directory).map.points_to(target)
  claim if result is some(message) { message.is_handover(@share_of(directory).directory, target) }

  share = @shares.get(directory) else panic("a node keeps its share of what it has sent")
  share.handover(source, target)
}

// Callers pick messages by position, so a timeout's come in the order that the partitions are kept
// in, whenever each transfer began.
fn Node.transfers_in_order(self) -> List<(DirectoryId, PartitionId)> {
  claim every each in @in_transfer { result.has(each) }

  @in_transfer.keys().sorted_by(
    ((directory, id)) => (
      position_in(@shares, directory),
      position_in(@shares[directory].partitions, id),
    )
  )
}

fn position_in<K: Key, V>(held: Map<K, V>, key: K) -> Int {
  held.position(key) else panic("a node holds what it has in transfer")
}

fn Node.share(edit self, directory: DirectoryId) -> edit Share {
  @shares.get_or_insert_by(directory, () => Share.new(@layout, directory, @number))
}
