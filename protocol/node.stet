// A simulated storage node, with its share of each directory that has reached it.
import ../routing/hash_range { PartitionId }
import ../routing/layout { DirectoryId, Layout, Place }
import ../routing/roster { Roster }
import ./messages { Message, Reply, Request }
import ./share { Share, what_was_told_stays }

pub type Node { layout: Layout, number: Size, pub readonly shares: Map<DirectoryId, Share> }

// A node that has no share of a directory acts as if it had a new one.
pub spec fn Node.share_of(self, directory: DirectoryId) -> Share {
  opaque

  @shares.get(directory) else Share.new(@layout, directory, @number)
}

pub spec fn Node.changes_only(self, was: Node, changed: DirectoryId) -> Bool {
  every directory: DirectoryId {
    directory == changed or identical(@share_of(directory), was.share_of(directory))
  }
}

spec fn Node.is_sound(self) -> Bool {
  every directory: DirectoryId { @share_of(directory).directory == directory }
}

pub spec fn Node.has_sent(self, before: [Message], outbox: [Message]) -> Bool {
  before.size <= outbox.size
    and (every i in 0..before.size { identical(outbox[i], before[i]) })
    and every i in before.size..outbox.size { @share_of(outbox[i].directory).could_send(outbox[i]) }
}

pub fn Node.new(layout: Layout, number: Size) -> Node {
  claim every directory: DirectoryId {
    identical(result.share_of(directory), Share.new(layout, directory, number))
  }

  Node { layout, number, shares: Map() }
}

pub fn Node.answer(
  edit self,
  request: Request,
  nodes: Roster,
  edit outbox: List<Message>,
) -> Reply {
  spec was = (old self).share_of(request.directory)
  claim @changes_only(old self, request.directory)
  claim if was.is_sound(nodes) {
    @share_of(request.directory).follows(was, nodes, old outbox, outbox)
  }

  claim if was.is_sound(nodes) {
    @share_of(request.directory).has_answered(was, nodes, request, result)
  }

  if edit @shares.get(request.directory) is some(share) {
    return share.answer(request, nodes, edit outbox)
  }

  // A directory takes no room until a name is created in its first partition.
  var unused = Share.new(@layout, request.directory, @number)
  reply = unused.answer(request, nodes, edit outbox)
  if request.action is :create(_) and reply is :previous(_) { @shares[request.directory] = unused }
  reply
}

pub fn Node.receive(edit self, take message: Message, nodes: Roster, edit outbox: List<Message>) {
  spec was = (old self).share_of(old message.directory)
  claim @changes_only(old self, message.directory)
  claim if was.is_ready_for(message, nodes) {
    now = @share_of(message.directory)
    now.follows(was, nodes, old outbox, outbox) and now.has_received(was, message, outbox)
  }

  directory = message.directory
  @share(directory).receive(message, nodes, edit outbox)
}

// Returns the directories that have reached this node.
pub fn Node.directories(self) -> List<DirectoryId> {
  claim every directory: DirectoryId { result.has(directory) or @share_of(directory).is_unused() }

  @shares.keys()
}

pub fn Node.start_moves(
  edit self,
  directory: DirectoryId,
  nodes: Roster,
  edit outbox: List<Message>,
) {
  spec was = (old self).share_of(directory)
  claim @changes_only(old self, directory)
  claim if was.is_sound(nodes) {
    now = @share_of(directory)
    now.follows(was, nodes, old outbox, outbox)
      and now.has_only_begun_moves(was, nodes)
      and now.is_all_placed(nodes)
  }

  @share(directory).start_moves(nodes, edit outbox)
}

pub fn Node.resend(self, edit outbox: List<Message>) {
  claim if @is_sound() { @has_sent(old outbox, outbox) }
  claim every directory: DirectoryId {
    every id: PartitionId {
      if @is_sound() { @share_of(directory).has_resent(outbox, id) }
    }
  }

  for _directory, share in @shares {
    invariant if @is_sound() { @has_sent(old outbox, outbox) }
    invariant every done: DirectoryId {
      every id: PartitionId {
        if @is_sound() and not _rest.has(done) { @share_of(done).has_resent(outbox, id) }
      }
    }

    prove identical(share, @share_of(_directory))
    spec before = outbox
    share.resend(edit outbox)
    prove every done: DirectoryId { @share_of(done).has_kept(before, outbox) } by {
      what_was_told_stays(@share_of(done), before, outbox)
    }
  }
}

pub fn Node.source_of(self, directory: DirectoryId, id: PartitionId) -> Place? {
  claim result == @share_of(directory).source_of(id)

  (try @shares.get(directory)).source_of(id)
}

pub fn Node.handover(self, directory: DirectoryId, source: Place, target: Place) -> Message? {
  claim (result is not none) == @share_of(directory).map.points_to(target)
  claim if result is some(message) { message.is_handover(@share_of(directory).directory, target) }

  share = @shares.get(directory) else panic("a node keeps its share of what it has sent")
  share.handover(source, target)
}

fn Node.share(edit self, directory: DirectoryId) -> edit Share {
  @shares.get_or_insert_by(directory, () => Share.new(@layout, directory, @number))
}
