// A simulated storage node, with its share of each directory that has reached it.
import ../routing/hash_range { PartitionId }
import ../routing/layout { DirectoryId, Layout }
import ./messages { Message, Reply, Request }
import ./share { Share }

pub type Node { layout: Layout, number: Size, pub readonly shares: Map<DirectoryId, Share> }

// A node that has no share of a directory acts as if it had a new one.
pub spec fn Node.share_of(self, directory: DirectoryId) -> Share {
  opaque

  @shares.get(directory) else Share.new(@layout, directory, @number)
}

pub spec fn Node.changes_only(self, was: Node, changed: DirectoryId) -> Bool {
  every directory: DirectoryId {
    directory == changed or identical(@share_of(directory), was.share_of(directory))
  }
}

spec fn Node.is_sound(self) -> Bool {
  every directory: DirectoryId {
    @share_of(directory).is_sound() and @share_of(directory).directory == directory
  }
}

pub spec fn Node.has_sent(self, before: [Message], outbox: [Message]) -> Bool {
  before.size <= outbox.size
    and (every i in 0..before.size { identical(outbox[i], before[i]) })
    and every i in before.size..outbox.size { @share_of(outbox[i].directory).could_send(outbox[i]) }
}

pub fn Node.new(layout: Layout, number: Size) -> Node {
  claim every directory: DirectoryId {
    identical(result.share_of(directory), Share.new(layout, directory, number))
  }

  Node { layout, number, shares: Map() }
}

pub fn Node.answer(edit self, request: Request, edit outbox: List<Message>) -> Reply {
  spec was = (old self).share_of(request.directory)
  claim @changes_only(old self, request.directory)
  claim if was.is_sound() {
    @share_of(request.directory).follows(was, old outbox, outbox)
  }

  claim if was.is_sound() {
    @share_of(request.directory).has_answered(was, request, result)
  }

  if edit @shares.get(request.directory) is some(share) {
    return share.answer(request, edit outbox)
  }

  // A directory takes no room until a name is created in its first partition.
  if request.action is :create(_) and request.guess == 0 {
    @share(request.directory).answer(request, edit outbox)
  } else {
    Share.new(@layout, request.directory, @number).answer(request, edit outbox)
  }
}

pub fn Node.receive(edit self, take message: Message, edit outbox: List<Message>) {
  spec was = (old self).share_of(old message.directory)
  claim @changes_only(old self, message.directory)
  claim if was.is_sound() and was.is_ready_for(message.body) {
    now = @share_of(message.directory)
    now.follows(was, old outbox, outbox) and now.has_received(was, message.body, outbox)
  }

  @share(message.directory).receive(take message.body, edit outbox)
}

pub fn Node.resend(self, edit outbox: List<Message>) {
  claim if @is_sound() { @has_sent(old outbox, outbox) }
  claim every directory: DirectoryId {
    every child: PartitionId {
      if @is_sound() { @share_of(directory).has_resent(outbox, child) }
    }
  }

  for _directory, share in @shares {
    invariant if @is_sound() { @has_sent(old outbox, outbox) }
    invariant every done: DirectoryId {
      every child: PartitionId {
        if @is_sound() and not _rest.has(done) { @share_of(done).has_resent(outbox, child) }
      }
    }

    prove identical(share, @share_of(_directory))
    share.resend(edit outbox)
  }
}

pub fn Node.handover(self, directory: DirectoryId, id: PartitionId) -> Message? {
  claim id == 0 or identical(result, @share_of(directory).handover(id))

  (try @shares.get(directory)).handover(id)
}

fn Node.share(edit self, directory: DirectoryId) -> edit Share {
  @shares.get_or_insert_by(directory, () => Share.new(@layout, directory, @number))
}
