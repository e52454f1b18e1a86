// A simulated storage node, with its share of each directory that has reached it.
import ../routing/hash_range { PartitionId }
import ../routing/layout { DirectoryId, Layout }
import ./messages { Message, Reply, Request }
import ./share { Share }

pub type Node { layout: Layout, number: Size, pub readonly shares: Map<DirectoryId, Share> }

pub fn Node.new(layout: Layout, number: Size) -> Node { Node { layout, number, shares: Map() } }

pub fn Node.answer(edit self, request: Request, edit outbox: List<Message>) -> Reply {
  if edit @shares.get(request.directory) is some(share) {
    return share.answer(request, edit outbox)
  }

  // A directory takes no room until a name is created in its first partition.
  if request.action is :create(_) and request.guess == 0 {
    @share(request.directory).answer(request, edit outbox)
  } else {
    Share.new(@layout, request.directory, @number).answer(request, edit outbox)
  }
}

pub fn Node.receive(edit self, take message: Message, edit outbox: List<Message>) {
  @share(message.directory).receive(take message.body, edit outbox)
}

pub fn Node.resend(self, edit outbox: List<Message>) {
  for _, share in @shares { share.resend(edit outbox) }
}

pub fn Node.handover(self, directory: DirectoryId, id: PartitionId) -> Message? {
  (try @shares.get(directory)).handover(id)
}

fn Node.share(edit self, directory: DirectoryId) -> edit Share {
  @shares.get_or_insert_by(directory, () => Share.new(@layout, directory, @number))
}
