// All of a cluster's nodes. This only passes each request or message to the one that it's for, and
// it's where the claims about single nodes add up to claims about whole directories.
import ../routing/hash_range { PartitionId, parent_of }
import ../routing/layout { DirectoryId, Layout, node_of }
import ../storage/block { Name }
import ./listing { a_node_sends_a_true_page, is_true_page }
import ./messages { Message, Reply, Request }
import ./node { Node }
import ./progress {
  is_driven, is_in_second_round, is_on_course, is_progress, new_splits_are_driven,
  progress_stays_on_course, receiving_is_progress, resending_drives_every_split, ticks_left,
}
import ./spread { Spread, an_unused_directory_is_sound, basics }
import ./steps {
  a_node_is_ready_for_what_is_allowed, a_node_sends_what_is_allowed, all_basics, answering_is_safe,
  has_applied, has_same_names, is_safe_step, is_true_reply, receiving_is_safe,
}

pub type NodeSet { pub readonly layout: Layout, pub readonly members: List<Node> }
  claim @members.size == @layout.node_count
  claim every directory: DirectoryId { spread_of(@layout, @members, directory).is_sound() }

spec fn spread_of(layout: Layout, members: [Node], directory: DirectoryId) -> Spread {
  opaque

  require members.size == layout.node_count
  claim result.layout == layout,
    result.directory == directory,
    result.home == layout.home_of(directory)
  claim every number in 0..members.size {
    identical(result.shares[number], members[number].share_of(directory))
  }

  Spread {
    layout,
    directory,
    home: layout.home_of(directory),
    shares: members.map(member => member.share_of(directory)),
  }
}

pub spec fn NodeSet.spread(self, directory: DirectoryId) -> Spread {
  spread_of(@layout, @members, directory)
}

pub spec fn NodeSet.allows(self, message: Message) -> Bool {
  @spread(message.directory).allows(message)
}

// Each directory has only taken safe steps, and the outbox has only gained harmless messages.
pub spec fn NodeSet.follows(self, was: NodeSet) -> Bool {
  @layout == was.layout
    and every directory: DirectoryId { is_safe_step(was.spread(directory), @spread(directory)) }
}

pub spec fn NodeSet.has_sent(self, before: [Message], outbox: [Message]) -> Bool {
  before.size <= outbox.size
    and (every i in 0..before.size { identical(outbox[i], before[i]) })
    and every i in before.size..outbox.size { @allows(outbox[i]) }
}

pub spec fn NodeSet.has_names_of(self, was: NodeSet) -> Bool {
  every directory: DirectoryId { has_same_names(was.spread(directory), @spread(directory)) }
}

pub spec fn NodeSet.changes_only(self, was: NodeSet, changed: DirectoryId) -> Bool {
  every directory: DirectoryId {
    directory == changed or identical(@spread(directory), was.spread(directory))
  }
}

// Every split that's under way has a message among these that will take it further.
pub spec fn NodeSet.is_driven_by(self, messages: [Message]) -> Bool {
  every directory: DirectoryId {
    every child: PartitionId { is_driven(@spread(directory), messages, child) }
  }
}

// Each second round has ended, or is a tick nearer to its end.
pub spec fn NodeSet.shortens_every_wait(
  self,
  was: NodeSet,
  before: [Message],
  in_flight: [Message],
) -> Bool {
  every directory: DirectoryId {
    every child: PartitionId {
      earlier = was.spread(directory)
      later = @spread(directory)
      if is_in_second_round(earlier, child) {
        (later.is_made(child) or is_in_second_round(later, child))
          and ticks_left(later, in_flight, child) < ticks_left(earlier, before, child)
      }
    }
  }
}

pub fn NodeSet.new(layout: Layout) -> NodeSet {
  claim result.layout == layout
  claim every directory: DirectoryId {
    every name: Name { result.spread(directory).value_of(name) is none }
  }

  members = List.filled_by(layout.node_count, number => Node.new(layout, number))
  prove every directory: DirectoryId {
    unused = spread_of(layout, members, directory)
    unused.is_sound() and every name: Name { unused.value_of(name) is none }
  } by {
    an_unused_directory_is_sound(spread_of(layout, members, directory))
  }

  NodeSet { layout, members }
}

// `number` is the node of the partition that the request guesses.
pub fn NodeSet.answer(
  edit self,
  number: Size,
  request: Request,
  edit outbox: List<Message>,
) -> Reply {
  spec was = (old self).spread(request.directory)
  proved require number == was.node_for(request.guess)
  claim @follows(old self),
    @has_sent(old outbox, outbox),
    @changes_only(old self, request.directory)
  claim is_true_reply(was, request, result)
  claim if result is :page(page) {
    is_true_page(@spread(request.directory), request.cursor(), page)
  }

  claim has_applied(was, @spread(request.directory), request.full_name(), request.action, result)
  claim result is :previous(_) | :page(_) or identical(@spread(request.directory), was)
  claim if (old self).is_driven_by(old outbox) { @is_driven_by(outbox) }

  proof all_basics(was)
  reply = @members[number].answer(request, edit outbox)
  proof {
    now = spread_of(@layout, @members, request.directory)
    answering_is_safe(was, now, request, reply)
    if reply is :page(page) { a_node_sends_a_true_page(was, now, request, page) }
    new_splits_are_driven(was, now, number, 0, old outbox, outbox)
    a_node_sends_what_is_allowed(now, number)
    other_directories_are_unchanged(@layout, old @members, @members, request.directory)
  }

  reply
}

pub fn NodeSet.receive(edit self, take message: Message, edit outbox: List<Message>) {
  spec was = (old self).spread(old message.directory)
  proved require @allows(message)
  claim @follows(old self), @has_sent(old outbox, outbox), @has_names_of(old self)
  claim if message.body is :handed_over(id) { @spread(message.directory).is_open(id) }
  claim every directory: DirectoryId {
    every child: PartitionId {
      is_progress((old self).spread(directory), @spread(directory), message, outbox, child)
    }
  }

  spec received = message
  spec before = was
  proof all_basics(was)
  proof a_node_is_ready_for_what_is_allowed(was, message)
  @members[message.node].receive(message, edit outbox)
  proof {
    now = spread_of(@layout, @members, received.directory)
    receiving_is_safe(before, now, received, outbox)
    receiving_is_progress(before, now, received, old outbox, outbox)
    a_node_sends_what_is_allowed(now, received.node)
    other_directories_are_unchanged(@layout, old @members, @members, received.directory)
  }
}

// Returns the messages that these lead to.
pub fn NodeSet.receive_all(edit self, take arriving: List<Message>) -> List<Message> {
  proved require @is_driven_by(arriving), every message in arriving { @allows(message) }
  claim @follows(old self), @has_names_of(old self)
  claim @is_driven_by(result), every message in result { @allows(message) }
  claim @shortens_every_wait(old self, arriving, result)

  var outbox = List<Message>()
  for _done, message in take arriving {
    invariant @follows(old self), @has_names_of(old self)
    invariant every sent in outbox { @allows(sent) }
    invariant every directory: DirectoryId {
      every child: PartitionId {
        is_on_course(
          (old self).spread(directory),
          @spread(directory),
          old arriving,
          _done,
          outbox,
          child,
        )
      }
    }

    spec before = self
    spec sent_before = outbox
    @receive(message, edit outbox)
    prove every directory: DirectoryId {
      every child: PartitionId {
        is_on_course(
          (old self).spread(directory),
          @spread(directory),
          old arriving,
          _done + 1,
          outbox,
          child,
        )
      }
    } by {
      progress_stays_on_course(
        (old self).spread(directory),
        before.spread(directory),
        @spread(directory),
        old arriving,
        _done,
        sent_before,
        outbox,
        child,
      )
    }
  }

  outbox
}

pub fn NodeSet.resend(self, edit outbox: List<Message>) {
  claim @has_sent(old outbox, outbox), @is_driven_by(outbox)

  for number, member in @members {
    invariant every done in 0..number {
      every directory: DirectoryId {
        every child: PartitionId { @members[done].share_of(directory).has_resent(outbox, child) }
      }
    }

    proof a_member_is_sound(self, number)
    member.resend(edit outbox)
  }

  prove every directory: DirectoryId {
    every child: PartitionId { is_driven(@spread(directory), outbox, child) }
  } by {
    resending_drives_every_split(@spread(directory), outbox, child)
  }
}

// Asks a partition's parent for the message that opens it. `home` is the directory's first node.
pub fn NodeSet.handover(self, directory: DirectoryId, home: Size, id: PartitionId) -> Message? {
  proved require home == @spread(directory).home
  claim (result is not none) == @spread(directory).is_made(id)
  claim if result is some(message) {
    @allows(message)
      and message.directory == directory
      and message.body is :handed_over(child)
      and child == id
  }

  parent_node = node_of(parent_of(id), home, @layout.node_count)
  proof basics(@spread(directory), id)
  @members[parent_node].handover(directory, id)
}

proof fn a_member_is_sound(nodes: NodeSet, number: Size) {
  require number < nodes.members.size

  claim every directory: DirectoryId {
    nodes.spread(directory).fits(nodes.members[number].share_of(directory), number)
  }

  claim every message: Message {
    if nodes.members[number].share_of(message.directory).could_send(message) {
      nodes.allows(message)
    }
  } by {
    // What a node says of itself is true of the whole directory.
    a_node_sends_what_is_allowed(nodes.spread(message.directory), number)
  }
}

proof fn other_directories_are_unchanged(
  layout: Layout,
  was: [Node],
  now: [Node],
  changed: DirectoryId,
) {
  require was.size == layout.node_count, now.size == was.size
  require every number in 0..was.size { now[number].changes_only(was[number], changed) }

  claim every directory: DirectoryId {
    directory == changed
      or identical(spread_of(layout, now, directory), spread_of(layout, was, directory))
  }
}
