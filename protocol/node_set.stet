// All of a cluster's nodes. This only passes each request or message to the one that it's for, and
// it's where the claims about single nodes add up to claims about whole directories.
import ../routing/hash_range { PartitionId }
import ../routing/layout { DirectoryId, Layout, NodeCount, Place }
import ../routing/roster { Roster }
import ../storage/block { Name }
import ./growth {
  an_addition_only_sends_on, beginning_moves_is_safe, growing_is_safe, has_only_added_nodes,
  is_only_sent_on,
}
import ./listing { a_node_sends_a_true_page, is_true_page }
import ./messages { Message, Messages, Reply, Request, only_adds_to }
import ./node { Node }
import ./progress {
  is_driven, is_in_second_round, is_on_course, is_progress, new_transfers_are_driven,
  progress_stays_on_course, receiving_is_progress, resending_drives_every_transfer, ticks_left,
}
import ./share { Share, moves_add_up }
import ./spread { Spread, an_unused_directory_is_sound, place_basics, transfer_basics }
import ./steps {
  a_node_is_ready_for_what_is_allowed, a_node_sends_what_is_allowed, all_basics, answering_is_safe,
  has_applied, has_same_names, is_safe_step, is_true_reply, receiving_is_safe, stage,
}
import ./waits { a_handover_keeps_the_waits, answering_keeps_the_waits, has_same_waits, is_held_up }

pub type NodeSet { pub readonly roster: Roster, pub readonly members: List<Node> }
  claim @members.size == @roster.node_count()
  claim every directory: DirectoryId { spread_of(@roster, @members, directory).is_sound() }
  // A timeout visits each partition that has a transfer under way, and no other.
  claim every member in @members { member.tracks_its_transfers() }

spec fn spread_of(roster: Roster, members: [Node], directory: DirectoryId) -> Spread {
  opaque

  require members.size == roster.node_count()
  claim result.roster == roster, result.directory == directory
  claim every number in 0..members.size {
    identical(result.shares[number], members[number].share_of(directory))
  }

  Spread { roster, directory, shares: members.map(member => member.share_of(directory)) }
}

pub spec fn NodeSet.spread(self, directory: DirectoryId) -> Spread {
  spread_of(@roster, @members, directory)
}

pub spec fn NodeSet.allows(self, message: Message) -> Bool {
  @spread(message.directory).allows(message)
}

// Each directory has only taken safe steps, and the outbox has only gained harmless messages.
pub spec fn NodeSet.follows(self, was: NodeSet) -> Bool {
  @roster == was.roster
    and (@is_placed() or not was.is_placed())
    and every directory: DirectoryId { is_safe_step(was.spread(directory), @spread(directory)) }
}

pub spec fn NodeSet.is_placed(self) -> Bool {
  opaque

  every directory: DirectoryId { @spread(directory).is_placed() }
}

// The first `count` nodes are putting off no move.
spec fn NodeSet.has_started(self, count: Size) -> Bool {
  count <= @members.size and every number in 0..count {
    every directory: DirectoryId { @members[number].share_of(directory).is_all_placed(@roster) }
  }
}

spec fn NodeSet.has_only_begun_moves(self, was: NodeSet) -> Bool {
  @roster == was.roster and every number in 0..@members.size {
    every directory: DirectoryId {
      @members[number].share_of(directory)
        .has_only_begun_moves(was.members[number].share_of(directory), @roster)
    }
  }
}

// What holds from any point of an addition to any later one, once the new nodes are there.
spec fn NodeSet.has_gone_on(self, was: NodeSet, before: Messages, outbox: Messages) -> Bool {
  opaque

  @follows(was)
    and @has_names_of(was)
    and @has_only_begun_moves(was)
    and @has_sent(before, outbox)
    and (@is_driven_by(outbox) or not was.is_driven_by(before))
}

pub spec fn NodeSet.has_sent(self, before: Messages, outbox: Messages) -> Bool {
  only_adds_to(before, outbox) and every i in before.size..outbox.size { @allows(outbox[i]) }
}

pub spec fn NodeSet.has_names_of(self, was: NodeSet) -> Bool {
  every directory: DirectoryId { has_same_names(was.spread(directory), @spread(directory)) }
}

pub spec fn NodeSet.changes_only(self, was: NodeSet, changed: DirectoryId) -> Bool {
  every directory: DirectoryId {
    directory == changed or identical(@spread(directory), was.spread(directory))
  }
}

// Every transfer that's under way has a message among these that will take it further.
pub spec fn NodeSet.is_driven_by(self, messages: Messages) -> Bool {
  every directory: DirectoryId {
    every target: Place { is_driven(@spread(directory), messages, target) }
  }
}

// Each second round has ended, or is a tick nearer to its end.
pub spec fn NodeSet.shortens_every_wait(
  self,
  was: NodeSet,
  before: Messages,
  in_flight: Messages,
) -> Bool {
  every directory: DirectoryId {
    every target: Place {
      earlier = was.spread(directory)
      later = @spread(directory)
      if is_in_second_round(earlier, target) {
        (later.has_reached(target) or is_in_second_round(later, target))
          and ticks_left(later, in_flight, target) < ticks_left(earlier, before, target)
      }
    }
  }
}

pub fn NodeSet.new(layout: Layout) -> NodeSet {
  claim result.roster.layout == layout, result.members.size == layout.node_count
  claim result.is_placed(), result.is_driven_by(Messages())
  claim every directory: DirectoryId {
    every name: Name { result.spread(directory).value_of(name) is none }
  }

  roster = Roster.new(layout)
  members = List.filled_by(layout.node_count, number => Node.new(layout, number))
  prove every directory: DirectoryId {
    unused = spread_of(roster, members, directory)
    unused.is_sound() and every name: Name { unused.value_of(name) is none }
  } by {
    an_unused_directory_is_sound(spread_of(roster, members, directory))
  }

  prove every directory: DirectoryId {
    every target: Place {
      stage(spread_of(roster, members, directory), target) is :idle
    }
  } by {
    an_unused_directory_is_sound(spread_of(roster, members, directory))
    place_basics(spread_of(roster, members, directory), target)
  }

  NodeSet { roster, members }
}

// Adds empty nodes and tells the others, each of which starts its own moves.
pub fn NodeSet.add_nodes(edit self, count: NodeCount, edit outbox: Messages) {
  claim @members.size == old @members.size + count, @roster.grew_from(old @roster), @is_placed()
  claim @has_names_of(old self), @has_sent(old outbox, outbox)
  claim every message: Message { @allows(message) or not (old self).allows(message) }
  claim if (old self).is_driven_by(old outbox) { @is_driven_by(outbox) }
  claim if (old self).is_placed() {
    every directory: DirectoryId {
      is_only_sent_on((old self).spread(directory), @spread(directory))
    }
  }

  @grow(count)
  spec grown = self
  @start_all_moves(edit outbox)
  prove every directory: DirectoryId {
    if (old self).spread(directory).is_placed() {
      is_only_sent_on((old self).spread(directory), @spread(directory))
    }
  } by {
    an_addition_only_sends_on(
      (old self).spread(directory),
      grown.spread(directory),
      @spread(directory),
    )
  }
}

fn NodeSet.grow(edit self, count: NodeCount) {
  claim @members.size == old @members.size + count, @roster.grew_from(old @roster)
  claim every directory: DirectoryId {
    has_only_added_nodes((old self).spread(directory), @spread(directory))
  }

  first = @members.size
  added = List.filled_by(count, i => Node.new(@roster.layout, first + i))
  @members.append(added)
  @roster.add_nodes(count)
  prove every directory: DirectoryId {
    now = spread_of(@roster, @members, directory)
    now.is_sound() and has_only_added_nodes((old self).spread(directory), now)
  } by {
    growing_is_safe((old self).spread(directory), spread_of(@roster, @members, directory))
  }
}

fn NodeSet.start_all_moves(edit self, edit outbox: Messages) {
  claim @has_gone_on(old self, old outbox, outbox), @is_placed()

  for number in 0..@members.size {
    // The nodes before this one have begun all of their moves.
    invariant @roster == old @roster,
      @has_gone_on(old self, old outbox, outbox),
      @has_started(number)

    directories = @members[number].directories()
    for _done, directory in directories {
      invariant @roster == old @roster,
        @has_gone_on(old self, old outbox, outbox),
        @has_started(number)
      invariant every other: DirectoryId {
        @members[number].share_of(other).is_all_placed(@roster) or directories[_done..].has(other)
      }

      spec earlier = self
      spec sent = outbox
      @start_moves(number, directory, edit outbox)
      proof going_on_adds_up(old self, earlier, self, old outbox, sent, outbox)
    }
  }
}

fn NodeSet.start_moves(edit self, number: Size, directory: DirectoryId, edit outbox: Messages) {
  proved require number < @members.size
  claim @roster == old @roster, @has_gone_on(old self, old outbox, outbox)
  claim @members[number].share_of(directory).is_all_placed(@roster)

  spec was = @spread(directory)
  proof all_basics(was)
  @members[number].start_moves(directory, @roster, edit outbox)
  proof {
    now = spread_of(@roster, @members, directory)
    beginning_moves_is_safe(was, now, number)
    new_transfers_are_driven(was, now, number, old outbox, outbox)
    a_node_sends_what_is_allowed(now, number)
    other_directories_are_unchanged(@roster, old @members, @members, directory)
  }
}

pub fn NodeSet.answer(edit self, request: Request, edit outbox: Messages) -> Reply {
  spec was = (old self).spread(request.directory)
  claim @follows(old self),
    @has_sent(old outbox, outbox),
    @changes_only(old self, request.directory)
  claim is_true_reply(was, request, result)
  claim if result is :page(page) {
    is_true_page(@spread(request.directory), request.cursor(), page)
  }

  claim has_applied(was, @spread(request.directory), request.full_name(), request.action, result)
  claim result is :previous(_) | :page(_) or identical(@spread(request.directory), was)
  claim has_same_waits(was, @spread(request.directory))
  claim if request.action.can_be_held_up() and result is :previous(_) {
    not is_held_up(was, request.hash)
  }

  claim if (old self).is_driven_by(old outbox) { @is_driven_by(outbox) }

  // A client may have heard of this node in a copy of the cluster that has more.
  number = request.guess.node
  if number >= @members.size { return :not_open }

  proof all_basics(was)
  reply = @members[number].answer(request, @roster, edit outbox)
  proof {
    now = spread_of(@roster, @members, request.directory)
    answering_is_safe(was, now, request, reply)
    answering_keeps_the_waits(was, now, request, reply)
    if reply is :page(page) { a_node_sends_a_true_page(was, now, request, page) }
    new_transfers_are_driven(was, now, number, old outbox, outbox)
    a_node_sends_what_is_allowed(now, number)
    other_directories_are_unchanged(@roster, old @members, @members, request.directory)
  }

  reply
}

pub fn NodeSet.receive(edit self, take message: Message, edit outbox: Messages) {
  spec was = (old self).spread(old message.directory)
  proved require @allows(message)
  claim @follows(old self), @has_sent(old outbox, outbox), @has_names_of(old self)
  claim if message.body is :handed_over and was.held_at(message.target) is not none {
    @spread(message.directory).is_past_arrival(message.target)
  }

  claim if message.body is :handed_over { has_same_waits(was, @spread(message.directory)) }
  claim every directory: DirectoryId {
    every target: Place {
      is_progress((old self).spread(directory), @spread(directory), message, outbox, target)
    }
  }

  spec received = message
  spec before = was
  proof a_node_is_ready_for_what_is_allowed(was, message)
  @members[message.node()].receive(message, @roster, edit outbox)
  proof {
    now = spread_of(@roster, @members, received.directory)
    receiving_is_safe(before, now, received, outbox)
    receiving_is_progress(before, now, received, old outbox, outbox)
    if received.body is :handed_over { a_handover_keeps_the_waits(before, now, received, outbox) }
    a_node_sends_what_is_allowed(now, received.node())
    other_directories_are_unchanged(@roster, old @members, @members, received.directory)
  }
}

// Returns the messages that these lead to.
pub fn NodeSet.receive_all(edit self, take arriving: Messages) -> Messages {
  proved require @is_driven_by(arriving), every message in arriving { @allows(message) }
  claim @follows(old self), @has_names_of(old self)
  claim @is_driven_by(result), every message in result { @allows(message) }
  claim @shortens_every_wait(old self, arriving, result)

  var outbox = Messages()
  for _done, message in take arriving {
    // Each delivery is a safe step, and only leads to harmless messages.
    invariant @follows(old self), @has_names_of(old self), every sent in outbox { @allows(sent) }
    invariant every directory: DirectoryId {
      every target: Place {
        is_on_course(
          (old self).spread(directory),
          @spread(directory),
          old arriving,
          _done,
          outbox,
          target,
        )
      }
    }

    spec before = self
    spec sent_before = outbox
    @receive(message, edit outbox)
    prove every directory: DirectoryId {
      every target: Place {
        is_on_course(
          (old self).spread(directory),
          @spread(directory),
          old arriving,
          _done + 1,
          outbox,
          target,
        )
      }
    } by {
      progress_stays_on_course(
        (old self).spread(directory),
        before.spread(directory),
        @spread(directory),
        old arriving,
        _done,
        sent_before,
        outbox,
        target,
      )
    }
  }

  outbox
}

pub fn NodeSet.resend(self, edit outbox: Messages) {
  claim @has_sent(old outbox, outbox), @is_driven_by(outbox)

  for number, member in @members {
    invariant every done in 0..number {
      every directory: DirectoryId {
        every id: PartitionId { @members[done].share_of(directory).has_resent(outbox, id) }
      }
    }

    proof a_member_is_sound(self, number)
    spec before = outbox
    member.resend(edit outbox)
    prove every sender: Share { sender.has_kept(before, outbox) }
  }

  prove every directory: DirectoryId {
    every target: Place { is_driven(@spread(directory), outbox, target) }
  } by {
    resending_drives_every_transfer(@spread(directory), outbox, target)
  }
}

// Asks a node where an arriving copy is from, and that node for the message that opens it.
pub fn NodeSet.handover(self, directory: DirectoryId, target: Place) -> Message? {
  claim (result is not none)
    == (@spread(directory).leads_on(target) and not @spread(directory).is_past_arrival(target))
  claim if result is some(message) {
    @allows(message)
      and message.is_handover(directory, target)
      and @spread(directory).held_at(target) is not none
  }

  proof place_basics(@spread(directory), target)
  source = try (try @members.get(target.node)).source_of(directory, target.id)
  proof transfer_basics(@spread(directory), source, target)
  proof all_basics(@spread(directory))
  @members[source.node].handover(directory, source, target)
}

proof fn going_on_adds_up(
  first: NodeSet,
  middle: NodeSet,
  last: NodeSet,
  before: Messages,
  between: Messages,
  outbox: Messages,
) {
  require middle.has_gone_on(first, before, between), last.has_gone_on(middle, between, outbox)

  claim last.has_gone_on(first, before, outbox), last.members.size == middle.members.size
  claim every number in 0..last.members.size {
    every directory: DirectoryId {
      last.members[number].share_of(directory).is_all_placed(last.roster)
        or not middle.members[number].share_of(directory).is_all_placed(last.roster)
    }
  }

  prove every number in 0..last.members.size {
    every directory: DirectoryId {
      share = last.members[number].share_of(directory)
      share.has_only_begun_moves(first.members[number].share_of(directory), last.roster)
        and (share.is_all_placed(last.roster)
          or not middle.members[number].share_of(directory).is_all_placed(last.roster))
    }
  } by {
    moves_add_up(
      first.members[number].share_of(directory),
      middle.members[number].share_of(directory),
      last.members[number].share_of(directory),
      last.roster,
    )
  }
}

proof fn a_member_is_sound(node_set: NodeSet, number: Size) {
  require number < node_set.members.size

  claim every directory: DirectoryId {
    node_set.spread(directory).fits(node_set.members[number].share_of(directory), number)
  }

  claim every message: Message {
    if node_set.members[number].share_of(message.directory).could_send(message) {
      node_set.allows(message)
    }
  } by {
    // What a node says of itself is true of the whole directory.
    a_node_sends_what_is_allowed(node_set.spread(message.directory), number)
  }
}

proof fn other_directories_are_unchanged(
  roster: Roster,
  was: [Node],
  now: [Node],
  changed: DirectoryId,
) {
  require was.size == roster.node_count(), now.size == was.size
  require every number in 0..was.size { now[number].changes_only(was[number], changed) }

  claim every directory: DirectoryId {
    directory == changed
      or identical(spread_of(roster, now, directory), spread_of(roster, was, directory))
  }
}
