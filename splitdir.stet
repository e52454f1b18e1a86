// A directory that splits its hash ranges across simulated storage nodes as it grows.
//
//     var cluster = Cluster.new(key, nodes: 8)
//     var client = cluster.open(channel_id)
//     cluster.create(edit client, "cat.png", 1001)
//     attachment = cluster.lookup(edit client, "cat.png")
//
// There's no coordinator. Each node splits and moves its own partitions, and each client finds them
// by its own map, which nodes correct when it guesses wrong. A Cluster only carries their messages.

pub module

part proofs/splitdir

import ./protocol/growth { is_only_sent_on }
import ./protocol/listing { is_true_page }
import ./protocol/messages { Action, Message, Messages, Reply, Request, keeps_the_others }
import ./protocol/node_set { NodeSet }
import ./protocol/pages
import ./protocol/progress {
  a_delivery_leaves_it_driven, a_wait_is_for_the_latest_transfer, awaited, could_await, is_driven,
  is_in_second_round, nothing_is_due_when_all_is_quiet, ticks_left,
}
import ./protocol/steps { has_applied, has_same_names, is_true_reply }
import ./protocol/waits { has_same_waits, is_held_up }
import ./routing/hash_range { PartitionId }
import ./routing/layout { Layout, Place }
import ./routing/place_map { PlaceMap }
import ./storage/block { Name }
import ./storage/table { Table }

// The caller's number for a directory, such as a channel's id.
pub type DirectoryId = layout.DirectoryId

// The first two are at least 1, and a depth is from 0 to 32.
pub type NodeCount = layout.NodeCount
pub type SizeLimit = layout.SizeLimit
pub type Depth = hash_range.Depth

// A page of a listing has `entries`, each with a `name` and a `value`, and the `next` page's
// cursor.
pub type Page = pages.Page
pub type Entry = pages.Entry

// A name has to fit in one block.
pub const max_name_size = block.max_name_size

// Calls on many names work through them in groups of this size.
const group_size = 32

// Why a change was refused. It then changed nothing. `busy` only happens while the network is
// paused.
pub type Refusal = exists(u64) | name_too_long | busy

Refusal is Shown {
  fn text(self) -> Text {
    match self {
      :exists(_) => "the directory already has that name"
      :name_too_long => "a name can have at most {max_name_size} bytes"
      :busy => "the name is moving to another node, and the network is paused"
    }
  }
}

// The nodes, and the messages that are on their way between them.
pub type Cluster {
  node_set: NodeSet,
  in_flight: Messages = Messages(),
  is_paused: Bool = false,
  is_timeout_due: Bool = false,
}
  // No message can do harm, however late or often it arrives.
  claim every message in @in_flight { @node_set.allows(message) }
  // No name is stored under the wrong hash, where a listing would show it and a lookup wouldn't.
  claim every directory: DirectoryId { @node_set.spread(directory).has_true_hashes() }
  // No split or move is forgotten.
  claim @node_set.is_placed()
  claim @is_timeout_due or @node_set.is_driven_by(@in_flight)
  // No split, move or addition, and no fault of the network, changes any name.
  claim every pub method except [create, create_all, remove, rename] { @has_names_of(old self) }
  // The other claims read the settings and the pause, so only the caller may choose those.
  claim every pub method { @node_set.roster.layout == old @node_set.roster.layout }
  claim every pub method except [pause_network, resume_network] { @is_paused == old @is_paused }

// One user's view of one directory. It works with any cluster that was made with the same key and
// settings.
pub type Client {
  layout: Layout,
  directory: DirectoryId,
  map: PlaceMap,
  pub readonly redirects: Int = 0,
}
  claim @map.is_for(@layout, @directory)

// What `Cluster.partitions` says about each. It has 1 in 2^depth of the directory's hashes, and
// `node` is the one that answers for it now.
pub data PartitionInfo {
  id: Int,
  depth: Int,
  node: Int,
  names: Int,
  blocks: Int,
  is_splitting: Bool,
  is_moving: Bool,
}

// What `Cluster.node_loads` says about a node, over all directories. `names` counts those that it
// answers for, and `blocks` all that it holds, including copies that are still arriving.
pub data NodeLoad { names: Int, blocks: Int }

// `key` is 16 bytes that decide where names go. If users choose the names, keep it secret.
//
// A partition splits when it has more than `size_limit` names. One that has been halved `max_depth`
// times grows instead, which keeps a map to 2^max_depth bits.
pub fn Cluster.new(
  key: [u8],
  nodes: NodeCount,
  size_limit: SizeLimit = 8000,
  max_depth: Depth = 24,
) -> Cluster {
  require key.size == 16

  claim result.node_set.roster.layout.key == key, result.node_set.roster.layout.node_count == nodes
  claim result.node_set.roster.layout.size_limit == size_limit,
    result.node_set.roster.layout.max_depth == max_depth
  claim not result.is_paused, result.node_set.members.size == nodes
  claim every directory: DirectoryId {
    every name: List<u8> { result.value_of(directory, name) is none }
  }

  var key_array = [u8(0); 16]
  key_array.copy_from(key)
  layout = Layout { key: key_array, node_count: nodes, size_limit, max_depth }
  Cluster { node_set: NodeSet.new(layout) }
}

// Returns a client that knows of no splits. Every directory exists, and starts out empty.
pub fn Cluster.open(self, directory: DirectoryId) -> Client {
  claim result.directory == directory,
    result.layout == @node_set.roster.layout,
    @is_true_map(result)

  layout = @node_set.roster.layout
  Client { layout, directory, map: PlaceMap.new(layout, directory) }
}

// Adds a name with a value, such as a file's id. If the name is taken, the failure has its value.
pub fn Cluster.create(edit self, edit client: Client, name: [u8], value: u64) fails Refusal {
  spec previous = (old self).value_of(old client.directory, name)
  claim @has_set(old self, client.directory, name, if succeeds { some(value) } else { previous })
  claim if succeeds { previous is none }
  claim if fails :exists(existing) { previous == existing }
  claim (fails :name_too_long) == (name.size > 4078)
  claim if fails :busy {
    @is_paused and @is_held_up(client.directory, client.hash(name))
  }

  claim @keeps_waits(old self, client.directory)
  claim @keeps_client(old self, old client, client)
  claim terminates

  if @try_create(edit client, client.hash(name), name, value) is some(refusal) { fail refusal }
}

// Returns a name's value, or none if the directory doesn't have it.
pub fn Cluster.lookup(edit self, edit client: Client, name: [u8]) -> u64? {
  claim result == (old self).value_of(client.directory, name)
  claim @keeps_waits(old self, client.directory)
  claim @keeps_client(old self, old client, client)
  claim terminates

  value_in(@ask(edit client, client.hash(name), name, :lookup))
}

// Removes a name and returns its value, or returns none if the directory doesn't have it.
pub fn Cluster.remove(edit self, edit client: Client, name: [u8]) -> u64? fails Refusal {
  spec previous = (old self).value_of(old client.directory, name)
  claim @has_set(old self, client.directory, name, if succeeds { none } else { previous })
  claim if succeeds { result == previous } else { fails :busy and @is_paused }
  claim fails == (@is_paused and @is_held_up(client.directory, client.hash(name)))
  claim @keeps_waits(old self, client.directory)
  claim @keeps_client(old self, old client, client)
  claim terminates

  reply = @ask(edit client, client.hash(name), name, :remove)

  // Without this step, the proof needs the longer search.
  proof only_that_name_changed(old self, self, client.directory, name, :remove, reply)
  if reply is :frozen { fail :busy }
  value_in(reply)
}

// Gives a name's value to a new name in its place, and returns the value, or none if the directory
// doesn't have the old name. If the new name is taken, the failure has that name's value.
pub fn Cluster.rename(edit self, edit client: Client, old_name: [u8], new_name: [u8]) -> u64?
    fails Refusal {
  spec directory = old client.directory
  spec moving = (old self).value_of(directory, old_name)
  spec taken = (old self).value_of(directory, new_name)
  spec is_a_change = new_name.size <= 4078 and moving is not none and new_name != old_name
  spec has_to_wait = (old self).is_held_up(directory, (old client).hash(old_name))
    or (old self).is_held_up(directory, (old client).hash(new_name))

  claim (fails :name_too_long) == (new_name.size > 4078)
  claim (fails :exists(_)) == (is_a_change and taken is not none)
  claim if fails :exists(existing) { taken == existing }
  claim (fails :busy) == (is_a_change and taken is none and @is_paused and has_to_wait)
  claim if succeeds { result == moving }
  claim if succeeds and is_a_change {
    @has_renamed(old self, directory, old_name, new_name)
  } else {
    @has_set(old self, directory, old_name, moving)
  }

  // However it ends, the attachment has just one of the two names, and no other is overwritten.
  claim if moving is not none and taken is none {
    (@value_of(directory, old_name), @value_of(directory, new_name))
      == if succeeds { (none, moving) } else { (moving, none) }
  }

  claim if taken is not none { @value_of(directory, new_name) == taken }
  claim @keeps_client(old self, old client, client)
  claim terminates

  if new_name.size > max_name_size { fail :name_too_long }
  value = try @lookup(edit client, old_name)
  if new_name == old_name { return value }
  if @lookup(edit client, new_name) is some(existing) { fail :exists(existing) }

  // The creation mustn't be busy once the old name is gone. Removing the absent new name changes
  // nothing, and is busy just when the creation would be.
  if @is_paused { _ = @remove(edit client, new_name) }

  // Creating first would take a full partition over the limit, and split it.
  _ = @remove(edit client, old_name)
  @create(edit client, new_name, value)
  value
}

// Creates names in order, and returns each one's refusal, or none if it was created. In a large
// folder it's faster than `create`, since it waits for several names' memory at once.
pub fn Cluster.create_all(
  edit self,
  edit client: Client,
  entries: [([u8], u64)],
) -> List<Refusal?> {
  claim result.size == entries.size, @has_created(old self, client.directory, entries, result)
  claim (old self).lets_the_first_win(client.directory, entries, result)
  claim @keeps_client(old self, old client, client)
  claim terminates

  var refusals = List<Refusal?>()
  while refusals.size < entries.size {
    invariant @has_created(old self, client.directory, entries, refusals)
    invariant (old self).lets_the_first_win(client.directory, entries, refusals)
    decreases entries.size - refusals.size

    start = refusals.size
    group = entries[start..].first_items(group_size)
    hashes = group.map(((name, _)) => client.hash(name))
    @prefetch(client, hashes)
    for i, (name, value) in group {
      invariant @keeps_client(old self, old client, client)
      invariant refusals.size == start + i,
        @has_created(old self, client.directory, entries, refusals)

      refusals.push(@try_create(edit client, hashes[i], name, value))
    }
  }

  refusals
}

// Returns what `lookup` would for each name, and is faster in the same way.
pub fn Cluster.lookup_all(edit self, edit client: Client, names: [[u8]]) -> List<u64?> {
  claim result.size == names.size
  claim every i, value in result { value == (old self).value_of(client.directory, names[i]) }
  claim @keeps_client(old self, old client, client)
  claim terminates

  var values = List<u64?>()
  while values.size < names.size {
    decreases names.size - values.size

    start = values.size
    group = names[start..].first_items(group_size)
    hashes = group.map(name => client.hash(name))
    @prefetch(client, hashes)
    for i, name in group {
      invariant @keeps_client(old self, old client, client)
      invariant values.size == start + i, @has_names_of(old self)
      invariant every k, value in values {
        value == (old self).value_of(client.directory, names[k])
      }

      values.push(value_in(@ask(edit client, hashes[i], name, :lookup)))
    }
  }

  values
}

// Returns one partition's names, in no particular order. Pass each page's `next` as the cursor,
// until that's none. A page may be empty.
//
// A name that's there for the whole listing is in exactly one page, whatever splits meanwhile.
// That's because a name's hash fixes its position, and a page has the names from its cursor up to
// the next.
pub fn Cluster.list(edit self, edit client: Client, cursor: u64 = 0) -> Page {
  claim result.has_no_name_twice(), if result.next is some(next) { cursor < next }
  claim every name: List<u8> {
    value = @value_of(client.directory, name)
    result.value_of(name) == if result.spans(cursor, client.hash(name)) { value } else { none }
  }

  claim @keeps_client(old self, old client, client)
  claim terminates

  prove cursor.reverse_bits().reverse_bits() == cursor by bits
  :page(page) = @ask(edit client, cursor.reverse_bits(), "", :list)
    else panic("a listing is answered with a page")
  proof a_page_has_what_lookups_find(self, client.directory, cursor, page)
  page
}

// Adds empty nodes, numbered on from the last, and starts to move their share of each directory to
// them. Like splits, the moves advance with each request. Clients learn of them by redirects.
pub fn Cluster.add_nodes(edit self, count: Size) {
  claim @node_set.members.size == old @node_set.members.size + count
  claim count > 0 or identical(self, old self)

  // Each partition belongs where it did or on a new node, and all that begins is a move to one.
  claim @node_set.roster.grew_from(old @node_set.roster)
  claim every directory: DirectoryId {
    is_only_sent_on((old @node_set).spread(directory), @node_set.spread(directory))
  }

  if count > 0 { @node_set.add_nodes(count, edit @in_flight) }
}

// Lets time pass until every split or move that's due has finished, even if the network is paused.
pub fn Cluster.settle(edit self) {
  claim every directory: DirectoryId {
    every id: PartitionId { @is_settled(directory, id) }
  }

  while not @is_quiet() { @tick() }
  prove every directory: DirectoryId {
    every id: PartitionId { @is_settled(directory, id) }
  } by {
    nothing_is_due_when_all_is_quiet(@node_set.spread(directory), id)
  }
}

// Holds the messages between nodes, so that splits and moves only advance by `deliver` or `settle`.
// Clients still reach the nodes.
pub fn Cluster.pause_network(edit self) { @is_paused = true }

pub fn Cluster.resume_network(edit self) {
  claim not @is_paused

  @is_paused = false
}

// Returns how many messages are in flight. The calls below pick one by its position, oldest first.
pub fn Cluster.message_count(self) -> Size { @in_flight.size }

pub fn Cluster.deliver(edit self, position: Size) {
  require position < @message_count()

  claim keeps_the_others(old @in_flight, position, @in_flight)

  message = @in_flight.remove(position)
  @node_set.receive(message, edit @in_flight)
  prove every directory: DirectoryId {
    every target: Place {
      is_driven(@node_set.spread(directory), @in_flight, target) or @is_timeout_due
    }
  } by {
    a_delivery_leaves_it_driven(
      (old @node_set).spread(directory),
      @node_set.spread(directory),
      old @in_flight,
      position,
      @in_flight,
      target,
    )
  }
}

// Puts a second copy of a message in flight.
pub fn Cluster.duplicate(edit self, position: Size) {
  require position < @message_count()

  claim identical(@in_flight.items(), old @in_flight.items() + [old @in_flight[position]])

  @in_flight.push_back(@in_flight[position])
}

// Drops a message. The nodes time out as soon as the network runs.
pub fn Cluster.lose(edit self, position: Size) {
  require position < @message_count()

  claim @in_flight.size == old @in_flight.size - 1,
    keeps_the_others(old @in_flight, position, @in_flight)

  @in_flight.remove(position)
  @is_timeout_due = true
}

// Has each node repeat whatever it's waiting to have confirmed.
pub fn Cluster.time_out(edit self) {
  @node_set.resend(edit @in_flight)
  @is_timeout_due = false
}

// Describes the partitions that answer for a directory's names right now, in the order of their
// ids. It looks inside all the nodes at once, as only a simulation can, so it's for reports and
// tests. A directory that has never had a name has none.
pub fn Cluster.partitions(self, directory: DirectoryId) -> List<PartitionInfo> {
  home = @node_set.roster.layout.home_of(directory)
  if not @node_set.members[home].shares.has(directory) { return [] }

  var map = PlaceMap.new(@node_set.roster.layout, directory)
  for each_node in @node_set.members {
    if each_node.shares.get(directory) is some(share) { map.add_all(share.map) }
  }

  map.places().map(place => {
    share = @node_set.members[place.node].shares.get(directory)
      else panic("a transfer only ends once its target has the names")
    partition = share.partition(place.id)
    PartitionInfo {
      id: place.id,
      depth: partition.range.depth,
      node: place.node,
      names: partition.size(),
      blocks: partition.block_count(),
      is_splitting: partition.is_splitting(),
      is_moving: partition.is_moving(),
    }
  })
}

// Describes each node, in the order of their numbers. Like `partitions`, it's for reports and
// tests.
pub fn Cluster.node_loads(self) -> List<NodeLoad> {
  @node_set.members.map(member => {
    var load = NodeLoad { names: 0, blocks: 0 }
    for directory, share in member.shares {
      for id, partition in share.partitions {
        load.blocks += partition.block_count()

        // The names are this node's once they're given up, even if the handover is late.
        if partition.is_open() or @node_set.handover(directory, share.here(id)) is not none {
          load.names += partition.size()
        }
      }
    }

    load
  })
}

// Returns how many splits this client has heard of.
pub fn Client.known_splits(self) -> Int { @map.splits.partitions().size - 1 }

// Returns how many bytes this client's map takes.
pub fn Client.map_size(self) -> Int { @map.size_in_bytes() }

fn Cluster.try_create(
  edit self,
  edit client: Client,
  hash: u64,
  name: [u8],
  value: u64,
) -> Refusal? {
  spec previous = (old self).value_of(old client.directory, name)
  proved require hash == client.hash(name)
  claim @has_set(
    old self,
    client.directory,
    name,
    if result is none { some(value) } else { previous },
  )
  claim if result is some(refusal) {
    @can_refuse(client.directory, name, refusal)
  } else {
    previous is none
  }

  claim if name.size > 4078 { result is some(:name_too_long) }
  claim if result is some(:busy) { @is_held_up(client.directory, hash) }
  claim @keeps_waits(old self, client.directory)
  claim @keeps_client(old self, old client, client)

  if name.size > max_name_size { return :name_too_long }
  reply = @ask(edit client, hash, name, :create(value))
  if reply is :frozen { return :busy }
  value_in(reply).map(existing => Refusal.exists(existing))
}

// Has the nodes that the client is about to ask start loading what they'll need. It changes
// nothing.
fn Cluster.prefetch(self, client: Client, hashes: [u64]) {
  require client.layout == @node_set.roster.layout

  var wanted = List<(read Table, u64)>()
  wanted.reserve(hashes.size)
  for hash in hashes {
    guess = client.map.route(hash)
    member = @node_set.members.get(guess.node) else continue
    share = member.shares.get(client.directory) else continue
    found = share.find_table(guess.id, hash) else continue
    found.prefetch_slot(hash)
    wanted.push((found, hash))
  }

  for (found, hash) in wanted { found.prefetch_record(hash) }
}

fn value_in(reply: Reply) -> u64? {
  :previous(value) = reply else panic("a request about a name is answered with its value")
  value
}

// Follows redirects until a node answers. It waits out a transfer's second round if the network
// runs.
fn Cluster.ask(edit self, edit client: Client, hash: u64, name: [u8], action: Action) -> Reply {
  proved require action == :list or hash == client.hash(name)
  claim @has_answered(old self, client.directory, Name { hash, bytes: name }, action, result)
  claim @has_listed(client.directory, hash, result)
  claim result is :previous(_) | :page(_) or (result is :frozen and @is_paused)
  claim if result is :frozen { @is_held_up(client.directory, hash) }
  claim @has_respected_waits(old self, client.directory, hash, action, result)
  claim client.layout == @node_set.roster.layout
  claim @keeps_client(old self, old client, client)
  claim terminates

  spec nowhere = Place { id: 0, node: 0 }
  spec var waiting_for = nowhere
  loop {
    invariant @node_set.follows(old @node_set), @has_names_of(old self)

    // The client only learns, and what it last waited for is over or is still in its second round.
    invariant @keeps_client(old self, old client, client),
      could_await(@node_set.spread(client.directory), hash, waiting_for)

    // Each try drops a false map, moves the guess on, opens it, or gets further through a wait.
    decreases (
      Int(not @is_true_map(client)),
      (1 << 32) - client.map.guess(hash).id,
      Size.largest() - client.map.guess(hash).node,
      Int(not @node_set.spread(client.directory).is_past_arrival(client.map.guess(hash))),
      (1 << 32) - waiting_for.id,
      Size.largest() - waiting_for.node,
      ticks_left(@node_set.spread(client.directory), @in_flight, waiting_for),
    )

    spec before = self
    spec asker = client
    reply = @try_once(edit client, hash, name, action)

    // Without this step, the proof that the loop ends is too long for a search.
    proof a_try_gets_nearer(before, self, asker, client, hash, reply, waiting_for)
    match reply {
      :previous(_) | :page(_) => return reply
      :redirect(_) | :not_open => {
        spec waiting_for = nowhere
      }
      :frozen => {
        if @is_paused { return reply }
        proof a_wait_is_for_the_latest_transfer(
          @node_set.spread(client.directory),
          hash,
          waiting_for,
        )
        spec waiting_for = awaited(@node_set.spread(client.directory), hash)
      }
    }
  }
}

// Sends a request to the partition that the client guesses, and has it act on what it's told.
fn Cluster.try_once(
  edit self,
  edit client: Client,
  hash: u64,
  name: [u8],
  action: Action,
) -> Reply {
  spec guess = (old client.map).guess(hash)
  proved require action == :list or hash == client.hash(name)

  // Only a wrong guess is redirected. The client then knows of a place that it didn't, which takes
  // its guess nearer to the owner.
  claim client.redirects == old client.redirects + Int(result is :redirect(_))
  claim if result is :redirect(_) {
    spread = @node_set.spread(client.directory)
    next_guess = client.map.guess(hash)
    not (old client.map).has_heard_of(next_guess)
      and guess.is_before(next_guess)
      and not spread.place_of(spread.owner(hash)).is_before(next_guess)
  }

  claim @keeps_client(old self, old client, client)
  claim @has_answered(old self, client.directory, Name { hash, bytes: name }, action, result)
  claim @has_listed(client.directory, hash, result)
  claim if result is :frozen { @is_held_up(client.directory, hash) }
  claim @has_respected_waits(old self, client.directory, hash, action, result)
  claim @gets_further(old self, old client, client, guess, result),
    client.layout == @node_set.roster.layout

  request = client.request(hash, name, action)
  reply = @send(client, request)
  match reply {
    :redirect(map) => client.learn(map)
    :not_open => @fetch_handover(edit client, request.guess)
    :frozen => {
      proof a_wait_is_for_the_latest_transfer(@node_set.spread(client.directory), hash, Place {
        id: 0,
        node: 0,
      })
    }
    :previous(_) | :page(_) => {}
  }

  reply
}

// Has the client carry a late handover from the node that sent a partition to the one that has it.
// If there's none, the client heard of that place in another cluster, so it starts again with no
// map.
fn Cluster.fetch_handover(edit self, edit client: Client, guess: Place) {
  proved require client.layout == @node_set.roster.layout
  proved require not @node_set.spread(client.directory).is_past_arrival(guess)
  claim @node_set.follows(old @node_set),
    @has_names_of(old self),
    @keeps_waits(old self, client.directory)
  claim if (old @node_set).spread(client.directory).leads_on(guess) {
    @node_set.spread(client.directory).is_past_arrival(guess) and identical(client, old client)
  } else {
    @is_true_map(client)
  }

  if @node_set.handover(client.directory, guess) is some(message) {
    @node_set.receive(message, edit @in_flight)
  } else {
    client.map = PlaceMap.new(client.layout, client.directory)
  }
}

// A request takes one tick, so transfers go on between calls, and between the tries of one call.
fn Cluster.send(edit self, client: Client, request: Request) -> Reply {
  require client.layout == @node_set.roster.layout
  proved require request.directory == client.directory
  proved require request.action == :list or request.hash == client.hash(request.name)
  claim @has_answered(old self, request.directory, request.full_name(), request.action, result)
  claim @has_listed(request.directory, request.hash, result)
  claim @has_respected_waits(old self, request.directory, request.hash, request.action, result)
  claim result is :previous(_) | :page(_)
    or is_true_reply(@node_set.spread(request.directory), request, result)
  claim if result is :frozen and not @is_paused {
    @node_set.shortens_every_wait(old @node_set, old @in_flight, @in_flight)
  }

  if not @is_quiet() and not @is_paused { @tick() }
  @node_set.answer(request, edit @in_flight)
}

fn Cluster.is_quiet(self) -> Bool { @in_flight.is_empty() and not @is_timeout_due }

// Delivers the messages that are in flight. Any that they lead to wait for the next tick.
fn Cluster.tick(edit self) {
  claim @node_set.follows(old @node_set), @has_names_of(old self)
  claim @node_set.shortens_every_wait(old @node_set, old @in_flight, @in_flight)

  if @is_timeout_due { @time_out() }
  @in_flight = @node_set.receive_all(replace(edit @in_flight, Messages()))
}

fn Client.hash(self, name: [u8]) -> u64 { @layout.hash(@directory, name) }

fn Client.request(self, hash: u64, name: [u8], action: Action) -> Request {
  from name

  Request { directory: @directory, hash, name, action, guess: @map.route(hash) }
}

fn Client.learn(edit self, map: PlaceMap) {
  @map.add_all(map)
  @redirects += 1
}

// The rest of this file defines the words that the public claims use.

// A name's value, going by the records in the blocks of the one partition that has it.
pub spec fn Cluster.value_of(self, directory: DirectoryId, name: [u8]) -> u64? {
  @node_set.spread(directory)
    .value_of(Name { hash: @node_set.roster.layout.hash(directory, name), bytes: name })
}

// No name in any directory has been added, lost or given another value.
pub spec fn Cluster.has_names_of(self, was: Cluster) -> Bool {
  @node_set.roster.layout == was.node_set.roster.layout and @node_set.has_names_of(was.node_set)
}

// The client is for the same directory, and has forgotten nothing, unless its map was false.
spec fn Cluster.keeps_client(self, was: Cluster, before: Client, client: Client) -> Bool {
  opaque

  client.directory == before.directory
    and (not was.is_true_map(before)
      or (@is_true_map(client)
        and every id: PartitionId { before.map.last_node(id) <= client.map.last_node(id) }))
}

// Whether this hash is in the range that some transfer is sending, in its second round.
spec fn Cluster.is_held_up(self, directory: DirectoryId, hash: u64) -> Bool {
  is_held_up(@node_set.spread(directory), hash)
}

// If the network is paused, the same names are held up as before.
spec fn Cluster.keeps_waits(self, was: Cluster, directory: DirectoryId) -> Bool {
  not was.is_paused or has_same_waits(was.node_set.spread(directory), @node_set.spread(directory))
}

spec fn Cluster.can_refuse(self, directory: DirectoryId, name: [u8], refusal: Refusal) -> Bool {
  match refusal {
    :exists(value) => @value_of(directory, name) == value
    :name_too_long => name.size > 4078
    :busy => @is_paused
  }
}

// Each of the first entries was created or rightly refused, and nothing else has changed.
spec fn Cluster.has_created(
  self,
  was: Cluster,
  directory: DirectoryId,
  entries: [([u8], u64)],
  refusals: [Refusal?],
) -> Bool {
  refusals.size <= entries.size
    and (every i, refusal in refusals {
      (name, value) = entries[i]
      if refusal is some(reason) {
        @can_refuse(directory, name, reason)
      } else {
        was.value_of(directory, name) is none and @value_of(directory, name) == value
      }
    })
    and every folder: DirectoryId {
      every name: List<u8> {
        @value_of(folder, name) == was.value_of(folder, name)
          or (folder == directory
            and any i in 0..refusals.size { refusals[i] is none and entries[i].0 == name })
      }
    }
}

// A batch creates no name twice, and only calls one taken if it was there before that entry.
spec fn Cluster.lets_the_first_win(
  self,
  directory: DirectoryId,
  entries: [([u8], u64)],
  refusals: [Refusal?],
) -> Bool {
  refusals.size <= entries.size and every i, refusal in refusals {
    name = entries[i].0
    is_repeat = any earlier in 0..i { refusals[earlier] is none and entries[earlier].0 == name }
    match refusal {
      none => not is_repeat
      some(:exists(_)) => is_repeat or @value_of(directory, name) is not none
      some(:name_too_long | :busy) => true
    }
  }
}

spec fn Cluster.is_settled(self, directory: DirectoryId, id: PartitionId) -> Bool {
  partition = @node_set.spread(directory).partition(id) else return true
  not partition.is_sending()
    and (partition.name_count() == 0
      or @node_set.spread(directory).holder(id) == @node_set.roster.target(directory, id))
    and (partition.name_count() <= @node_set.roster.layout.size_limit
      or partition.range.depth >= @node_set.roster.layout.max_depth)
}

// This name now has this value, and every other is as it was.
pub spec fn Cluster.has_set(
  self,
  was: Cluster,
  directory: DirectoryId,
  name: [u8],
  value: u64?,
) -> Bool {
  opaque

  every folder: DirectoryId {
    every other: List<u8> {
      @value_of(folder, other)
        == if folder == directory and other == name { value } else { was.value_of(folder, other) }
    }
  }
}

// The new name now has the old name's value, the old name is gone, and every other is as it was.
pub spec fn Cluster.has_renamed(
  self,
  was: Cluster,
  directory: DirectoryId,
  old_name: [u8],
  new_name: [u8],
) -> Bool {
  opaque

  every folder: DirectoryId {
    every name: List<u8> {
      @value_of(folder, name)
        == if folder == directory and name == new_name {
          was.value_of(directory, old_name)
        } else if folder == directory and name == old_name {
          none
        } else {
          was.value_of(folder, name)
        }
    }
  }
}
