// A directory that splits its hash ranges across simulated storage nodes as it grows.
//
//     var cluster = Cluster.new(key, nodes: 8)
//     var client = cluster.open(channel_id)
//     cluster.create(edit client, "cat.png", 1001)
//     attachment = cluster.lookup(edit client, "cat.png")
//
// There's no coordinator. Each node splits its own partitions, and each client finds them by its
// own map, which nodes correct when it guesses wrong. A Cluster only carries their messages.

pub module

import ./protocol/messages { Action, Message, Reply, Request }
import ./protocol/node { Node }
import ./routing/hash_range { PartitionId, parent_of }
import ./routing/layout { Layout, node_of }
import ./routing/split_map { SplitMap }
import ./storage/block
import ./storage/table { Table }

// The caller's number for a directory, such as a channel's id.
pub type DirectoryId = layout.DirectoryId

// The first two are at least 1, and a depth is from 0 to 32.
pub type NodeCount = layout.NodeCount
pub type SizeLimit = layout.SizeLimit
pub type Depth = hash_range.Depth

// A page of a listing has `entries`, each with a `name` and a `value`, and the `next` page's
// cursor.
pub type Page = messages.Page
pub type Entry = messages.Entry

// A name has to fit in one block.
pub const max_name_size = block.max_name_size

// Calls on many names work through them in groups of this size.
const group_size = 32

// Why a change was refused. It then changed nothing. `busy` only happens while the network is
// paused.
pub type Refusal = exists(u64) | name_too_long | busy

Refusal is Shown {
  fn text(self) -> Text {
    match self {
      :exists(_) => "the directory already has that name"
      :name_too_long => "a name can have at most {max_name_size} bytes"
      :busy => "the name is moving to another node, and the network is paused"
    }
  }
}

// The nodes, and the messages that are on their way between them.
pub type Cluster {
  layout: Layout,
  nodes: List<Node>,
  in_flight: List<Message> = [],
  is_paused: Bool = false,
  is_timeout_due: Bool = false,
}

// One user's view of one directory. It works with any cluster that has the same key and settings.
pub type Client {
  layout: Layout,
  directory: DirectoryId,
  home: Size,
  map: SplitMap,
  pub readonly redirects: Int = 0,
}

// What `Cluster.partitions` says about each. It has 1 in 2^depth of the directory's hashes.
pub data PartitionInfo {
  id: Int,
  depth: Int,
  node: Int,
  names: Int,
  blocks: Int,
  is_splitting: Bool,
}

// `key` is 16 bytes that decide where names go. If users choose the names, keep it secret.
//
// A partition splits when it has more than `size_limit` names. One that has been halved `max_depth`
// times grows instead, which keeps a map to 2^max_depth bits.
pub fn Cluster.new(
  key: [u8],
  nodes: NodeCount,
  size_limit: SizeLimit = 8000,
  max_depth: Depth = 24,
) -> Cluster {
  require key.size == 16

  var key_array = [u8(0); 16]
  key_array.copy_from(key)
  shared = Layout { key: key_array, node_count: nodes, size_limit, max_depth }
  Cluster { layout: shared, nodes: List.filled_by(nodes, number => Node.new(shared, number)) }
}

// Returns a client that knows of no splits. Every directory exists, and starts out empty.
pub fn Cluster.open(self, directory: DirectoryId) -> Client {
  Client { layout: @layout, directory, home: @layout.home_of(directory), map: SplitMap.new() }
}

// Adds a name with a value, such as a file's id. If the name is taken, the failure has its value.
pub fn Cluster.create(edit self, edit client: Client, name: [u8], value: u64) fails Refusal {
  if @try_create(edit client, client.hash(name), name, value) is some(refusal) { fail refusal }
}

// Returns a name's value, or none if the directory doesn't have it.
pub fn Cluster.lookup(edit self, edit client: Client, name: [u8]) -> u64? {
  value_in(@ask(edit client, client.hash(name), name, :lookup))
}

// Removes a name and returns its value, or returns none if the directory doesn't have it.
pub fn Cluster.remove(edit self, edit client: Client, name: [u8]) -> u64? fails Refusal {
  reply = @ask(edit client, client.hash(name), name, :remove)
  if reply is :frozen { fail :busy }
  value_in(reply)
}

// Creates names in order, and returns each one's refusal, or none if it was created. In a large
// folder it's faster than `create`, since it waits for several names' memory at once.
pub fn Cluster.create_all(
  edit self,
  edit client: Client,
  entries: [([u8], u64)],
) -> List<Refusal?> {
  var refusals = List<Refusal?>()
  for group in entries.chunks(group_size) {
    hashes = group.map(((name, _)) => client.hash(name))
    @prefetch(client, hashes)
    for i, (name, value) in group {
      refusals.push(@try_create(edit client, hashes[i], name, value))
    }
  }

  refusals
}

// Returns what `lookup` would for each name, and is faster in the same way.
pub fn Cluster.lookup_all(edit self, edit client: Client, names: [[u8]]) -> List<u64?> {
  var values = List<u64?>()
  for group in names.chunks(group_size) {
    hashes = group.map(name => client.hash(name))
    @prefetch(client, hashes)
    for i, name in group {
      values.push(value_in(@ask(edit client, hashes[i], name, :lookup)))
    }
  }

  values
}

// Returns one partition's names, in no particular order. Pass each page's `next` as the cursor,
// until that's none. A page may be empty.
//
// A name that's there for the whole listing is in exactly one page, whatever splits meanwhile.
// That's because a cursor is where a range starts, and no split takes such a boundary away.
pub fn Cluster.list(edit self, edit client: Client, cursor: u64 = 0) -> Page {
  match take @ask(edit client, cursor.reverse_bits(), "", :list) {
    :page(page) => page
    else => panic("a listing is answered with a page")
  }
}

// Lets time pass until every split that's due has finished, even if the network is paused.
pub fn Cluster.settle(edit self) {
  while not @is_quiet() { @tick() }
}

// Holds the messages between nodes, so that splits only advance by `deliver` or `settle`. Clients
// still reach the nodes.
pub fn Cluster.pause_network(edit self) { @is_paused = true }

pub fn Cluster.resume_network(edit self) { @is_paused = false }

// Returns how many messages are in flight. The calls below pick one by its position, oldest first.
pub fn Cluster.message_count(self) -> Size { @in_flight.size }

pub fn Cluster.deliver(edit self, position: Size) {
  require position < @message_count()

  message = @in_flight.remove(position)
  @nodes[message.node].receive(message, edit @in_flight)
}

// Puts a second copy of a message in flight.
pub fn Cluster.duplicate(edit self, position: Size) {
  require position < @message_count()

  @in_flight.push(@in_flight[position])
}

// Drops a message. The nodes time out as soon as the network runs.
pub fn Cluster.lose(edit self, position: Size) {
  require position < @message_count()

  @in_flight.remove(position)
  @is_timeout_due = true
}

// Has each node repeat whatever it's waiting to have confirmed.
pub fn Cluster.time_out(edit self) {
  for each_node in @nodes { each_node.resend(edit @in_flight) }
  @is_timeout_due = false
}

// Describes the partitions that answer for a directory's names right now, in the order of their
// ids. It looks inside all the nodes at once, as only a simulation can, so it's for reports and
// tests.
pub fn Cluster.partitions(self, directory: DirectoryId) -> List<PartitionInfo> {
  home = @layout.home_of(directory)
  var splits = SplitMap.new()
  for each_node in @nodes {
    if each_node.shares.get(directory) is some(share) { splits.add_all(share.map) }
  }

  splits.partitions().filter_map(id => {
    number = node_of(id, home, @layout.node_count)
    partition = (try @nodes[number].shares.get(directory)).partition(id)
    PartitionInfo {
      id,
      depth: partition.range.depth,
      node: number,
      names: partition.size(),
      blocks: partition.block_count(),
      is_splitting: partition.is_splitting(),
    }
  })
}

// Returns how many splits this client has heard of.
pub fn Client.known_splits(self) -> Int { @map.partitions().size - 1 }

// Returns how many bytes this client's bitmap takes.
pub fn Client.map_size(self) -> Int { @map.size_in_bytes() }

fn Cluster.try_create(
  edit self,
  edit client: Client,
  hash: u64,
  name: [u8],
  value: u64,
) -> Refusal? {
  if name.size > max_name_size { return :name_too_long }
  reply = @ask(edit client, hash, name, :create(value))
  if reply is :frozen { return :busy }
  value_in(reply).map(existing => Refusal.exists(existing))
}

// Has the nodes that the client is about to ask start loading what they'll need. It changes
// nothing.
fn Cluster.prefetch(self, client: Client, hashes: [u64]) {
  var wanted = List<(read Table, u64)>()
  wanted.reserve(hashes.size)
  for hash in hashes {
    guess = client.map.route(hash)
    share = @nodes[client.node_of(guess)].shares.get(client.directory) else continue
    found = share.find_table(guess, hash) else continue
    found.prefetch_slot(hash)
    wanted.push((found, hash))
  }

  for (found, hash) in wanted { found.prefetch_record(hash) }
}

fn value_in(reply: Reply) -> u64? {
  :previous(value) = reply else panic("a request about a name is answered with its value")
  value
}

// Follows redirects until a node answers. It waits out a split's second round if the network runs.
fn Cluster.ask(edit self, edit client: Client, hash: u64, name: [u8], action: Action) -> Reply {
  loop {
    request = client.request(hash, name, action)
    reply = @send(client, request)
    match reply {
      :previous(_) | :page(_) => return reply
      :redirect(map) => client.learn(map)
      :frozen => if @is_paused { return reply }
      :not_open => @fetch_handover(edit client, request.guess)
    }
  }
}

// Has the client carry a late handover from the parent's node to the new partition's. If the parent
// has none, the client heard of that split in another cluster, so it starts again with no map.
fn Cluster.fetch_handover(edit self, edit client: Client, id: PartitionId) {
  if @nodes[client.node_of(parent_of(id))].handover(client.directory, id) is some(message) {
    @nodes[message.node].receive(message, edit @in_flight)
  } else {
    client.map = SplitMap.new()
  }
}

// A request takes one tick, so splits go on between calls, and between the tries of one call.
fn Cluster.send(edit self, client: Client, request: Request) -> Reply {
  require client.layout == @layout

  if not @is_quiet() and not @is_paused { @tick() }
  @nodes[client.node_of(request.guess)].answer(request, edit @in_flight)
}

fn Cluster.is_quiet(self) -> Bool { @in_flight.is_empty() and not @is_timeout_due }

// Delivers the messages that are in flight. Any that they lead to wait for the next tick.
fn Cluster.tick(edit self) {
  if @is_timeout_due { @time_out() }
  for message in take @in_flight.take() { @nodes[message.node].receive(message, edit @in_flight) }
}

fn Client.hash(self, name: [u8]) -> u64 { @layout.hash(@directory, name) }

fn Client.node_of(self, id: PartitionId) -> Size { node_of(id, @home, @layout.node_count) }

fn Client.request(self, hash: u64, name: [u8], action: Action) -> Request {
  from name

  Request { directory: @directory, hash, name, action, guess: @map.route(hash) }
}

fn Client.learn(edit self, map: SplitMap) {
  @map.add_all(map)
  @redirects += 1
}
