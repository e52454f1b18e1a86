// A directory that splits its hash ranges across simulated storage nodes as it grows.
//
//     var cluster = Cluster.new(key, nodes: 8)
//     var client = cluster.open(channel_id)
//     cluster.create(edit client, "cat.png", 1001)
//     attachment = cluster.lookup(edit client, "cat.png")
//
// There's no coordinator. Each node splits and moves its own partitions, and each client finds them
// by its own map, which nodes correct when it guesses wrong. A Cluster only carries their messages.
//
// This file has the calls on names and nodes. cluster/reports.stet has those that say where names
// are, and cluster/network.stet those that pause the network and step through its messages.

pub module

part cluster/network, cluster/reports, cluster/requests, proofs/splitdir

import ./protocol/growth { is_only_sent_on }
import ./protocol/listing { is_true_page }
import ./protocol/messages { Action, Messages, Reply, Request, keeps_the_others }
import ./protocol/node_set { NodeSet }
import ./protocol/pages
import ./protocol/progress {
  a_delivery_leaves_it_driven, a_frozen_hash_awaits_a_transfer, a_wait_is_for_the_latest_transfer,
  awaited, could_await, is_driven, is_in_second_round, nothing_is_due_when_all_is_quiet, ticks_left,
}
import ./protocol/steps { has_applied, has_same_names, is_true_reply }
import ./protocol/waits { has_same_waits, is_held_up }
import ./routing/hash_range { PartitionId }
import ./routing/layout { Layout, Place }
import ./routing/place_map { PlaceMap }
import ./storage/block { Name }
import ./storage/table { Table }

// The caller's number for a directory, such as a channel's id.
pub type DirectoryId = layout.DirectoryId

// The first two are at least 1, and a depth is from 0 to 32.
pub type NodeCount = layout.NodeCount
pub type SizeLimit = layout.SizeLimit
pub type Depth = hash_range.Depth

// A page of a listing has `entries`, each with a `name` and a `value`, and the `next` page's
// cursor.
pub type Page = pages.Page
pub type Entry = pages.Entry

// A name has to fit in one block.
pub const max_name_size = block.max_name_size

// Calls on many names work through them in groups of this size.
const group_size = 32

// Why a change was refused. It then changed nothing. `busy` only happens while the network is
// paused.
pub type Refusal = exists(u64) | name_too_long | busy

Refusal is Shown {
  fn text(self) -> Text {
    match self {
      :exists(_) => "the directory already has that name"
      :name_too_long => "a name can have at most {max_name_size} bytes"
      :busy => "the name is moving to another node, and the network is paused"
    }
  }
}

// The nodes, and the messages that are on their way between them.
pub type Cluster {
  node_set: NodeSet,
  in_flight: Messages = Messages(),
  is_paused: Bool = false,
  is_timeout_due: Bool = false,
}
  // No message can do harm, however late or often it arrives.
  claim every message in @in_flight { @node_set.allows(message) }
  // No name is stored under the wrong hash, where a listing would show it and a lookup wouldn't.
  claim every directory: DirectoryId { @node_set.spread(directory).has_true_hashes() }
  // No split or move is forgotten.
  claim @node_set.is_placed()
  claim @is_timeout_due or @node_set.is_driven_by(@in_flight)
  // No split, move or addition, and no fault of the network, changes any name.
  claim every pub method except [create, create_all, remove, rename] { @has_names_of(old self) }
  // The other claims read the settings and the pause, so only the caller may choose those.
  claim every pub method { @node_set.roster.layout == old @node_set.roster.layout }
  claim every pub method except [pause_network, resume_network] { @is_paused == old @is_paused }

// One user's view of one directory. It works with any cluster that was made with the same key and
// settings.
pub type Client {
  layout: Layout,
  directory: DirectoryId,
  map: PlaceMap,
  pub readonly redirects: Int = 0,
}
  claim @map.is_for(@layout, @directory)

// `key` is 16 bytes that decide where names go. If users choose the names, keep it secret.
//
// A partition splits when it has more than `size_limit` names. One that has been halved `max_depth`
// times grows instead, which keeps a map to 2^max_depth bits.
pub fn Cluster.new(
  key: [u8],
  nodes: NodeCount,
  size_limit: SizeLimit = 8000,
  max_depth: Depth = 24,
) -> Cluster {
  require key.size == 16

  claim result.node_set.roster.layout.key == key, result.node_set.roster.layout.node_count == nodes
  claim result.node_set.roster.layout.size_limit == size_limit,
    result.node_set.roster.layout.max_depth == max_depth
  claim not result.is_paused, result.node_set.members.size == nodes
  claim every directory: DirectoryId {
    every name: List<u8> { result.value_of(directory, name) is none }
  }

  var key_array = [u8(0); 16]
  key_array.copy_from(key)
  layout = Layout { key: key_array, node_count: nodes, size_limit, max_depth }
  Cluster { node_set: NodeSet.new(layout) }
}

// Returns a client that knows of no splits. Every directory exists, and starts out empty.
pub fn Cluster.open(self, directory: DirectoryId) -> Client {
  claim result.directory == directory,
    result.layout == @node_set.roster.layout,
    @is_true_map(result)

  layout = @node_set.roster.layout
  Client { layout, directory, map: PlaceMap.new(layout, directory) }
}

// Adds a name with a value, such as a file's id. If the name is taken, the failure has its value.
pub fn Cluster.create(edit self, edit client: Client, name: [u8], value: u64) fails Refusal {
  spec previous = (old self).value_of(old client.directory, name)
  claim @has_set(old self, client.directory, name, if succeeds { some(value) } else { previous })
  claim if succeeds { previous is none }
  claim if fails :exists(existing) { previous == existing }
  claim (fails :name_too_long) == (name.size > 4078)
  claim if fails :busy {
    @is_paused and @is_held_up(client.directory, client.hash(name))
  }

  claim @keeps_waits(old self, client.directory)
  claim @keeps_client(old self, old client, client)
  claim terminates

  if @try_create(edit client, client.hash(name), name, value) is some(refusal) { fail refusal }
}

// Returns a name's value, or none if the directory doesn't have it.
pub fn Cluster.lookup(edit self, edit client: Client, name: [u8]) -> u64? {
  claim result == (old self).value_of(client.directory, name)
  claim @keeps_waits(old self, client.directory)
  claim @keeps_client(old self, old client, client)
  claim terminates

  value_in(@ask(edit client, client.hash(name), name, :lookup))
}

// Removes a name and returns its value, or returns none if the directory doesn't have it.
pub fn Cluster.remove(edit self, edit client: Client, name: [u8]) -> u64? fails Refusal {
  spec previous = (old self).value_of(old client.directory, name)
  claim @has_set(old self, client.directory, name, if succeeds { none } else { previous })
  claim if succeeds { result == previous } else { fails :busy and @is_paused }
  claim fails == (@is_paused and @is_held_up(client.directory, client.hash(name)))
  claim @keeps_waits(old self, client.directory)
  claim @keeps_client(old self, old client, client)
  claim terminates

  reply = @ask(edit client, client.hash(name), name, :remove)

  // Without this step, the proof needs the longer search.
  proof only_that_name_changed(old self, self, client.directory, name, :remove, reply)
  if reply is :frozen { fail :busy }
  value_in(reply)
}

// Gives a name's value to a new name in its place, and returns the value, or none if the directory
// doesn't have the old name. If the new name is taken, the failure has that name's value.
pub fn Cluster.rename(edit self, edit client: Client, old_name: [u8], new_name: [u8]) -> u64?
    fails Refusal {
  spec directory = old client.directory
  spec moving = (old self).value_of(directory, old_name)
  spec taken = (old self).value_of(directory, new_name)
  spec is_a_change = new_name.size <= 4078 and moving is not none and new_name != old_name
  spec has_to_wait = (old self).is_held_up(directory, (old client).hash(old_name))
    or (old self).is_held_up(directory, (old client).hash(new_name))

  claim (fails :name_too_long) == (new_name.size > 4078)
  claim (fails :exists(_)) == (is_a_change and taken is not none)
  claim if fails :exists(existing) { taken == existing }
  claim (fails :busy) == (is_a_change and taken is none and @is_paused and has_to_wait)
  claim if succeeds { result == moving }
  claim if succeeds and is_a_change {
    @has_renamed(old self, directory, old_name, new_name)
  } else {
    @has_set(old self, directory, old_name, moving)
  }

  // However it ends, the attachment has just one of the two names, and no other is overwritten.
  claim if moving is not none and taken is none {
    (@value_of(directory, old_name), @value_of(directory, new_name))
      == if succeeds { (none, moving) } else { (moving, none) }
  }

  claim if taken is not none { @value_of(directory, new_name) == taken }
  claim @keeps_client(old self, old client, client)
  claim terminates

  if new_name.size > max_name_size { fail :name_too_long }
  value = try @lookup(edit client, old_name)
  if new_name == old_name { return value }
  if @lookup(edit client, new_name) is some(existing) { fail :exists(existing) }

  // The creation mustn't be busy once the old name is gone.
  if @is_paused and @is_busy(edit client, new_name) { fail :busy }

  // Without this step, the proof is slow.
  prove @has_set(old self, directory, old_name, moving)

  // Creating first would take a full partition over the limit, and split it.
  _ = @remove(edit client, old_name)
  @create(edit client, new_name, value)
  value
}

// Creates names in order, and returns each one's refusal, or none if it was created. In a large
// folder it's faster than `create`, since it waits for several names' memory at once.
pub fn Cluster.create_all(
  edit self,
  edit client: Client,
  entries: [([u8], u64)],
) -> List<Refusal?> {
  claim result.size == entries.size, @has_created(old self, client.directory, entries, result)
  claim (old self).lets_the_first_win(client.directory, entries, result)
  claim @keeps_client(old self, old client, client)
  claim terminates

  var refusals = List<Refusal?>()
  while refusals.size < entries.size {
    invariant @has_created(old self, client.directory, entries, refusals)
    invariant (old self).lets_the_first_win(client.directory, entries, refusals)
    decreases entries.size - refusals.size

    start = refusals.size
    group = entries[start..].first_items(group_size)
    hashes = group.map(((name, _)) => client.hash(name))
    @prefetch(client, hashes)
    for i, (name, value) in group {
      invariant @keeps_client(old self, old client, client)
      invariant refusals.size == start + i,
        @has_created(old self, client.directory, entries, refusals)

      refusals.push(@try_create(edit client, hashes[i], name, value))
    }
  }

  refusals
}

// Returns what `lookup` would for each name, and is faster in the same way.
pub fn Cluster.lookup_all(edit self, edit client: Client, names: [[u8]]) -> List<u64?> {
  claim result.size == names.size
  claim every i, value in result { value == (old self).value_of(client.directory, names[i]) }
  claim @keeps_client(old self, old client, client)
  claim terminates

  var values = List<u64?>()
  while values.size < names.size {
    decreases names.size - values.size

    start = values.size
    group = names[start..].first_items(group_size)
    hashes = group.map(name => client.hash(name))
    @prefetch(client, hashes)
    for i, name in group {
      invariant @keeps_client(old self, old client, client)
      invariant values.size == start + i, @has_names_of(old self)
      invariant every k, value in values {
        value == (old self).value_of(client.directory, names[k])
      }

      values.push(value_in(@ask(edit client, hashes[i], name, :lookup)))
    }
  }

  values
}

// Returns one partition's names, in no particular order. Pass each page's `next` as the cursor,
// until that's none. A page may be empty.
//
// A name that's there for the whole listing is in exactly one page, whatever splits meanwhile.
// That's because a name's hash fixes its position, and a page has the names from its cursor up to
// the next.
pub fn Cluster.list(edit self, edit client: Client, cursor: u64 = 0) -> Page {
  claim result.has_no_name_twice(), if result.next is some(next) { cursor < next }
  claim every name: List<u8> {
    value = @value_of(client.directory, name)
    result.value_of(name) == if result.spans(cursor, client.hash(name)) { value } else { none }
  }

  claim @keeps_client(old self, old client, client)
  claim terminates

  prove cursor.reverse_bits().reverse_bits() == cursor by bits
  :page(page) = @ask(edit client, cursor.reverse_bits(), "", :list)
    else panic("a listing is answered with a page")
  proof a_page_has_what_lookups_find(self, client.directory, cursor, page)
  page
}

// Adds empty nodes, numbered on from the last, and starts to move their share of each directory to
// them. Like splits, the moves advance with each request. Clients learn of them by redirects.
pub fn Cluster.add_nodes(edit self, count: Size) {
  claim @node_set.members.size == old @node_set.members.size + count
  claim count > 0 or identical(self, old self)

  // Each partition belongs where it did or on a new node, and all that begins is a move to one.
  claim @node_set.roster.grew_from(old @node_set.roster)
  claim every directory: DirectoryId {
    is_only_sent_on((old @node_set).spread(directory), @node_set.spread(directory))
  }

  if count > 0 { @node_set.add_nodes(count, edit @in_flight) }
}

// Lets time pass until every split or move that's due has finished, even if the network is paused.
pub fn Cluster.settle(edit self) {
  claim every directory: DirectoryId {
    every id: PartitionId { @is_settled(directory, id) }
  }

  while not @is_quiet() { @tick() }
  prove every directory: DirectoryId {
    every id: PartitionId { @is_settled(directory, id) }
  } by {
    nothing_is_due_when_all_is_quiet(@node_set.spread(directory), id)
  }
}
