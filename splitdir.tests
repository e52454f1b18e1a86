// Tests the calls on names. tests/ has a file for each other topic.
import ./test/support/shots { cluster_in_second_round, key, shot }

test "a name can be created, found and removed" {
  var cluster = Cluster.new(key, nodes: 4)
  var client = cluster.open(1)
  cluster.create(edit client, "cat.png", 1001)
  expect cluster.create(edit client, "cat.png", 2) fails :exists(1001)
  expect cluster.lookup(edit client, "cat.png") == 1001
  expect cluster.remove(edit client, "cat.png") == 1001
  expect cluster.lookup(edit client, "cat.png") is none
  expect cluster.remove(edit client, "cat.png") is none
}

test "directories don't share names, and one that's only read takes no room" {
  var cluster = Cluster.new(key, nodes: 1)
  var general = cluster.open(1), other = cluster.open(2)
  cluster.create(edit general, "cat.png", 1)
  expect cluster.lookup(edit other, "cat.png") is none
  expect cluster.remove(edit other, "cat.png") is none
  expect cluster.partitions(2).is_empty()
}

test "a name can be empty, or as long as fits in a block" {
  var cluster = Cluster.new(key, nodes: 2, size_limit: 1)
  var client = cluster.open(1)
  longest = "x".repeat(4078)
  cluster.create(edit client, "", 1)
  cluster.create(edit client, longest, 2)
  expect cluster.create(edit client, longest + "x", 3) fails :name_too_long
  cluster.settle()
  expect cluster.lookup(edit client, "") == 1 and cluster.lookup(edit client, longest) == 2
  expect cluster.lookup(edit client, longest + "x") is none
}

test "a directory, a value and a cursor can be the largest number" {
  largest = u64.max_value()
  too_long = "x".repeat(4079)
  var cluster = Cluster.new(key, nodes: 8), client = cluster.open(largest)
  expect cluster.create_all(edit client, [(too_long.bytes, u64(1))]) is [some(:name_too_long)]
  expect cluster.lookup(edit client, too_long) is none
  expect cluster.remove(edit client, too_long) is none
  expect cluster.partitions(largest).is_empty()
  expect cluster.node_loads().all(load => load.blocks == 0)

  cluster.create(edit client, "a", largest)
  expect cluster.lookup(edit client, "a") == largest
  expect cluster.list(edit client, largest) == Page { entries: [], next: none }
  expect cluster.list(edit client, 0).entries is [only] and only.name == "a".bytes
}

test "calls on many names give what calls on one at a time do" (
  numbers: List<u8>,
  is_paused: Bool,
) {
  var together = Cluster.new(key, nodes: 3, size_limit: 4)
  if is_paused { together = cluster_in_second_round() }
  var apart = copy together, client = together.open(1), other = together.open(1)

  // These span several groups, and have repeats and a name that's too long.
  names = numbers.map(n => shot(n)) + ["x".repeat(5000)] + List.filled_by(70, n => shot(n % 60))
  refusals =
    together.create_all(edit client, List.filled_by(names.size, i => (names[i].bytes, u64(i))))
  expect refusals.size == names.size
  for i, name in names {
    if refusals[i] is some(refusal) {
      apart.create(edit other, name, u64(i)) catch failure {
        expect failure == refusal
        continue
      }

      panic("only create_all refused {name}")
    }

    apart.create(edit other, name, u64(i))
  }

  var newcomer = together.open(1)
  values = together.lookup_all(edit newcomer, names.map(name => name.bytes))
  expect values == names.map(name => apart.lookup(edit other, name))
}

test "each refusal has a message" {
  expect "{Refusal.exists(1)}" == "the directory already has that name"
  expect "{Refusal.name_too_long}" == "a name can have at most 4078 bytes"
  expect "{Refusal.busy}" == "the name is moving to another node, and the network is paused"
}

// The rest of this file lets those in tests/ see what no public call shows.

pub fn nodes_with_a_share(cluster: Cluster) -> Int {
  cluster.node_set.members.count(member => not member.shares.is_empty())
}

// Returns the id of the partition whose range has a name.
pub fn partition_of(cluster: Cluster, client: Client, name: [u8]) -> Int? {
  hash = client.hash(name)
  cluster.partitions(client.directory)
    .first_where(info => hash % (u64(1) << info.depth) == u64(info.id))?.id
}

// Returns the number of the first shot from `start` on that's in the half that a first split sends,
// or isn't.
pub fn shot_in_half(client: Client, is_leaving: Bool, start: Int) -> Int {
  var n = start
  while (client.hash(shot(n)) % 2 == 1) != is_leaving { n += 1 }
  n
}

// What tells one message from another: its directory, its target and the node that it goes to.
pub type Label = (DirectoryId, Place, Size)

pub fn messages_in_flight(cluster: Cluster) -> List<Label> {
  cluster.in_flight.map(message => (message.directory, message.target, message.node()))
}

// What a timeout should send, found by looking at every partition.
pub fn unconfirmed_messages(cluster: Cluster) -> List<Label> {
  var labels = List<Label>()
  for member in cluster.node_set.members {
    for directory, share in member.shares {
      for id, held in share.partitions {
        if held.destination() is some(target) { labels.push((directory, target, target.node)) }
        if held.source is some(source) { labels.push((directory, share.here(id), source.node)) }
      }
    }
  }

  labels
}
