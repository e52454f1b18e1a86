import random
import sim
import tasks
import ./test/support/lister { Lister }
import ./test/support/shots { create_shots, finds_shots, key, shot }

test "a name can be created, found and removed" {
  var cluster = Cluster.new(key, nodes: 4)
  var client = cluster.open(1)
  cluster.create(edit client, "cat.png", 1001)
  expect cluster.create(edit client, "cat.png", 2) fails :exists(1001)
  expect cluster.lookup(edit client, "cat.png") == 1001
  expect cluster.remove(edit client, "cat.png") == 1001
  expect cluster.lookup(edit client, "cat.png") is none
  expect cluster.remove(edit client, "cat.png") is none
}

test "directories don't share names, and one that's only read takes no room" {
  var cluster = Cluster.new(key, nodes: 1)
  var general = cluster.open(1), other = cluster.open(2)
  cluster.create(edit general, "cat.png", 1)
  expect cluster.lookup(edit other, "cat.png") is none
  expect cluster.remove(edit other, "cat.png") is none
  expect cluster.partitions(2).is_empty()
}

test "a name can be empty, or as long as fits in a block" {
  var cluster = Cluster.new(key, nodes: 2, size_limit: 1)
  var client = cluster.open(1)
  longest = "x".repeat(4078)
  cluster.create(edit client, "", 1)
  cluster.create(edit client, longest, 2)
  expect cluster.create(edit client, longest + "x", 3) fails :name_too_long
  cluster.settle()
  expect cluster.lookup(edit client, "") == 1 and cluster.lookup(edit client, longest) == 2
  expect cluster.lookup(edit client, longest + "x") is none
}

test "a folder stays on one node until it's over the limit" {
  var cluster = Cluster.new(key, nodes: 8, size_limit: 100)
  var client = cluster.open(1)
  create_shots(edit cluster, edit client, 0, 100)
  expect cluster.create(edit client, shot(0), 0) fails :exists(0)
  cluster.settle()
  expect cluster.partitions(1).size == 1 and client.redirects == 0 and client.map_size() == 0
  expect cluster.nodes.members.count(each_node => not each_node.shares.is_empty()) == 1

  create_shots(edit cluster, edit client, 100, 101)
  cluster.settle()
  expect cluster.partitions(1) is [first, second]
    and first.node != second.node
    and first.names + second.names == 101
    and 35 < first.names < 66
}

test "a large folder spreads evenly, and a client that slept through it finds every name" {
  node_count = each(1, 3, 8)
  var cluster = Cluster.new(key, nodes: node_count, size_limit: 50)
  var writer = cluster.open(1), sleeper = cluster.open(1)
  create_shots(edit cluster, edit writer, 0, 4500)
  cluster.settle()

  partitions = cluster.partitions(1)
  expect partitions.all(partition => partition.names <= 50 and not partition.is_splitting)
  for number in 0..node_count {
    names = partitions.sum(partition => if partition.node == number { partition.names } else { 0 })
    expect 4000 < names * node_count < 5000
  }

  expect finds_shots(edit cluster, edit sleeper, 4500)

  // A node that has redirected it once has nothing more to teach it.
  expect sleeper.redirects <= node_count and (sleeper.redirects == 0) == (node_count == 1)
  expect sleeper.map_size() <= 32
}

test "partitions at the greatest depth go on growing" {
  var cluster = Cluster.new(key, nodes: 3, size_limit: 1, max_depth: 2)
  var client = cluster.open(1)
  create_shots(edit cluster, edit client, 0, 200)
  cluster.settle()
  expect cluster.partitions(1).map(partition => partition.id) == [0, 1, 2, 3]
  expect finds_shots(edit cluster, edit client, 200)
}

test "an unused directory lists as one empty page" {
  var cluster = Cluster.new(key, nodes: 4)
  var client = cluster.open(1)
  expect cluster.list(edit client) == Page { entries: [], next: none }
}

test "a listing has each name once, though the folder keeps splitting under it" {
  var cluster = Cluster.new(key, nodes: 4, size_limit: 8)
  var writer = cluster.open(1)
  create_shots(edit cluster, edit writer, 0, 200)
  partitions_before = cluster.partitions(1).size

  var lister = Lister { client: cluster.open(1) }, created = 200
  while lister.cursor is not none {
    lister.read_page(edit cluster)
    create_shots(edit cluster, edit writer, created, created + 4)
    created += 4
  }

  listed = lister.sorted_values()
  expect lister.entries.all(entry => entry.name == shot(Int(entry.value)).bytes)
  expect cluster.partitions(1).size > 2 * partitions_before
  expect Set.of(listed).size == listed.size and listed.count(value => value < 200) == 200
}

test "a listing has each name once, if it goes on in a copy that has made fewer splits" {
  var cluster = Cluster.new(key, nodes: 4, size_limit: 10)
  var client = cluster.open(1)
  cluster.pause_network()
  create_shots(edit cluster, edit client, 0, 11)
  var behind = copy cluster
  cluster.settle()

  first = cluster.list(edit client)
  second = behind.list(edit client, try first.next)
  listed = (first.entries + second.entries).map(entry => Int(entry.value))
  expect listed.sorted() == List.filled_by(11, n => n) and second.next is none
}

// Returns the values in the pages from this cursor to the end, sorted.
fn values_from(edit cluster: Cluster, cursor: u64) -> List<u64> {
  var lister = Lister { client: cluster.open(1), cursor }
  _ = lister.read_rest(edit cluster)
  lister.sorted_values()
}

test "the names that follow a cursor don't depend on how far the folder has split" (
  seed: u32,
  deliveries: u8,
) {
  var rng = random.new(seed), cluster = Cluster.new(rng.bytes(16), nodes: 3, size_limit: 2)
  var client = cluster.open(1)
  cluster.pause_network()
  create_shots(edit cluster, edit client, 0, 40)
  cursor = each(rng.next(), u64(rng.below(64)) << 58, u64.max_value())
  expected = values_from(edit cluster, cursor)

  for _ in 0..deliveries {
    if cluster.message_count() > 0 { cluster.deliver(rng.below(cluster.message_count())) }
  }

  expect values_from(edit cluster, cursor) == expected
}

// Returns a paused cluster whose first split is in its second round, with names 0 to 19.
fn cluster_in_second_round() -> Cluster {
  var cluster = Cluster.new(key, nodes: 2, size_limit: 10)
  var client = cluster.open(1)
  cluster.pause_network()
  create_shots(edit cluster, edit client, 0, 20)
  cluster.deliver(0)
  cluster.deliver(0)
  cluster
}

test "while the network is paused, a split's second round refuses changes but not lookups" {
  var cluster = cluster_in_second_round()
  var client = cluster.open(1)
  moving = try List.filled_by(20, n => client.hash(shot(n))).find_where(hash => hash % 2 == 1)
  expect cluster.remove(edit client, shot(moving)) fails :busy
  expect cluster.create(edit client, shot(moving), 0) fails :busy
  expect finds_shots(edit cluster, edit client, 20)

  // Once it runs, the change waits instead, even for a message that has to be sent again.
  cluster.lose(0)
  cluster.resume_network()
  expect cluster.remove(edit client, shot(moving)) == u64(moving)
}

// Returns the first name from `start` on that's in the half that a first split sends, or isn't.
fn Client.name_in_half(self, is_leaving: Bool, start: Int) -> Text {
  var n = start
  while (@hash(shot(n)) % 2 == 1) != is_leaving { n += 1 }
  shot(n)
}

test "a rename is busy if either name is in a paused second round, and waits if it runs" {
  var cluster = cluster_in_second_round()
  var client = cluster.open(1)
  is_old_leaving = each(false, true)
  is_new_leaving = each(false, true)
  old_name = client.name_in_half(is_old_leaving, 0)
  new_name = client.name_in_half(is_new_leaving, 20)
  value = try cluster.lookup(edit client, old_name)

  if is_old_leaving or is_new_leaving {
    before = cluster.node_loads()
    for _ in 0..500 {
      expect cluster.rename(edit client, old_name, new_name) fails :busy
    }

    expect cluster.node_loads() == before
    expect cluster.lookup_all(edit client, [old_name.bytes, new_name.bytes]) == [value, none]
    cluster.lose(0)
    cluster.resume_network()
  }

  expect cluster.rename(edit client, old_name, new_name) == value
  cluster.settle()
  expect cluster.lookup_all(edit client, [old_name.bytes, new_name.bytes]) == [none, value]
}

test "a rename that would change nothing is answered in a paused second round" {
  var cluster = cluster_in_second_round()
  var client = cluster.open(1)
  present = client.name_in_half(true, 0)
  missing = client.name_in_half(true, 20)
  other = client.name_in_half(false, 0)
  value = try cluster.lookup(edit client, present)
  other_value = try cluster.lookup(edit client, other)
  expect cluster.rename(edit client, present, "x".repeat(4079)) fails :name_too_long
  expect cluster.rename(edit client, missing, present) is none
  expect cluster.rename(edit client, present, present) == value
  expect cluster.rename(edit client, present, other) fails Refusal.exists(other_value)
  expect cluster.rename(edit client, other, present) fails Refusal.exists(value)
}

test "a half that arrives over the limit splits, even if its handover is lost" {
  var cluster = Cluster.new(key, nodes: 4, size_limit: 100)
  var client = cluster.open(1)
  cluster.pause_network()
  create_shots(edit cluster, edit client, 0, 20_000)
  for _ in 0..4 { cluster.deliver(0) }
  cluster.lose(0)
  cluster.resume_network()
  cluster.time_out()
  cluster.settle()

  partitions = cluster.partitions(1)
  expect partitions.all(partition => partition.names <= 100 and not partition.is_splitting)
  expect partitions.sum(partition => partition.names) == 20_000
}

test "names that are removed while they move leave no blocks on their new node" {
  var cluster = Cluster.new(key, nodes: each(1, 4), size_limit: 100)
  var client = cluster.open(1)
  cluster.pause_network()
  create_shots(edit cluster, edit client, 0, 5000)
  for n in 0..5000 { expect cluster.remove(edit client, shot(n)) == u64(n) }
  cluster.settle()

  moved = cluster.partitions(1)[1]
  expect moved.names == 0 and moved.blocks == 0
}

test "a client's request opens a partition whose handover was lost" {
  var cluster = cluster_in_second_round()
  var client = cluster.open(1)
  cluster.deliver(0)
  cluster.deliver(0)
  cluster.lose(0)
  expect finds_shots(edit cluster, edit client, 20)
  expect client.redirects == 1 and client.known_splits() == 1
}

// What tells one message from another: its directory, its target and the node that it goes to.
type Label = (DirectoryId, Place, Size)

fn Cluster.labels(self) -> List<Label> {
  @in_flight.map(message => (message.directory, message.target, message.node()))
}

// What a timeout should send, found by looking at every partition.
fn Cluster.unconfirmed(self) -> List<Label> {
  var labels = List<Label>()
  for member in @nodes.members {
    for directory, share in member.shares {
      for id, held in share.partitions {
        if held.destination() is some(target) { labels.push((directory, target, target.node)) }
        if held.source is some(source) { labels.push((directory, share.here(id), source.node)) }
      }
    }
  }

  labels
}

test "messages keep their order, and a timeout repeats each one that's unconfirmed" (seed: u32) {
  var rng = random.new(seed), cluster = Cluster.new(key, nodes: each(1, 3), size_limit: 2)
  cluster.pause_network()
  for n in 0..200 {
    var client = cluster.open(u64(rng.below(5)))
    cluster.create(edit client, shot(n), 0) catch :busy {}
    if rng.below(50) == 0 { cluster.add_nodes(1) }
    for _ in 0..3 { cluster.check_a_network_step(edit rng) }
  }
}

fn Cluster.check_a_network_step(edit self, edit rng: random.Rng) {
  var expected = @labels()
  if expected.is_empty() or rng.below(40) == 0 {
    expected.append(@unconfirmed())
    @time_out()
  } else {
    position = rng.below(expected.size)
    match rng.below(8) {
      0 => {
        expected.push(expected[position])
        @duplicate(position)
      }
      1 => {
        expected.remove(position)
        @lose(position)
      }
      else => {
        expected.remove(position)
        @deliver(position)
        expected.extend(@labels()[expected.size..])
      }
    }
  }

  expect @labels() == expected
}

test "a client from a copy or a twin that's further on can't open a partition early" {
  var cluster = cluster_in_second_round()
  var ahead = if each(true, false) { copy cluster } else { cluster_in_second_round() }
  var stranger = ahead.open(1)

  // It hears of the split that's under way here, and perhaps of ones that haven't begun.
  ahead.resume_network()
  create_shots(edit ahead, edit stranger, 20, each(20, 200))
  ahead.settle()
  expect finds_shots(edit ahead, edit stranger, 20)
  expect stranger.known_splits() > 0

  before = cluster.partitions(1)
  for n in 0..20 {
    var client = copy stranger
    expect cluster.lookup(edit client, shot(n)) == u64(n)
    expect cluster.partitions(1) == before
  }

  cluster.settle()
  for n in 0..20 { expect cluster.remove(edit stranger, shot(n)) == u64(n) }
}

test "a twin's client leaves a small folder on one node, and drops its false map" {
  var cluster = Cluster.new(key, nodes: 8, size_limit: 10)
  var twin = copy cluster, stranger = twin.open(1)
  create_shots(edit twin, edit stranger, 0, 200)
  for n in 0..10 {
    var client = copy stranger
    cluster.create(edit client, shot(n), u64(n))
  }

  expect cluster.nodes.members.count(each_node => not each_node.shares.is_empty()) == 1
  expect finds_shots(edit cluster, edit stranger, 10)
  expect stranger.known_splits() == 0
}

test "three clients race to create the same names during splits, and each name has one winner" (
  seed: u32,
) {
  var rng = random.new(seed), cluster = Cluster.new(key, nodes: 3, size_limit: 2)
  var clients = List.filled(3, cluster.open(1)), next = [0; 3], winners = Map<Int, u64>()

  can_grow = each(false, true)

  // A turn is one try, so other clients, splits and moves get in between a redirect and its retry.
  while next.any(n => n < 30) {
    who = rng.below(3)
    if next[who] == 30 { continue }
    if can_grow and rng.below(16) == 0 { cluster.add_nodes(1) }
    edit client = clients[who]
    name = shot(next[who])
    hash = client.hash(name)
    request = client.request(hash, name, :create(u64(who)))
    match cluster.send(client, request) {
      :previous(previous) => {
        expect previous == winners.get(next[who])
        if previous is none { winners[next[who]] = u64(who) }
        next[who] += 1
      }
      :redirect(map) => {
        owner = try cluster.partitions(1)
          .first_where(info => hash % (u64(1) << info.depth) == u64(info.id))
        expect Place { id: owner.id, node: owner.node } != request.guess
        known_before = client.map
        client.learn(map)
        next_guess = client.map.route(hash)
        expect not known_before.knows(next_guess)
        expect (next_guess.id, next_guess.node) > (request.guess.id, request.guess.node)
        expect can_grow or (owner.id != request.guess.id and next_guess.id > request.guess.id)
      }
      :frozen => {}
      :not_open => panic("a handover that isn't delayed arrives before any request")
      :page(_) => panic("nobody asked for a page")
    }
  }

  for n in 0..30 {
    expect cluster.lookup(edit clients[0], shot(n)) == winners.get(n)
  }
}

test "calls on many names give what calls on one at a time do" (
  numbers: List<u8>,
  is_paused: Bool,
) {
  var together = Cluster.new(key, nodes: 3, size_limit: 4)
  if is_paused { together = cluster_in_second_round() }
  var apart = copy together, client = together.open(1), other = together.open(1)

  // These span several groups, and have repeats and a name that's too long.
  names = numbers.map(n => shot(n)) + ["x".repeat(5000)] + List.filled_by(70, n => shot(n % 60))
  refusals =
    together.create_all(edit client, List.filled_by(names.size, i => (names[i].bytes, u64(i))))
  expect refusals.size == names.size
  for i, name in names {
    if refusals[i] is some(refusal) {
      apart.create(edit other, name, u64(i)) catch failure {
        expect failure == refusal
        continue
      }

      panic("only create_all refused {name}")
    }

    apart.create(edit other, name, u64(i))
  }

  var newcomer = together.open(1)
  values = together.lookup_all(edit newcomer, names.map(name => name.bytes))
  expect values == names.map(name => apart.lookup(edit other, name))
}

fn grown_to_two_nodes() -> Cluster {
  var cluster = Cluster.new(key, nodes: 1)
  cluster.add_nodes(1)
  cluster
}

test "a client from a cluster with another key or other settings is stopped" {
  sim.allow_panics(1)
  other = each(
    Cluster.new("fedcba9876543210", nodes: 2),
    Cluster.new(key, nodes: 400),
    grown_to_two_nodes(),
    Cluster.new(key, nodes: 2, size_limit: 1),
    Cluster.new(key, nodes: 2, max_depth: 1),
  )
  is_batch = each(false, true)
  expect tasks.isolated(() => {
    var cluster = Cluster.new(key, nodes: 2), stranger = other.open(1)
    if is_batch {
      cluster.lookup_all(edit stranger, ["cat.png".bytes])[0]
    } else {
      cluster.lookup(edit stranger, "cat.png")
    }
  }) fails tasks.StopReport { .. }
}

test "each refusal has a message" {
  expect "{Refusal.exists(1)}" == "the directory already has that name"
  expect "{Refusal.name_too_long}" == "a name can have at most 4078 bytes"
  expect "{Refusal.busy}" == "the name is moving to another node, and the network is paused"
}
