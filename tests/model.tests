// Compares a cluster with a plain Map, through the package's public calls, while its network
// delays, reorders, repeats and loses messages. The rules of NOTES.md are checked after every step.
import random
import splitdir { Client, Cluster, PartitionInfo }

const name_count = 24
const client_count = 3
const max_depth = 5

type Name = Int where 0 <= it < name_count
type Who = Int where 0 <= it < client_count
type Small = Int where 1 <= it <= 4

// A message's number picks one of those in flight.
type Step =
  | create(Who, Name)
  | lookup(Who, Name)
  | remove(Who, Name)
  | forget_map(Who)
  | deliver(u8)
  | duplicate(u8)
  | lose(u8)
  | time_out

type World {
  cluster: Cluster,
  clients: List<Client>,
  size_limit: Int,
  model: Map<Text, u64> = Map(),
  next_value: u64 = 0,
}

fn World.new(seed: u32, nodes: Small, size_limit: Small) -> World {
  var rng = random.new(seed)
  var cluster = Cluster.new(rng.bytes(16), nodes, size_limit, max_depth)
  cluster.pause_network()
  clients = List.filled(client_count, cluster.open(1))
  World { cluster, clients, size_limit }
}

// Long names fill blocks, and get them rewritten, within a few steps.
fn text_of(name: Name) -> Text { "{name}" + "-".repeat(name % 4 * 400) }

fn World.take_step(edit self, step: Step) {
  before = @cluster.partitions(1)
  clients_before = @clients
  @apply(step) catch :busy { expect before.any(partition => partition.is_splitting) }

  after = @cluster.partitions(1)
  @check_names(after)
  check_splits(before, after, @size_limit)
  for who, client in @clients {
    if step != :forget_map(who) { check_redirects(clients_before[who], client, before) }
  }
}

fn World.apply(edit self, step: Step) {
  count = @cluster.message_count()
  match step {
    :create(who, name) => @create(who, text_of(name))
    :lookup(who, name) => {
      expect @cluster.lookup(edit @clients[who], text_of(name)) == @model.get(text_of(name))
    }
    :remove(who, name) => {
      removed = @cluster.remove(edit @clients[who], text_of(name))
      expect removed == @model.swap_remove(text_of(name))
    }
    :forget_map(who) => @clients[who] = @cluster.open(1)
    :deliver(pick) => if count > 0 { @cluster.deliver(Int(pick) % count) }
    :duplicate(pick) => if count > 0 { @cluster.duplicate(Int(pick) % count) }
    :lose(pick) => if count > 0 { @cluster.lose(Int(pick) % count) }
    :time_out => @cluster.time_out()
  }
}

fn World.create(edit self, who: Who, name: Str) {
  @next_value += 1
  @cluster.create(edit @clients[who], name, @next_value) catch :exists(value) {
    expect value == @model.get(name)
    return
  }

  expect not @model.has(name)
  @model[name] = @next_value
}

// Each name is in exactly one partition, where a client with no map finds it at once.
fn World.check_names(self, partitions: [PartitionInfo]) {
  expect partitions.sum(partition => partition.names) == @model.size
  for hash in 0..1 << max_depth {
    owners = partitions.count(partition => hash % (1 << partition.depth) == partition.id)
    expect owners == 1 or partitions.is_empty()
  }

  // A request can open a partition, so these go to a copy.
  var cluster = copy @cluster
  for name, value in @model {
    var newcomer = cluster.open(1)
    expect cluster.lookup(edit newcomer, name) == value
  }

  var lister = cluster.open(1), listed = Map<Text, u64>(), cursor: u64? = 0
  while cursor is some(at) {
    page = cluster.list(edit lister, at)
    for entry in page.entries {
      name = entry.name.utf8_lossy()
      expect not listed.has(name)
      listed[name] = entry.value
    }

    cursor = page.next
  }

  expect listed == @model
}

// A split starts only over the limit, and a range shrinks only when its split ends.
fn check_splits(before: [PartitionInfo], after: [PartitionInfo], size_limit: Int) {
  for now in after {
    was = before.first_where(partition => partition.id == now.id)
    if was is some(earlier) and earlier.depth != now.depth {
      expect earlier.is_splitting and now.depth == earlier.depth + 1
    }

    if was is some(earlier) and earlier.depth == now.depth {
      // A step can open a partition that arrived too large, and then remove a name from it.
      expect not now.is_splitting
        or earlier.is_splitting
        or max(earlier.names, now.names) > size_limit
    } else {
      expect not now.is_splitting or now.names > size_limit
    }
  }
}

fn check_redirects(before: Client, after: Client, partitions: [PartitionInfo]) {
  redirects = after.redirects - before.redirects
  learned = after.known_splits() - before.known_splits()
  expect learned >= redirects and (learned == 0) == (redirects == 0)
  expect after.known_splits() < max(partitions.size, 1)
}

// Whatever was lost, every split ends once the network runs.
fn World.finish(edit self) {
  @cluster.settle()
  partitions = @cluster.partitions(1)
  expect partitions.all(partition => not partition.is_splitting)
  @check_names(partitions)
}

test "a cluster agrees with a Map" (seed: u32, nodes: Small, size_limit: Small, steps: List<Step>) {
  var world = World.new(seed, nodes, size_limit)
  for step in steps { world.take_step(step) }
  world.finish()
}

fn random_step(edit rng: random.Rng) -> Step {
  who = rng.below(client_count)
  name = rng.below(name_count)
  pick = u8(rng.below(256))
  match rng.below(20) {
    0..=4 => :create(who, name)
    5..=7 => :remove(who, name)
    8 => :lookup(who, name)
    9 => :forget_map(who)
    10 | 11 => :duplicate(pick)
    12 => :lose(pick)
    13 => :time_out
    else => :deliver(pick)
  }
}

// Generated lists are mostly too short for splits to pile up.
test "it still does over a long run" (seed: u32, nodes: Small, size_limit: Small) {
  set_time_limit(120s)
  var world = World.new(seed, nodes, size_limit), rng = random.stream(seed, 1)
  for _ in 0..300 { world.take_step(random_step(edit rng)) }
  world.finish()
}
