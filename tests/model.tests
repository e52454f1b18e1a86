// Compares a cluster with a plain Map for each directory, through the package's public calls, while
// it grows and its network delays, reorders, repeats and loses messages. The rules of NOTES.md are
// checked after every step.
import random
import splitdir { Client, Cluster, Page, PartitionInfo, Refusal }
import ../routing/layout { Layout }

const name_count = 24
const directory_count = 2
const client_count = 3 * directory_count
const max_depth = 5

type Name = Int where 0 <= it < name_count
type Who = Int where 0 <= it < client_count
type Small = Int where 1 <= it <= 4
type Added = Int where 0 <= it <= 3
type Nodes = Int where 1 <= it <= 17

// A message's number picks one of those in flight. `roll_back` returns the cluster to its saved
// copy, and leaves the clients with maps and cursors from splits and moves that haven't happened.
type Step =
  | create(Who, Name)
  | lookup(Who, Name)
  | remove(Who, Name)
  | rename(Who, Name, Name)
  | create_all(Who, List<Name>)
  | lookup_all(Who, List<Name>)
  | list_page(Who)
  | forget_map(Who)
  | add_nodes(Added)
  | deliver(u8)
  | duplicate(u8)
  | lose(u8)
  | time_out
  | pause
  | resume
  | settle
  | save
  | roll_back

type Model = Map<Text, u64>

// One client's listing so far. `owed` has the names that have been there since it began.
type Listing { cursor: u64 = 0, owed: Set<Text>, seen: Set<Text> = Set() }

type Saved { cluster: Cluster, models: List<Model>, is_paused: Bool }

// The hashes of the two names of a rename that went ahead.
type Renamed { old_hash: u64, new_hash: u64 }

// `layout` is only for working out hashes.
type World {
  cluster: Cluster,
  layout: Layout,
  clients: List<Client>,
  size_limit: Int,
  models: List<Model> = List.filled(directory_count, Model()),
  is_paused: Bool = true,
  has_grown: Bool = false,
  listings: Map<Who, Listing> = Map(),
  saved: Saved? = none,
  maps_from_elsewhere: Set<Who> = Set(),
  next_value: u64 = 0,
}

fn World.new(seed: u32, nodes: Nodes, size_limit: Small) -> World {
  var rng = random.new(seed)
  var key = [u8(0); 16]
  key.copy_from(rng.bytes(16))
  var cluster = Cluster.new(key, nodes, size_limit, max_depth)
  cluster.pause_network()
  clients = List.filled_by(client_count, who => cluster.open(directory_of(who)))
  World {
    cluster,
    layout: Layout { key, node_count: nodes, size_limit, max_depth },
    clients,
    size_limit,
  }
}

fn directory_of(who: Who) -> u64 { u64(who % directory_count) }

// Long names fill blocks, and get them rewritten, within a few steps.
fn text_of(name: Name) -> Text { "{name}" + "-".repeat(name % 4 * 400) }

fn World.take_step(edit self, step: Step) {
  before = List.filled_by(directory_count, directory => @cluster.partitions(u64(directory)))
  clients_before = @clients
  models_before = @models
  @apply(step)

  for directory, was in before {
    now = @cluster.partitions(u64(directory))
    @check_names(u64(directory), now)
    if step == :roll_back { continue }
    renamed = @renamed_by(step, directory, models_before[directory])
    check_only_large_ranges_split(was, now, renamed, @size_limit)

    // Unless time passes, a step takes each split or move at most one stage further.
    time_passed = step == :settle or not @is_paused
    if not time_passed {
      check_splits(was, now, @size_limit)
      check_moves(was, now)
    }

    for who, client in @clients {
      if directory_of(who) != u64(directory) or step == :forget_map(who) { continue }
      if @maps_from_elsewhere.has(who) { continue }
      @check_redirects(clients_before[who], client, if time_passed { now } else { was })
    }
  }

  @check_loads()
  @check_transfers_can_finish()
}

fn World.apply(edit self, step: Step) {
  count = @cluster.message_count()
  match step {
    :create(who, name) => @create(who, text_of(name))
    :lookup(who, name) => {
      found = @cluster.lookup(edit @clients[who], text_of(name))
      expect found == @model_of(who).get(text_of(name))
      @check_repeat(who, text_of(name))
    }
    :remove(who, name) => @remove(who, text_of(name))
    :rename(who, old_name, new_name) => @rename(who, text_of(old_name), text_of(new_name))
    :create_all(who, names) => @create_all(who, names.map(name => text_of(name)))
    :lookup_all(who, names) => {
      texts = names.map(name => text_of(name))
      found = @cluster.lookup_all(edit @clients[who], texts.map(text => text.bytes))
      expect found == texts.map(text => @model_of(who).get(text))
    }
    :list_page(who) => @list_page(who)
    :forget_map(who) => {
      @clients[who] = @cluster.open(directory_of(who))
      @maps_from_elsewhere.swap_remove(who)
    }
    :add_nodes(added) => @add_nodes(added)
    :deliver(pick) => if count > 0 { @cluster.deliver(Int(pick) % count) }
    :duplicate(pick) => if count > 0 { @cluster.duplicate(Int(pick) % count) }
    :lose(pick) => if count > 0 { @cluster.lose(Int(pick) % count) }
    :time_out => @cluster.time_out()
    :pause | :resume => {
      @is_paused = step == :pause
      if @is_paused { @cluster.pause_network() } else { @cluster.resume_network() }
    }
    :settle => @settle()
    :save => @saved = Saved { cluster: @cluster, models: @models, is_paused: @is_paused }
    :roll_back => @roll_back()
  }
}

fn World.model_of(self, who: Who) -> edit Model { @models[Int(directory_of(who))] }

fn World.create(edit self, who: Who, name: Str) {
  var refusal: Refusal? = none
  @cluster.create(edit @clients[who], name, @next_value) catch failure { refusal = failure }
  @check_created(who, name, refusal)
}

fn World.create_all(edit self, who: Who, names: [Text]) {
  entries = List.filled_by(names.size, i => (names[i].bytes, @next_value + u64(i)))
  refusals = @cluster.create_all(edit @clients[who], entries)
  expect refusals.size == names.size
  for i, name in names { @check_created(who, name, refusals[i]) }
}

// Checks how a try to create a name with the next value ended, and does the same to the model.
fn World.check_created(edit self, who: Who, name: Str, refusal: Refusal?) {
  value = @next_value
  @next_value += 1
  if refusal is some(:busy) { return @check_busy(who) }
  expect refusal == @model_of(who).get(name).map(existing => Refusal.exists(existing))
  if refusal is none { @model_of(who)[name] = value }
}

fn World.remove(edit self, who: Who, name: Str) {
  removed = @cluster.remove(edit @clients[who], name) catch :busy { return @check_busy(who) }
  expect removed == @model_of(who).get(name)
  @forget(who, name)
}

// Takes a name out of the model, so that no listing owes it.
fn World.forget(edit self, who: Who, name: Str) {
  @model_of(who).swap_remove(name)
  for lister, edit listing in @listings {
    if directory_of(lister) == directory_of(who) { listing.owed.swap_remove(name) }
  }
}

fn World.rename(edit self, who: Who, old_name: Str, new_name: Str) {
  would_wait = @is_busy(who, old_name) or @is_busy(who, new_name)
  var returned: u64? = none, refusal: Refusal? = none
  {
    returned = @cluster.rename(edit @clients[who], old_name, new_name)
  } catch failure {
    refusal = failure
  }

  value = @model_of(who).get(old_name)
  if value is none or old_name == new_name {
    expect refusal is none and returned == value
  } else if @model_of(who).get(new_name) is some(existing) {
    expect refusal == Refusal.exists(existing)
  } else if would_wait {
    expect refusal is some(:busy)
    @check_busy(who)
  } else {
    expect refusal is none and returned == value
    @forget(who, old_name)
    @model_of(who)[new_name] = returned else panic("the old name has a value")
  }
}

fn World.renamed_by(self, step: Step, directory: Int, model_before: Model) -> Renamed? {
  :rename(_, old_name, new_name) = step else return none
  if @models[directory] == model_before { return none }
  Renamed {
    old_hash: @layout.hash(u64(directory), text_of(old_name)),
    new_hash: @layout.hash(u64(directory), text_of(new_name)),
  }
}

// Whether it left this range with one name fewer.
fn Renamed.has_left(self, id: Int, depth: Int) -> Bool {
  @old_hash % (u64(1) << depth) == u64(id) and @new_hash % (u64(1) << depth) != u64(id)
}

// Returns true if another change to this name would be refused as busy.
fn World.is_busy(self, who: Who, name: Str) -> Bool {
  var cluster = copy @cluster, client = copy @clients[who]
  _ = cluster.remove(edit client, name) catch :busy { return true }
  false
}

fn World.check_busy(self, who: Who) {
  expect @is_paused
  expect @cluster.partitions(directory_of(who)).any(is_sending)
}

fn is_sending(partition: PartitionInfo) -> Bool { partition.is_splitting or partition.is_moving }

// While nothing changes, asking again isn't redirected.
fn World.check_repeat(self, who: Who, name: Str) {
  var cluster = copy @cluster, client = copy @clients[who]
  cluster.pause_network()
  _ = cluster.lookup(edit client, name)
  expect client.redirects == @clients[who].redirects
}

// All that an addition changes, in the end, is that some partitions are on the new nodes.
fn World.add_nodes(edit self, added: Added) {
  var smaller = copy @cluster
  @cluster.add_nodes(added)
  if added > 0 { @has_grown = true }
  var larger = copy @cluster
  smaller.settle()
  larger.settle()

  old_count = smaller.node_loads().size
  expect larger.node_loads().size == old_count + added
  for directory in 0..directory_count {
    expected = smaller.partitions(u64(directory))
    partitions = larger.partitions(u64(directory))
    expect partitions.size == expected.size
    for i, now in partitions {
      was = expected[i]
      expect (now.id, now.depth, now.names) == (was.id, was.depth, was.names)
      expect now.node == was.node or now.node >= old_count
    }
  }
}

fn World.list_page(edit self, who: Who) {
  model = @model_of(who)
  var listing = @listings.swap_remove(who) else Listing.new(model)
  if listing.check_page(@cluster.list(edit @clients[who], listing.cursor), model) {
    @listings[who] = listing
  }
}

fn Listing.new(model: Model) -> Listing { Listing { owed: Set.of(model.keys()) } }

// Returns true if there's another page.
fn Listing.check_page(edit self, page: Page, model: Model) -> Bool {
  for entry in page.entries {
    name = entry.name.utf8_lossy()
    expect model.get(name) == entry.value and not @seen.has(name)
    @seen.add(name)
  }

  next = page.next else {
    expect @seen.has_all(@owed)
    return false
  }

  expect next > @cursor
  @cursor = next
  true
}

fn World.roll_back(edit self) {
  saved = @saved.take() else return
  (@cluster, @models, @is_paused) = (saved.cluster, saved.models, saved.is_paused)
  for who, edit listing in @listings {
    listing.owed.retain(name => @models[Int(directory_of(who))].has(name))
  }

  for who in 0..client_count { @maps_from_elsewhere.add(who) }
}

// Whatever was lost, every split or move that's due starts and ends once the network runs.
fn World.settle(edit self) {
  @cluster.settle()
  check_settled(@cluster, @size_limit)
}

// The same, on a copy. It counts the messages, so one that never ends fails and doesn't hang.
fn World.check_transfers_can_finish(self) {
  var cluster = copy @cluster
  cluster.time_out()
  for _ in 0..10_000 {
    if cluster.message_count() == 0 { break }
    cluster.deliver(0)
  }

  check_settled(cluster, @size_limit)
}

fn check_settled(cluster: Cluster, size_limit: Int) {
  expect cluster.message_count() == 0
  expect cluster.node_loads().sum(load => load.blocks)
    == all_partitions(cluster).sum(partition => partition.blocks)
  for directory in 0..directory_count {
    for partition in cluster.partitions(u64(directory)) {
      expect not is_sending(partition) and not is_due(partition, size_limit)
    }
  }
}

fn is_due(partition: PartitionInfo, size_limit: Int) -> Bool {
  partition.names > size_limit and partition.depth < max_depth and not is_sending(partition)
}

fn all_partitions(cluster: Cluster) -> List<PartitionInfo> {
  List.filled_by(directory_count, n => u64(n)).flat_map(directory => cluster.partitions(directory))
}

// The two reports agree on which node answers for each name.
fn World.check_loads(self) {
  loads = @cluster.node_loads()
  var expected = List.filled(loads.size, 0)
  for partition in all_partitions(@cluster) { expected[partition.node] += partition.names }
  expect loads.map(load => load.names) == expected
}

// Each name is in exactly one partition, where a client with no map finds it at once.
fn World.check_names(self, directory: u64, partitions: [PartitionInfo]) {
  model = @models[Int(directory)]
  expect partitions.sum(partition => partition.names) == model.size
  for hash in 0..1 << max_depth {
    owners = partitions.count(partition => hash % (1 << partition.depth) == partition.id)
    expect owners == 1 or partitions.is_empty()
  }

  // A request can open a partition, so these go to a copy.
  var cluster = copy @cluster
  cluster.pause_network()
  for name, value in model {
    var newcomer = cluster.open(directory)
    expect cluster.lookup(edit newcomer, name) == value
  }

  var lister = cluster.open(directory), listing = Listing.new(model)
  while listing.check_page(cluster.list(edit lister, listing.cursor), model) {}

  // Any listing that's under way could be finished from here.
  for who, begun in @listings {
    if directory_of(who) != directory { continue }
    var rest = copy begun
    while rest.check_page(cluster.list(edit lister, rest.cursor), model) {}
  }

  // Every partition is open now, and an open one doesn't put off a split.
  expect not cluster.partitions(directory).any(partition => is_due(partition, @size_limit))
}

// However many splits a step began, each was of a range with more names than the limit.
fn check_only_large_ranges_split(
  before: [PartitionInfo],
  after: [PartitionInfo],
  renamed: Renamed?,
  size_limit: Int,
) {
  removed = max(before.sum(was => was.names) - after.sum(now => now.names), 0)
  for now in after {
    was = before.first_where(partition => partition.id == now.id)
    begun = was.map(earlier => earlier.depth + Int(earlier.is_splitting))
    for depth in (begun else u64(now.id).bit_width())..now.depth + Int(now.is_splitting) {
      names = after.sum(part => if part.id % (1 << depth) == now.id { part.names } else { 0 })
      renamed_away = Int(renamed?.has_left(now.id, depth) else false)
      expect names + removed + renamed_away > size_limit
    }
  }
}

// A split starts only over the limit, and a range shrinks only when its split ends.
fn check_splits(before: [PartitionInfo], after: [PartitionInfo], size_limit: Int) {
  for now in after {
    was = before.first_where(partition => partition.id == now.id)
    if was is some(earlier) and earlier.depth != now.depth {
      expect earlier.is_splitting and now.depth == earlier.depth + 1
    }

    if was is some(earlier) and earlier.depth == now.depth {
      // A step can open a partition that arrived too large, and then remove a name from it.
      expect not now.is_splitting
        or earlier.is_splitting
        or max(earlier.names, now.names) > size_limit
    } else {
      expect not now.is_splitting or now.names > size_limit
    }
  }
}

// A partition changes node only at the end of a move, which keeps its range and its names.
fn check_moves(before: [PartitionInfo], after: [PartitionInfo]) {
  for was in before {
    now = after.first_where(partition => partition.id == was.id)
      else panic("partitions never merge")
    if now.node != was.node {
      expect was.is_moving and was.node < now.node
      expect (now.depth, now.names) == (was.depth, was.names)
    }
  }
}

fn World.check_redirects(self, before: Client, after: Client, partitions: [PartitionInfo]) {
  redirects = after.redirects - before.redirects
  learned = after.known_splits() - before.known_splits()
  expect learned == 0 or (learned > 0 and redirects > 0)

  // A redirect may teach a move instead, which only the race in splitdir.tests can see.
  expect learned >= redirects or @has_grown
  expect after.known_splits() < max(partitions.size, 1)
}

test "a cluster agrees with a Map" (seed: u32, nodes: Nodes, size_limit: Small, steps: List<Step>) {
  set_time_limit(120s)
  var world = World.new(seed, nodes, size_limit)
  can_grow = each(false, true)
  for step in steps {
    if can_grow or step is not :add_nodes(_) { world.take_step(step) }
  }

  world.take_step(:settle)
}

// Most steps go to one directory, so that they meet in the same splits.
fn random_step(edit rng: random.Rng) -> Step {
  who = if rng.below(4) == 0 { rng.below(client_count) } else { rng.below(3) * directory_count }
  name = rng.below(name_count)
  pick = u8(rng.below(256))
  match rng.below(28) {
    0..=4 => :create(who, name)
    5..=7 => :remove(who, name)
    8 => :lookup(who, name)
    9 => :forget_map(who)
    10 | 11 => :duplicate(pick)
    12 => :lose(pick)
    13 => :time_out
    14..=17 => :list_page(who)
    18 => rare_step(edit rng, who)
    19..=21 => :rename(who, name, rng.below(name_count))
    else => :deliver(pick)
  }
}

// Some batches are longer than the 32 names that a cluster takes at a time.
fn rare_step(edit rng: random.Rng, who: Who) -> Step {
  batch_size = if rng.below(8) == 0 { 40 } else { rng.below(5) }
  names = List.filled_by(batch_size, _ => Name(rng.below(name_count)))
  match rng.below(12) {
    0 | 1 => :create_all(who, names)
    2 | 3 => :lookup_all(who, names)
    4 | 5 => :resume
    6 => :settle
    7 => :save
    8 => :roll_back
    else => :pause
  }
}

// Generated lists are mostly too short for splits to pile up. They pile up most if no time passes.
test "it still does over a long run" (seed: u32, nodes: Nodes, size_limit: Small) {
  set_time_limit(120s)
  can_time_pass = each(false, true)
  var world = World.new(seed, nodes, size_limit), rng = random.stream(seed, 1)
  for _ in 0..400 {
    step = random_step(edit rng)
    if can_time_pass or step is not (:resume | :settle) { world.take_step(step) }
  }

  world.take_step(:settle)
}

// With few nodes, each addition moves many partitions. They also pile up if no time passes.
test "it still does over a long run of additions" (seed: u32, nodes: Small, size_limit: Small) {
  set_time_limit(120s)
  can_time_pass = each(false, true)
  var world = World.new(seed, nodes, size_limit), rng = random.stream(seed, 1)
  for _ in 0..400 {
    step = if rng.below(40) == 0 { Step.add_nodes(rng.below(4)) } else { random_step(edit rng) }
    if can_time_pass or step is not (:resume | :settle) { world.take_step(step) }
  }

  world.take_step(:settle)
}
