// The words and lemmas for the claims of a cluster's private functions.
part of splitdir

spec fn Cluster.has_answered(
  self,
  was: Cluster,
  directory: DirectoryId,
  name: Name,
  action: Action,
  reply: Reply,
) -> Bool {
  @nodes.follows(was.nodes)
    and @is_paused == was.is_paused
    and has_applied(was.nodes.spread(directory), @nodes.spread(directory), name, action, reply)
    and (if reply is :previous(value) {
      value == was.nodes.spread(directory).value_of(name)
    } else {
      true
    })
    and (reply is not :frozen or action.is_change())
    and every other: DirectoryId {
      other == directory or has_same_names(was.nodes.spread(other), @nodes.spread(other))
    }
}

proof fn only_that_name_changed(
  was: Cluster,
  now: Cluster,
  directory: DirectoryId,
  name: [u8],
  action: Action,
  reply: Reply,
) {
  spec previous = was.value_of(directory, name)

  require name.size <= Size.max_items()
  require now.has_answered(
    was,
    directory,
    Name { hash: was.nodes.layout.hash(directory, name), bytes: name },
    action,
    reply,
  )

  claim now.has_set(
    was,
    directory,
    name,
    if reply is :previous(_) { action.applied_to(previous) } else { previous },
  )
}

spec fn Cluster.has_listed(self, directory: DirectoryId, hash: u64, reply: Reply) -> Bool {
  :page(page) = reply else return true
  is_true_page(@nodes.spread(directory), hash.reverse_bits(), page)
}

// Every split that the client knows of has happened in this cluster.
spec fn Cluster.is_true_map(self, client: Client) -> Bool {
  every id: PartitionId {
    @nodes.spread(client.directory).is_made(id) or not client.map.knows(id)
  }
}

spec fn Cluster.can_wait_for(self, directory: DirectoryId, hash: u64, child: PartitionId) -> Bool {
  spread = @nodes.spread(directory)
  starts_with(child, hash) and (spread.is_made(child) or is_in_second_round(spread, child))
}

spec fn Cluster.gets_further(
  self,
  was: Cluster,
  before: Client,
  client: Client,
  guess: PartitionId,
  reply: Reply,
) -> Bool {
  if was.is_true_map(before) and not @is_true_map(client) { return false }
  match reply {
    :not_open => not was.nodes.spread(client.directory).is_open(guess)
      and ((identical(client, before) and @nodes.spread(client.directory).is_open(guess))
        or (@is_true_map(client) and not was.is_true_map(before)))
    :frozen => identical(client, before)
      and (@is_paused or @nodes.shortens_every_wait(was.nodes, was.in_flight, @in_flight))
    :previous(_) | :page(_) | :redirect(_) => true
  }
}

proof fn a_try_gets_nearer(
  was: Cluster,
  now: Cluster,
  before: Client,
  client: Client,
  hash: u64,
  reply: Reply,
  child: PartitionId,
) {
  spec guess = before.map.route(hash)
  spec was_open = was.nodes.spread(client.directory).is_open(guess)
  spec is_open = now.nodes.spread(client.directory).is_open(guess)

  require now.nodes.follows(was.nodes), now.gets_further(was, before, client, guess, reply)
  require was.can_wait_for(client.directory, hash, child)

  claim now.is_true_map(client) or not was.is_true_map(before), is_open or not was_open
  claim if reply is :frozen { client.map.route(hash) == guess }
  claim if reply is :not_open and now.is_true_map(client) == was.is_true_map(before) {
    client.map.route(hash) == guess and is_open and not was_open
  }

  claim if reply is :frozen
      and not now.is_paused
      and is_in_second_round(now.nodes.spread(client.directory), child) {
    ticks_left(now.nodes.spread(client.directory), now.in_flight, child)
      < ticks_left(was.nodes.spread(client.directory), was.in_flight, child)
  }
}

proof fn a_page_has_what_lookups_find(
  cluster: Cluster,
  directory: DirectoryId,
  cursor: u64,
  page: Page,
) {
  require is_true_page(cluster.nodes.spread(directory), cursor, page)

  spec shared = cluster.nodes.layout
  claim every name: List<u8> {
    page.value_of(name)
      == if page.spans(cursor, shared.hash(directory, name)) {
        cluster.value_of(directory, name)
      } else {
        none
      }
  }
}
