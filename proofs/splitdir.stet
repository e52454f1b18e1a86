// The words and lemmas for the claims of a cluster's private functions.
part of splitdir

spec fn Cluster.has_answered(
  self,
  was: Cluster,
  directory: DirectoryId,
  name: Name,
  action: Action,
  reply: Reply,
) -> Bool {
  @node_set.follows(was.node_set)
    and @is_paused == was.is_paused
    and has_applied(
      was.node_set.spread(directory),
      @node_set.spread(directory),
      name,
      action,
      reply,
    )
    and (if reply is :previous(value) {
      value == was.node_set.spread(directory).value_of(name)
    } else {
      true
    })
    and (reply is not :frozen or action.is_change())
    and every other: DirectoryId {
      other == directory or has_same_names(was.node_set.spread(other), @node_set.spread(other))
    }
}

// A request begins and ends no wait by itself, and changes no name that's held up.
spec fn Cluster.has_respected_waits(
  self,
  was: Cluster,
  directory: DirectoryId,
  hash: u64,
  action: Action,
  reply: Reply,
) -> Bool {
  @keeps_waits(was, directory)
    and (reply is not :previous(_) or not action.is_change() or not @is_held_up(directory, hash))
}

proof fn only_that_name_changed(
  was: Cluster,
  now: Cluster,
  directory: DirectoryId,
  name: [u8],
  action: Action,
  reply: Reply,
) {
  spec previous = was.value_of(directory, name)

  require name.size <= Size.max_items()
  require now.has_answered(
    was,
    directory,
    Name { hash: was.node_set.roster.layout.hash(directory, name), bytes: name },
    action,
    reply,
  )

  claim now.has_set(
    was,
    directory,
    name,
    if reply is :previous(_) { action.applied_to(previous) } else { previous },
  )
}

spec fn Cluster.has_listed(self, directory: DirectoryId, hash: u64, reply: Reply) -> Bool {
  :page(page) = reply else return true
  is_true_page(@node_set.spread(directory), hash.reverse_bits(), page)
}

// Every place that the client knows of leads to its partition in this cluster.
spec fn Cluster.is_true_map(self, client: Client) -> Bool {
  @node_set.spread(client.directory).is_true_map(client.map)
}

spec fn Cluster.gets_further(
  self,
  was: Cluster,
  before: Client,
  client: Client,
  guess: Place,
  reply: Reply,
) -> Bool {
  if was.is_true_map(before) and not @is_true_map(client) { return false }
  match reply {
    :not_open => not was.node_set.spread(client.directory).is_past_arrival(guess)
      and ((identical(client, before) and @node_set.spread(client.directory).is_past_arrival(guess))
        or (@is_true_map(client) and not was.is_true_map(before)))
    :frozen => identical(client, before)
      and (@is_paused or @node_set.shortens_every_wait(was.node_set, was.in_flight, @in_flight))
    :previous(_) | :page(_) | :redirect(_) => true
  }
}

proof fn a_try_gets_nearer(
  was: Cluster,
  now: Cluster,
  before: Client,
  client: Client,
  hash: u64,
  reply: Reply,
  target: Place,
) {
  spec guess = before.map.guess(hash)
  spec was_open = was.node_set.spread(client.directory).is_past_arrival(guess)
  spec is_open = now.node_set.spread(client.directory).is_past_arrival(guess)

  require now.node_set.follows(was.node_set), now.gets_further(was, before, client, guess, reply)
  require could_await(was.node_set.spread(client.directory), hash, target)

  claim now.is_true_map(client) or not was.is_true_map(before), is_open or not was_open
  claim if reply is :frozen { client.map.guess(hash) == guess }
  claim if reply is :not_open and now.is_true_map(client) == was.is_true_map(before) {
    client.map.guess(hash) == guess and is_open and not was_open
  }

  claim if reply is :frozen
      and not now.is_paused
      and is_in_second_round(now.node_set.spread(client.directory), target) {
    ticks_left(now.node_set.spread(client.directory), now.in_flight, target)
      < ticks_left(was.node_set.spread(client.directory), was.in_flight, target)
  }
}

proof fn a_page_has_what_lookups_find(
  cluster: Cluster,
  directory: DirectoryId,
  cursor: u64,
  page: Page,
) {
  require is_true_page(cluster.node_set.spread(directory), cursor, page)

  spec layout = cluster.node_set.roster.layout
  claim every name: List<u8> {
    page.value_of(name)
      == if page.spans(cursor, layout.hash(directory, name)) {
        cluster.value_of(directory, name)
      } else {
        none
      }
  }
}
