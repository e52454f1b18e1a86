// The words that a cluster's claims use, and their lemmas. Those of the public calls come first.
part of splitdir

// A name's value, going by the records in the blocks of the one partition that has it.
pub spec fn Cluster.value_of(self, directory: DirectoryId, name: [u8]) -> u64? {
  @node_set.spread(directory)
    .value_of(Name { hash: @node_set.roster.layout.hash(directory, name), bytes: name })
}

// No name in any directory has been added, lost or given another value.
pub spec fn Cluster.has_names_of(self, was: Cluster) -> Bool {
  @node_set.roster.layout == was.node_set.roster.layout and @node_set.has_names_of(was.node_set)
}

// The client is for the same directory, and has forgotten nothing, unless its map was false.
spec fn Cluster.keeps_client(self, was: Cluster, before: Client, client: Client) -> Bool {
  opaque

  client.directory == before.directory
    and (not was.is_true_map(before)
      or (@is_true_map(client)
        and every id: PartitionId { before.map.last_node(id) <= client.map.last_node(id) }))
}

// Whether this hash is in the range that some transfer is sending, in its second round.
spec fn Cluster.is_held_up(self, directory: DirectoryId, hash: u64) -> Bool {
  is_held_up(@node_set.spread(directory), hash)
}

// If the network is paused, the same names are held up as before.
spec fn Cluster.keeps_waits(self, was: Cluster, directory: DirectoryId) -> Bool {
  not was.is_paused or has_same_waits(was.node_set.spread(directory), @node_set.spread(directory))
}

spec fn Cluster.can_refuse(self, directory: DirectoryId, name: [u8], refusal: Refusal) -> Bool {
  match refusal {
    :exists(value) => @value_of(directory, name) == value
    :name_too_long => name.size > 4078
    :busy => @is_paused
  }
}

// Each of the first entries was created or rightly refused, and nothing else has changed.
spec fn Cluster.has_created(
  self,
  was: Cluster,
  directory: DirectoryId,
  entries: [([u8], u64)],
  refusals: [Refusal?],
) -> Bool {
  refusals.size <= entries.size
    and (every i, refusal in refusals {
      (name, value) = entries[i]
      if refusal is some(reason) {
        @can_refuse(directory, name, reason)
      } else {
        was.value_of(directory, name) is none and @value_of(directory, name) == value
      }
    })
    and every folder: DirectoryId {
      every name: List<u8> {
        @value_of(folder, name) == was.value_of(folder, name)
          or (folder == directory
            and any i in 0..refusals.size { refusals[i] is none and entries[i].0 == name })
      }
    }
}

// A batch creates no name twice, and only calls one taken if it was there before that entry.
spec fn Cluster.lets_the_first_win(
  self,
  directory: DirectoryId,
  entries: [([u8], u64)],
  refusals: [Refusal?],
) -> Bool {
  refusals.size <= entries.size and every i, refusal in refusals {
    name = entries[i].0
    is_repeat = any earlier in 0..i { refusals[earlier] is none and entries[earlier].0 == name }
    match refusal {
      none => not is_repeat
      some(:exists(_)) => is_repeat or @value_of(directory, name) is not none
      some(:name_too_long | :busy) => true
    }
  }
}

spec fn Cluster.is_settled(self, directory: DirectoryId, id: PartitionId) -> Bool {
  partition = @node_set.spread(directory).partition(id) else return true
  not partition.is_sending()
    and (partition.name_count() == 0
      or @node_set.spread(directory).holder(id) == @node_set.roster.target(directory, id))
    and (partition.name_count() <= @node_set.roster.layout.size_limit
      or partition.range.depth >= @node_set.roster.layout.max_depth)
}

// This name now has this value, and every other is as it was.
pub spec fn Cluster.has_set(
  self,
  was: Cluster,
  directory: DirectoryId,
  name: [u8],
  value: u64?,
) -> Bool {
  opaque

  every folder: DirectoryId {
    every other: List<u8> {
      @value_of(folder, other)
        == if folder == directory and other == name { value } else { was.value_of(folder, other) }
    }
  }
}

// The new name now has the old name's value, the old name is gone, and every other is as it was.
pub spec fn Cluster.has_renamed(
  self,
  was: Cluster,
  directory: DirectoryId,
  old_name: [u8],
  new_name: [u8],
) -> Bool {
  opaque

  every folder: DirectoryId {
    every name: List<u8> {
      @value_of(folder, name)
        == if folder == directory and name == new_name {
          was.value_of(directory, old_name)
        } else if folder == directory and name == old_name {
          none
        } else {
          was.value_of(folder, name)
        }
    }
  }
}

proof fn only_that_name_changed(
  was: Cluster,
  now: Cluster,
  directory: DirectoryId,
  name: [u8],
  action: Action,
  reply: Reply,
) {
  spec previous = was.value_of(directory, name)

  require name.size <= Size.max_items()
  require now.has_answered(
    was,
    directory,
    Name { hash: was.node_set.roster.layout.hash(directory, name), bytes: name },
    action,
    reply,
  )

  claim now.has_set(
    was,
    directory,
    name,
    if reply is :previous(_) { action.applied_to(previous) } else { previous },
  )
}

proof fn a_page_has_what_lookups_find(
  cluster: Cluster,
  directory: DirectoryId,
  cursor: u64,
  page: Page,
) {
  require is_true_page(cluster.node_set.spread(directory), cursor, page)

  spec layout = cluster.node_set.roster.layout
  claim every name: List<u8> {
    page.value_of(name)
      == if page.spans(cursor, layout.hash(directory, name)) {
        cluster.value_of(directory, name)
      } else {
        none
      }
  }
}

// The rest of this file is for the private functions in ../cluster/requests.stet.

spec fn Cluster.has_answered(
  self,
  was: Cluster,
  directory: DirectoryId,
  name: Name,
  action: Action,
  reply: Reply,
) -> Bool {
  @node_set.follows(was.node_set)
    and @is_paused == was.is_paused
    and has_applied(
      was.node_set.spread(directory),
      @node_set.spread(directory),
      name,
      action,
      reply,
    )
    and (if reply is :previous(value) {
      value == was.node_set.spread(directory).value_of(name)
    } else {
      true
    })
    and (reply is not :frozen or action.can_be_held_up())
    and every other: DirectoryId {
      other == directory or has_same_names(was.node_set.spread(other), @node_set.spread(other))
    }
}

// A request begins and ends no wait by itself, and changes no name that's held up.
spec fn Cluster.has_respected_waits(
  self,
  was: Cluster,
  directory: DirectoryId,
  hash: u64,
  action: Action,
  reply: Reply,
) -> Bool {
  @keeps_waits(was, directory)
    and (reply is not :previous(_)
      or not action.can_be_held_up()
      or not @is_held_up(directory, hash))
}

spec fn Cluster.has_listed(self, directory: DirectoryId, hash: u64, reply: Reply) -> Bool {
  :page(page) = reply else return true
  is_true_page(@node_set.spread(directory), hash.reverse_bits(), page)
}

// Every place that the client knows of leads to its partition in this cluster.
spec fn Cluster.is_true_map(self, client: Client) -> Bool {
  @node_set.spread(client.directory).is_true_map(client.map)
}

spec fn Cluster.gets_further(
  self,
  was: Cluster,
  before: Client,
  client: Client,
  guess: Place,
  reply: Reply,
) -> Bool {
  if was.is_true_map(before) and not @is_true_map(client) { return false }
  match reply {
    :not_open => not was.node_set.spread(client.directory).is_past_arrival(guess)
      and ((identical(client, before) and @node_set.spread(client.directory).is_past_arrival(guess))
        or (@is_true_map(client) and not was.is_true_map(before)))
    :frozen => identical(client, before)
      and (@is_paused or @node_set.shortens_every_wait(was.node_set, was.in_flight, @in_flight))
    :previous(_) | :page(_) | :redirect(_) => true
  }
}

proof fn a_try_gets_nearer(
  was: Cluster,
  now: Cluster,
  before: Client,
  client: Client,
  hash: u64,
  reply: Reply,
  waiting_for: Place?,
) {
  spec guess = before.map.guess(hash)
  spec was_open = was.node_set.spread(client.directory).is_past_arrival(guess)
  spec is_open = now.node_set.spread(client.directory).is_past_arrival(guess)

  require now.node_set.follows(was.node_set), now.gets_further(was, before, client, guess, reply)
  require if waiting_for is some(target) {
    could_await(was.node_set.spread(client.directory), hash, target)
  }

  claim now.is_true_map(client) or not was.is_true_map(before), is_open or not was_open
  claim if reply is :frozen { client.map.guess(hash) == guess }
  claim if reply is :not_open and now.is_true_map(client) == was.is_true_map(before) {
    client.map.guess(hash) == guess and is_open and not was_open
  }

  claim if reply is :frozen
      and not now.is_paused
      and waiting_for is some(target)
      and is_in_second_round(now.node_set.spread(client.directory), target) {
    ticks_left(now.node_set.spread(client.directory), now.in_flight, target)
      < ticks_left(was.node_set.spread(client.directory), was.in_flight, target)
  }
}
