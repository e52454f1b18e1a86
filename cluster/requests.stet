// How a client gets a request answered, through any redirects and waits.
part of splitdir

fn Cluster.try_create(
  edit self,
  edit client: Client,
  hash: u64,
  name: [u8],
  value: u64,
) -> Refusal? {
  spec previous = (old self).value_of(old client.directory, name)
  proved require hash == client.hash(name)
  claim @has_set(
    old self,
    client.directory,
    name,
    if result is none { some(value) } else { previous },
  )
  claim if result is some(refusal) {
    @can_refuse(client.directory, name, refusal)
  } else {
    previous is none
  }

  claim if name.size > 4078 { result is some(:name_too_long) }
  claim if result is some(:busy) { @is_held_up(client.directory, hash) }
  claim @keeps_waits(old self, client.directory)
  claim @keeps_client(old self, old client, client)

  if name.size > max_name_size { return :name_too_long }
  reply = @ask(edit client, hash, name, :create(value))
  if reply is :frozen { return :busy }
  value_in(reply).map(existing => Refusal.exists(existing))
}

// Asks whether a change to this name would be refused as busy. It changes no name.
fn Cluster.is_busy(edit self, edit client: Client, name: [u8]) -> Bool {
  spec previous = (old self).value_of(old client.directory, name)
  claim result == (@is_paused and @is_held_up(client.directory, client.hash(name)))
  claim @has_set(old self, client.directory, name, previous)
  claim @keeps_waits(old self, client.directory)
  claim @keeps_client(old self, old client, client)

  reply = @ask(edit client, client.hash(name), name, :probe)

  // Without this step, the proof is slow.
  proof only_that_name_changed(old self, self, client.directory, name, :probe, reply)
  reply is :frozen
}

// Has the nodes that the client is about to ask start loading what they'll need. It changes
// nothing.
fn Cluster.prefetch(self, client: Client, hashes: [u64]) {
  require client.layout == @node_set.roster.layout

  var wanted = List<(read Table, u64)>()
  wanted.reserve(hashes.size)
  for hash in hashes {
    guess = client.map.route(hash)
    member = @node_set.members.get(guess.node) else continue
    share = member.shares.get(client.directory) else continue
    found = share.find_table(guess.id, hash) else continue
    found.prefetch_slot(hash)
    wanted.push((found, hash))
  }

  for (found, hash) in wanted { found.prefetch_record(hash) }
}

fn value_in(reply: Reply) -> u64? {
  :previous(value) = reply else panic("a request about a name is answered with its value")
  value
}

// Follows redirects until a node answers. It waits out a transfer's second round if the network
// runs.
fn Cluster.ask(edit self, edit client: Client, hash: u64, name: [u8], action: Action) -> Reply {
  proved require action == :list or hash == client.hash(name)
  claim @has_answered(old self, client.directory, Name { hash, bytes: name }, action, result)
  claim @has_listed(client.directory, hash, result)
  claim result is :previous(_) | :page(_) or (result is :frozen and @is_paused)
  claim if result is :frozen { @is_held_up(client.directory, hash) }
  claim @has_respected_waits(old self, client.directory, hash, action, result)
  claim client.layout == @node_set.roster.layout
  claim @keeps_client(old self, old client, client)
  claim terminates

  spec var waiting_for: Place? = none
  loop {
    invariant @node_set.follows(old @node_set), @has_names_of(old self)

    // The client only learns, and what it last waited for is over or is still in its second round.
    invariant @keeps_client(old self, old client, client)
    invariant if waiting_for is some(target) {
      could_await(@node_set.spread(client.directory), hash, target)
    }

    // Each try drops a false map, moves the guess on, opens it, or gets further through a wait.
    decreases (
      Int(not @is_true_map(client)),
      (1 << 32) - client.map.guess(hash).id,
      Size.largest() - client.map.guess(hash).node,
      Int(not @node_set.spread(client.directory).is_past_arrival(client.map.guess(hash))),
      Int(waiting_for is none),
      (1 << 32) - (waiting_for?.id else 0),
      Size.largest() - (waiting_for?.node else 0),
      if waiting_for is some(target) {
        ticks_left(@node_set.spread(client.directory), @in_flight, target)
      } else {
        0
      },
    )

    spec before = self
    spec asker = client
    reply = @try_once(edit client, hash, name, action)

    // Without this step, the proof that the loop ends is too long for a search.
    proof a_try_gets_nearer(before, self, asker, client, hash, reply, waiting_for)
    match reply {
      :previous(_) | :page(_) => return reply
      :redirect(_) | :not_open => {
        spec waiting_for = none
      }
      :frozen => {
        if @is_paused { return reply }
        spec spread = @node_set.spread(client.directory)
        proof a_frozen_hash_awaits_a_transfer(spread, hash)
        proof if waiting_for is some(earlier) {
          a_wait_is_for_the_latest_transfer(spread, hash, earlier)
        }

        spec waiting_for = awaited(spread, hash)
      }
    }
  }
}

// Sends a request to the partition that the client guesses, and has it act on what it's told.
fn Cluster.try_once(
  edit self,
  edit client: Client,
  hash: u64,
  name: [u8],
  action: Action,
) -> Reply {
  spec guess = (old client.map).guess(hash)
  proved require action == :list or hash == client.hash(name)

  // Only a wrong guess is redirected. The client then knows of a place that it didn't, which takes
  // its guess nearer to the owner.
  claim client.redirects == old client.redirects + Int(result is :redirect(_))
  claim if result is :redirect(_) {
    spread = @node_set.spread(client.directory)
    next_guess = client.map.guess(hash)
    not (old client.map).has_heard_of(next_guess)
      and guess.is_before(next_guess)
      and not spread.place_of(spread.owner(hash)).is_before(next_guess)
  }

  claim @keeps_client(old self, old client, client)
  claim @has_answered(old self, client.directory, Name { hash, bytes: name }, action, result)
  claim @has_listed(client.directory, hash, result)
  claim if result is :frozen { @is_held_up(client.directory, hash) }
  claim @has_respected_waits(old self, client.directory, hash, action, result)
  claim @gets_further(old self, old client, client, guess, result),
    client.layout == @node_set.roster.layout

  request = client.request(hash, name, action)
  reply = @send(client, request)
  match reply {
    :redirect(map) => client.learn(map)
    :not_open => @fetch_handover(edit client, request.guess)
    :frozen => {
      proof a_frozen_hash_awaits_a_transfer(@node_set.spread(client.directory), hash)
    }
    :previous(_) | :page(_) => {}
  }

  reply
}

// Has the client carry a late handover from the node that sent a partition to the one that has it.
// If there's none, the client heard of that place in another cluster, so it starts again with no
// map.
fn Cluster.fetch_handover(edit self, edit client: Client, guess: Place) {
  proved require client.layout == @node_set.roster.layout
  proved require not @node_set.spread(client.directory).is_past_arrival(guess)
  claim @node_set.follows(old @node_set),
    @has_names_of(old self),
    @keeps_waits(old self, client.directory)
  claim if (old @node_set).spread(client.directory).leads_on(guess) {
    @node_set.spread(client.directory).is_past_arrival(guess) and identical(client, old client)
  } else {
    @is_true_map(client)
  }

  if @node_set.handover(client.directory, guess) is some(message) {
    @node_set.receive(message, edit @in_flight)
  } else {
    client.map = PlaceMap.new(client.layout, client.directory)
  }
}

// A request takes one tick, so transfers go on between calls, and between the tries of one call.
fn Cluster.send(edit self, client: Client, request: Request) -> Reply {
  require client.layout == @node_set.roster.layout
  proved require request.directory == client.directory
  proved require request.action == :list or request.hash == client.hash(request.name)
  claim @has_answered(old self, request.directory, request.full_name(), request.action, result)
  claim @has_listed(request.directory, request.hash, result)
  claim @has_respected_waits(old self, request.directory, request.hash, request.action, result)
  claim result is :previous(_) | :page(_)
    or is_true_reply(@node_set.spread(request.directory), request, result)
  claim if result is :frozen and not @is_paused {
    @node_set.shortens_every_wait(old @node_set, old @in_flight, @in_flight)
  }

  if not @is_quiet() and not @is_paused { @tick() }
  @node_set.answer(request, edit @in_flight)
}

fn Client.hash(self, name: [u8]) -> u64 { @layout.hash(@directory, name) }

fn Client.request(self, hash: u64, name: [u8], action: Action) -> Request {
  from name

  Request { directory: @directory, hash, name, action, guess: @map.route(hash) }
}

fn Client.learn(edit self, map: PlaceMap) {
  @map.add_all(map)
  @redirects += 1
}
