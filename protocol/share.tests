// Two nodes' shares of one directory, and the messages between them. A number stands for a name,
// its hash and its value.
type Pair {
  roster: Roster,
  shares: List<Share>,
  in_transfer: List<InTransfer>,
  home: Size,
  in_flight: Messages = Messages(),
}

// The directory is one name over its limit, so its odd names are on their way to partition 1.
fn splitting_pair() -> Pair {
  small = Layout { key: [0; 16], node_count: 2, size_limit: 4, max_depth: 8 }
  var pair = Pair {
    roster: Roster.new(small),
    shares: List.filled_by(2, node => Share.new(small, 7, node)),
    in_transfer: List.filled(2, InTransfer()),
    home: small.home_of(7),
  }

  for n in 1..=5 {
    expect pair.in_flight.is_empty()
    expect pair.ask(0, :create(u64(n)), u64(n)) is :previous(none)
  }

  pair
}

fn Pair.place_of(self, id: PartitionId) -> Place { Place { id, node: @roster.node_for(7, id) } }

fn Pair.ask(edit self, id: PartitionId, action: Action, n: u64) -> Reply {
  @ask_at(@place_of(id), action, n)
}

fn Pair.ask_at(edit self, guess: Place, action: Action, n: u64) -> Reply {
  request = Request { directory: 7, hash: n, name: "{n}", action, guess }
  @shares[guess.node].answer(request, @roster, edit @in_flight, edit @in_transfer[guess.node])
}

fn Pair.handover(self) -> Message? { @shares[@home].handover(@place_of(0), @place_of(1)) }

fn Pair.deliver(edit self, count: Int) {
  for _ in 0..count {
    message = @in_flight.remove(0)
    node = message.node()
    @shares[node].receive(message, @roster, edit @in_flight, edit @in_transfer[node])
  }
}

fn Pair.time_out(edit self) {
  for share in @shares {
    for id, _ in share.partitions { share.resend(id, edit @in_flight) }
  }
}

test "the parent answers until the receipt arrives, and then redirects" {
  var pair = splitting_pair()
  pair.deliver(1)
  expect pair.ask(0, :lookup, 3) is :previous(some(3))
  pair.deliver(1)
  expect pair.ask(0, :lookup, 3) is :redirect(map) and map.route(3).id == 1
  expect pair.ask(0, :lookup, 2) is :previous(some(2))
}

test "a partition is opened by its parent's handover, and not by a request" {
  var pair = splitting_pair()
  for _ in 0..2 {
    expect pair.ask(1, :lookup, 3) is :not_open and pair.handover() is none
    pair.deliver(1)
  }

  expect pair.ask(1, :lookup, 3) is :not_open
  pair.in_flight = Deque.of([Box.of(try pair.handover())])
  pair.deliver(1)
  expect pair.ask(1, :lookup, 3) is :previous(some(3))
}

test "a lost handover is asked for again, until it arrives" {
  var pair = splitting_pair()
  pair.deliver(2)
  for _ in 0..2 {
    pair.in_flight.clear()
    pair.time_out()
    pair.deliver(1)
    expect pair.in_flight.into_list() is [message]
      and message.body is :handed_over
      and message.target.id == 1
  }

  pair.deliver(1)
  pair.time_out()
  expect pair.in_flight.is_empty()
}

test "in the second round, changes to the moving half wait and lookups don't" {
  var pair = splitting_pair()
  expect pair.ask(0, :create(7), 7) is :previous(none)
  pair.deliver(2)
  expect pair.ask(0, :create(9), 9) is :frozen and pair.ask(0, :remove, 7) is :frozen
  expect pair.ask(0, :lookup, 7) is :previous(some(7))
  expect pair.ask(0, :probe, 9) is :frozen and pair.ask(0, :probe, 2) is :previous(some(2))
  expect pair.ask(0, :remove, 2) is :previous(some(2))
  pair.deliver(3)
  expect pair.in_flight.is_empty() and pair.ask(1, :lookup, 7) is :previous(some(7))
}

test "a late copy of a shipment doesn't bring back names that were removed since" {
  var pair = splitting_pair()
  late = pair.in_flight[0]
  pair.deliver(3)
  for n in [u64(1), 3, 5] { expect pair.ask(1, :remove, n) is :previous(some(_)) }

  // This empties the partition's table, so that the shipment would seem to be its first.
  for _ in 0..60 {
    _ = pair.ask(1, :create(9), 9)
    _ = pair.ask(1, :remove, 9)
    if pair.shares[1 - pair.home].partition(1).block_count() == 0 { break }
  }

  expect pair.shares[1 - pair.home].partition(1).block_count() == 0
  pair.in_flight.push_back(late)
  pair.deliver(1)
  expect pair.ask(1, :lookup, 3) is :previous(none)
}

test "a half that arrives over the limit splits again" {
  var pair = splitting_pair()
  for n in [u64(7), 9] { _ = pair.ask(0, :create(n), n) }
  pair.deliver(5)
  expect pair.in_flight.into_list() is [message]
    and message.body is :shipment(_, _)
    and message.target.id == 3
}

// The split is over, and enough nodes have been added that partition 0 is on its way to one.
fn moving_pair() -> Pair {
  var pair = splitting_pair()
  pair.deliver(3)
  while pair.place_of(0).node == pair.home {
    pair.roster.add_nodes(1)
    pair.shares.push(Share.new(pair.roster.layout, 7, pair.shares.size))
    pair.in_transfer.push(InTransfer())
  }

  pair.shares[pair.home].start_moves(
    pair.roster,
    edit pair.in_flight,
    edit pair.in_transfer[pair.home],
  )
  pair
}

test "a moving partition answers on its old node, and opens on its new one by the handover" {
  var pair = moving_pair()
  before = Place { id: 0, node: pair.home }
  for _ in 0..2 {
    expect pair.ask_at(before, :lookup, 2) is :previous(some(2))
    expect pair.ask(0, :lookup, 2) is :not_open
    pair.deliver(1)
  }

  expect pair.ask_at(before, :lookup, 2) is :redirect(map) and map.route(2) == pair.place_of(0)
  expect pair.ask(0, :lookup, 2) is :not_open and pair.shares[pair.home].partitions.is_empty()
  pair.deliver(1)
  expect pair.ask(0, :lookup, 2) is :previous(some(2))
}

test "a partition's new node redirects to the children that it made before it moved" {
  var pair = moving_pair()
  pair.deliver(3)
  expect pair.ask(0, :lookup, 3) is :redirect(map)
    and map.route(3) == Place { id: 1, node: 1 - pair.home }
}
