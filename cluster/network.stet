// The simulated network between the nodes, and the calls that pause it, step through it and give it
// faults.
part of splitdir

// Holds the messages between nodes, so that splits and moves only advance by `deliver` or `settle`.
// Clients still reach the nodes.
pub fn Cluster.pause_network(edit self) { @is_paused = true }

pub fn Cluster.resume_network(edit self) {
  claim not @is_paused

  @is_paused = false
}

// Returns how many messages are in flight. The calls below pick one by its position, oldest first.
pub fn Cluster.message_count(self) -> Size { @in_flight.size }

pub fn Cluster.deliver(edit self, position: Size) {
  require position < @message_count()

  claim keeps_the_others(old @in_flight, position, @in_flight)

  message = @in_flight.remove(position)
  @node_set.receive(message, edit @in_flight)
  prove every directory: DirectoryId {
    every target: Place {
      is_driven(@node_set.spread(directory), @in_flight, target) or @is_timeout_due
    }
  } by {
    a_delivery_leaves_it_driven(
      (old @node_set).spread(directory),
      @node_set.spread(directory),
      old @in_flight,
      position,
      @in_flight,
      target,
    )
  }
}

// Puts a second copy of a message in flight.
pub fn Cluster.duplicate(edit self, position: Size) {
  require position < @message_count()

  claim identical(@in_flight.items(), old @in_flight.items() + [old @in_flight[position]])

  @in_flight.push_back(@in_flight[position])
}

// Drops a message. The nodes time out as soon as the network runs.
pub fn Cluster.lose(edit self, position: Size) {
  require position < @message_count()

  claim @in_flight.size == old @in_flight.size - 1,
    keeps_the_others(old @in_flight, position, @in_flight)

  @in_flight.remove(position)
  @is_timeout_due = true
}

// Has each node repeat whatever it's waiting to have confirmed.
pub fn Cluster.time_out(edit self) {
  @node_set.resend(edit @in_flight)
  @is_timeout_due = false
}

fn Cluster.is_quiet(self) -> Bool { @in_flight.is_empty() and not @is_timeout_due }

// Delivers the messages that are in flight. Any that they lead to wait for the next tick.
fn Cluster.tick(edit self) {
  claim @node_set.follows(old @node_set), @has_names_of(old self)
  claim @node_set.shortens_every_wait(old @node_set, old @in_flight, @in_flight)

  if @is_timeout_due { @time_out() }
  @in_flight = @node_set.receive_all(replace(edit @in_flight, Messages()))
}
