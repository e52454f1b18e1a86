// Draws clusters and additions, and checks for each call of a new client that adding nodes makes a
// redirect dearer only about as much as it makes a map larger.
import random
import splitdir { Cluster }
import ./support/checks { check }
import ./support/shots { fill_folder, key, shot }
import ./support/timing { check_pace }

const shot_count = 200_000
const rounds = 100
const round_size = 200

// In this order, each call finds the names that it needs.
type Call = lookup | lookup_all | list | rename | remove | create | create_all

fn main() {
  var rng = random.new(1)
  for most_added in [1, 4, 16, 64, 256, 1024] {
    nodes = 2 + rng.below(15)
    size_limit = 20 + rng.below(100)
    additions = List.filled_by(1 + rng.below(3), _ => 1 + rng.below(most_added))
    time_calls(nodes, size_limit, additions)
  }
}

fn time_calls(nodes: Int, size_limit: Int, additions: [Int]) {
  var plain = Cluster.new(key, nodes, size_limit)
  fill_folder(edit plain, 1, shot_count)
  plain.settle()
  var grown = copy plain
  for added in additions {
    grown.add_nodes(added)
    grown.settle()
  }

  // "About as much" allows half as much again.
  factor = (3 * redirect_bytes(edit grown)).ceil_div(2 * redirect_bytes(edit plain))
  for call in Call.all {
    check_pace(
      "{call.name} on {nodes} nodes and {additions} more, at a limit of {size_limit}",
      factor: factor,
      rounds: rounds,
      plain: round => make_calls(edit plain, call, round),
      hard: round => make_calls(edit grown, call, round),
    )
  }
}

// Returns about how many bytes of maps a round's new clients are sent.
fn redirect_bytes(edit cluster: Cluster) -> Int {
  var total = 0
  for n in 0..round_size {
    var client = cluster.open(1)
    _ = cluster.lookup(edit client, shot(n))
    total += client.redirects * client.map_size()
  }

  total
}

fn make_calls(edit cluster: Cluster, call: Call, round: Int) {
  for n in round * round_size..(round + 1) * round_size {
    check(is_answered(edit cluster, call, n), "a new client's {call.name} gets the right answer")
  }
}

fn is_answered(edit cluster: Cluster, call: Call, n: Int) -> Bool {
  var client = cluster.open(1)
  name = shot(n)
  match call {
    :lookup => cluster.lookup(edit client, name) == u64(n)
    :lookup_all => cluster.lookup_all(edit client, [name.bytes]) == [some(u64(n))]
    :list => {
      page = cluster.list(edit client, u64(n).reverse_bits())
      page.entries.all(entry => entry.value < shot_count)
    }
    :rename => cluster.rename(edit client, name, "old-{name}") == u64(n)
    :remove => cluster.remove(edit client, "old-{name}") == u64(n)
    :create => {
      cluster.create(edit client, "new-{name}", u64(n))
      true
    }
    :create_all => cluster.create_all(edit client, [(name.bytes, u64(n))]) is [none]
  }
}
