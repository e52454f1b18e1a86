// Times a service that opens a client for each request, with and without added nodes.
import splitdir { Cluster }
import ./support/checks { check }
import ./support/shots { fill_folder, key, shot }
import ./support/timing { check_pace }

const shot_count = 5_000_000
const round_size = 20_000

fn main() {
  check(time_lookups(8000, shot_count) == (14_893_133, 17_046_659), "redirects at the usual limit")
  check(time_lookups(1000, 500_000) == (1_641_167, 1_850_522), "redirects at a limit of 1,000")
}

// Returns how many redirects there were without the addition, and with it.
fn time_lookups(size_limit: Int, count: Int) -> (Int, Int) {
  var plain = Cluster.new(key, nodes: 8, size_limit: size_limit)
  fill_folder(edit plain, 1, shot_count)
  var grown = copy plain
  grown.add_nodes(4)
  plain.settle()
  grown.settle()

  var plain_redirects = 0, grown_redirects = 0
  check_pace(
    "lookups after an addition, at a limit of {size_limit}",
    factor: 5,
    rounds: count / round_size,
    plain: round => { plain_redirects += look_up(edit plain, round) },
    hard: round => { grown_redirects += look_up(edit grown, round) },
  )
  (plain_redirects, grown_redirects)
}

// Looks up a round's shots, each through a new client, and returns how many redirects that took.
fn look_up(edit cluster: Cluster, round: Int) -> Int {
  var redirects = 0
  for n in round * round_size..(round + 1) * round_size {
    var reader = cluster.open(1)
    check(cluster.lookup(edit reader, shot(n)) == u64(n), "a new client finds each name")
    redirects += reader.redirects
  }

  redirects
}
