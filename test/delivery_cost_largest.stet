// Times stepping through an addition under many small folders, oldest message first.
import splitdir { Cluster }
import ./support/checks { check }
import ./support/shots { fill_folder, key }
import ./support/small_folders { check_small_folder_loads, small_folder_count }
import ./support/timing { check_pace }

const move_count = 166_244
const delivery_count = 498_732
const round_size = move_count / 4

fn main() {
  var cluster = Cluster.new(key, nodes: 8)
  for folder in 0..small_folder_count { fill_folder(edit cluster, folder, 10) }
  cluster.pause_network()
  cluster.add_nodes(4)
  check(cluster.message_count() == move_count, "each move has a message")

  deliver_all(cluster, cluster)
  lose_all(cluster, cluster)
}

fn deliver_all(take newest_first: Cluster, take oldest_first: Cluster) {
  check_pace(
    "delivering oldest first, against newest first",
    factor: 3,
    rounds: delivery_count / round_size,
    plain: _ => {
      for _ in 0..round_size { newest_first.deliver(newest_first.message_count() - 1) }
    },
    hard: _ => {
      for _ in 0..round_size { oldest_first.deliver(0) }
    },
  )

  check(oldest_first.message_count() == 0, "each move takes three deliveries")
  check_small_folder_loads(oldest_first)
}

fn lose_all(take delivering: Cluster, take losing: Cluster) {
  check_pace(
    "losing oldest first, against delivering",
    factor: 1,
    rounds: move_count / round_size,
    plain: _ => {
      for _ in 0..round_size { delivering.deliver(0) }
    },
    hard: _ => {
      for _ in 0..round_size { losing.lose(0) }
    },
  )

  check(losing.message_count() == 0, "every message is lost")
  losing.settle()
  check_small_folder_loads(losing)
}
