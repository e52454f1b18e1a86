// Draws clusters with each kind of idle partition, and checks that those make it no dearer to
// recover from a lost message.
import random
import splitdir { Cluster }
import ./support/checks { check }
import ./support/shots { fill_folder, key, shot }
import ./support/timing { check_pace }

const idle_names = 100_000
const round_size = 2000

// The split whose messages are lost is in folder 1.
type Idle = small_folders | moved_folders | folders_that_lost_messages | large_folder | same_folder

fn main() {
  var rng = random.new(1)
  for idle in Idle.all {
    for _ in 0..3 {
      time_recovery(idle, nodes: 1 + rng.below(16), size_limit: 20 + rng.below(30))
    }
  }
}

fn time_recovery(idle: Idle, nodes: Int, size_limit: Int) {
  var crowded = Cluster.new(key, nodes, size_limit)
  add_idle(edit crowded, idle, nodes)
  var alone = Cluster.new(key, crowded.node_loads().size, size_limit)
  start_a_transfer(edit crowded)
  start_a_transfer(edit alone)
  check_pace(
    "a timeout beside {idle.name}, on {nodes} nodes at a limit of {size_limit}",
    factor: 3,
    rounds: 100,
    plain: _ => lose_and_recover(edit alone),
    hard: _ => lose_and_recover(edit crowded),
  )

  crowded.lose(0)
  crowded.settle()
  for partition in crowded.partitions(1) {
    is_done = partition.names <= size_limit and not (partition.is_splitting or partition.is_moving)
    check(is_done, "every split and move that's due finishes")
  }
}

fn add_idle(edit cluster: Cluster, idle: Idle, nodes: Int) {
  match idle {
    :small_folders | :moved_folders | :folders_that_lost_messages => {
      for folder in 2..2 + idle_names / 10 { fill_folder(edit cluster, folder, 10) }
      if idle != :small_folders { cluster.add_nodes(nodes) }
      while idle == :folders_that_lost_messages and cluster.message_count() > 0 { cluster.lose(0) }
    }
    :large_folder => fill_folder(edit cluster, 2, idle_names)
    :same_folder => fill_folder(edit cluster, 1, idle_names)
  }

  cluster.settle()
}

fn start_a_transfer(edit cluster: Cluster) {
  var client = cluster.open(1), n = idle_names
  while cluster.message_count() == 0 {
    cluster.create(edit client, shot(n), u64(n))
    n += 1
  }
}

fn lose_and_recover(edit cluster: Cluster) {
  for _ in 0..round_size {
    cluster.lose(0)
    cluster.time_out()
    check(cluster.message_count() == 1, "a timeout repeats the lost message")
  }
}
