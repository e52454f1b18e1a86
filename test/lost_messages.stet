// Times uploads while messages are lost, beside folders that have nothing under way.
import splitdir { Cluster }
import ./support/timing { check, check_pace, check_small_folders, create_shots, key, shot }

const folder_count = 500_000
const rounds = 20

// Counts the creations after which a message is in flight, and loses the oldest at every `period`.
type Lossy { cluster: Cluster, period: Int, seen: Int = 0 }

fn Lossy.create_shots(edit self, folder: Int, start: Int, count: Int) {
  var client = @cluster.open(u64(folder))
  for n in start..start + count {
    @cluster.create(edit client, shot(n), u64(n))
    if @cluster.message_count() == 0 { continue }
    @seen += 1
    if @seen % @period == 0 { @cluster.lose(0) }
  }
}

fn main() {
  fill_small_folders()
  fill_a_large_folder()
}

fn fill_small_folders() {
  var reliable = Cluster.new(key, nodes: 8)
  reliable.add_nodes(4)
  var lossy = Lossy { cluster: reliable, period: 20 }
  count = folder_count / rounds
  check_pace(
    "filling small folders while messages are lost",
    factor: 3,
    rounds: rounds,
    plain: round => {
      for n in 0..count { create_shots(edit reliable, round * count + n, 10) }
    },
    hard: round => {
      for n in 0..count { lossy.create_shots(round * count + n, 0, 10) }
    },
  )

  reliable.settle()
  lossy.cluster.settle()
  check_small_folders(reliable)
  check_small_folders(lossy.cluster)
}

fn fill_a_large_folder() {
  var alone = Lossy { cluster: Cluster.new(key, nodes: 8), period: 5 }
  var crowded = copy alone
  for folder in 2..2 + folder_count { create_shots(edit crowded.cluster, folder, 10) }
  count = 2_000_000 / rounds
  check_pace(
    "filling a large folder beside idle ones",
    factor: 2,
    rounds: rounds,
    plain: round => alone.create_shots(1, round * count, count),
    hard: round => crowded.create_shots(1, round * count, count),
  )

  crowded.cluster.settle()
  sizes = crowded.cluster.partitions(1).map(partition => partition.names)
  check(sizes.size == 261 and sizes.max() == 7992, "every split that's due finishes")
}
