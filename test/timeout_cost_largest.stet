// Times uploads while messages are lost, beside folders that have nothing under way.
import splitdir { Cluster }
import ./support/checks { check }
import ./support/shots { fill_folder, key, shot }
import ./support/small_folders { check_small_folder_loads, small_folder_count }
import ./support/timing { check_pace }

const rounds = 20

// Counts the creations after which a message is in flight, and loses the oldest at every `period`.
type Lossy { cluster: Cluster, period: Int, seen: Int = 0 }

fn Lossy.upload(edit self, folder: Int, start: Int, end: Int) {
  var client = @cluster.open(u64(folder))
  for n in start..end {
    @cluster.create(edit client, shot(n), u64(n))
    if @cluster.message_count() == 0 { continue }
    @seen += 1
    if @seen % @period == 0 { @cluster.lose(0) }
  }
}

fn main() {
  fill_small_folders()
  fill_a_large_folder()
}

fn fill_small_folders() {
  var reliable = Cluster.new(key, nodes: 8)
  reliable.add_nodes(4)
  var lossy = Lossy { cluster: reliable, period: 20 }
  count = small_folder_count / rounds
  check_pace(
    "filling small folders while messages are lost",
    factor: 3,
    rounds: rounds,
    plain: round => {
      for n in 0..count { fill_folder(edit reliable, round * count + n, 10) }
    },
    hard: round => {
      for n in 0..count { lossy.upload(round * count + n, 0, 10) }
    },
  )

  reliable.settle()
  lossy.cluster.settle()
  check_small_folder_loads(reliable)
  check_small_folder_loads(lossy.cluster)
}

fn fill_a_large_folder() {
  var alone = Lossy { cluster: Cluster.new(key, nodes: 8), period: 5 }
  var crowded = copy alone
  for folder in 2..2 + small_folder_count { fill_folder(edit crowded.cluster, folder, 10) }
  count = 2_000_000 / rounds
  check_pace(
    "filling a large folder beside idle ones",
    factor: 2,
    rounds: rounds,
    plain: round => alone.upload(1, round * count, (round + 1) * count),
    hard: round => crowded.upload(1, round * count, (round + 1) * count),
  )

  crowded.cluster.settle()
  sizes = crowded.cluster.partitions(1).map(partition => partition.names)
  check(sizes.size == 261 and sizes.max() == 7992, "every split that's due finishes")
}
