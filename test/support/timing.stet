// What the scripts that test speed share. They only compare one job's time with another's, so they
// hold on any machine.
import splitdir { Cluster }
import unix

pub const key = "0123456789abcdef"

data Broken { rule: Text }

pub fn check(holds: Bool, rule: Str) {
  if not holds { fail Broken { rule } }
}

// Runs two jobs by turns, so that a busy machine slows both, and gives each the round's number. In
// all, `hard` may take at most `factor` times as long as `plain`.
pub fn check_pace<E>(
  rule: Str,
  factor: Int,
  rounds: Int,
  plain: fn(Int) fails E,
  hard: fn(Int) fails E,
) {
  var plain_time = 0, hard_time = 0
  for round in 0..rounds {
    plain_time += nanoseconds_for(() => plain(round))
    hard_time += nanoseconds_for(() => hard(round))
  }

  ratio = F64(hard_time) / F64(plain_time)
  report = "{rule}: {ratio.to_fixed(1)} times as long, where {factor} is allowed"
  Console.print(report)
  check(hard_time <= factor * plain_time, report)
}

// This is processor time, since scripts run side by side and often wait for a core.
fn nanoseconds_for<E>(run: fn() fails E) -> Int {
  start = unix.Process.read_clock(:thread)
  run()
  unix.Process.read_clock(:thread) - start
}

pub fn shot(n: Int) -> Text { "shot-{n}.png" }

// Creates shots in a folder, each with its number as its value.
pub fn create_shots(edit cluster: Cluster, folder: Int, count: Int) {
  var client = cluster.open(u64(folder))
  for n in 0..count { cluster.create(edit client, shot(n), u64(n)) }
}

// Checks where the names are, once 500,000 folders of ten have gone from 8 nodes to 12.
pub fn check_small_folders(cluster: Cluster) {
  names = cluster.node_loads().map(load => load.names)
  check(names.sum() == 5_000_000, "one node answers for each name")
  check(names[0] == 419_490 and names[1] == 413_550, "folders end up where they belong")
  check(names.all(count => names[1] <= count <= names[0]), "no node has more or fewer than those")
}
