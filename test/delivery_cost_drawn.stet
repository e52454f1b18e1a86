// Draws patterns of delivering and losing the oldest and the newest message, and checks that each
// costs about the same however many are in flight.
import random
import splitdir { Cluster }
import ./support/shots { fill_folder, key }
import ./support/timing { check_pace }

const round_size = 10_000

type Step = deliver_oldest | deliver_newest | lose_oldest | lose_newest

fn main() {
  var rng = random.new(1)
  for step in Step.all { time_steps([step], 50_000) }
  for _ in 0..12 {
    steps = List.filled_by(2 + rng.below(4), _ => Step.all[rng.below(Step.all.size)])

    // A queue is likeliest to change its shape near a power of two.
    time_steps(steps, (1 << (14 + rng.below(4))) - 2 + rng.below(4))
  }
}

fn time_steps(steps: [Step], count: Int) {
  var few = cluster_with_messages(100), many = cluster_with_messages(count)
  check_pace(
    "{steps} among {count} messages",
    factor: 4,
    rounds: 100,
    plain: _ => take_steps(edit few, steps),
    hard: _ => take_steps(edit many, steps),
  )
}

// The messages are copies of a split's last, so delivering one leads to no other.
fn cluster_with_messages(count: Int) -> Cluster {
  var cluster = Cluster.new(key, nodes: 2, size_limit: 100)
  fill_folder(edit cluster, 1, 101)
  for _ in 0..2 { cluster.deliver(0) }
  while cluster.message_count() < count { cluster.duplicate(0) }
  cluster
}

fn take_steps(edit cluster: Cluster, steps: [Step]) {
  for n in 0..round_size {
    cluster.duplicate(0)
    newest = cluster.message_count() - 1
    match steps[n % steps.size] {
      :deliver_oldest => cluster.deliver(0)
      :deliver_newest => cluster.deliver(newest)
      :lose_oldest => cluster.lose(0)
      :lose_newest => cluster.lose(newest)
    }
  }
}
