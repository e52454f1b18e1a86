// Times one job against another. A script that does only that holds on any machine.
import unix
import ./checks { check }

// Runs two jobs by turns, so that a busy machine slows both, and gives each the round's number. In
// all, `hard` may take at most `factor` times as long as `plain`.
pub fn check_pace<E>(
  rule: Str,
  factor: Int,
  rounds: Int,
  plain: fn(Int) fails E,
  hard: fn(Int) fails E,
) {
  var plain_time = 0, hard_time = 0
  for round in 0..rounds {
    plain_time += nanoseconds_for(() => plain(round))
    hard_time += nanoseconds_for(() => hard(round))
  }

  ratio = F64(hard_time) / F64(plain_time)
  report = "{rule}: {ratio.to_fixed(1)} times as long, where {factor} is allowed"
  Console.print(report)
  check(hard_time <= factor * plain_time, report)
}

// This is processor time, since scripts run side by side and often wait for a core.
fn nanoseconds_for<E>(run: fn() fails E) -> Int {
  start = unix.Process.read_clock(:thread)
  run()
  unix.Process.read_clock(:thread) - start
}
