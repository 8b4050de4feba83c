// Measures time and memory, for the benchmarks and for test/budgets.sh.
import unix

// Returns each job's best time. They take turns, so that other work on the machine slows them
// alike.
pub fn best_times<E>(rounds: Int, first: fn() fails E, second: fn() fails E) -> (Duration, Duration)
    fails E {
  var best = (24h, 24h)
  for _ in 0..rounds {
    best.0 = min(best.0, time_of(first))
    best.1 = min(best.1, time_of(second))
  }

  best
}

fn time_of<E>(job: fn() fails E) -> Duration fails E {
  start = Clock.monotonic()
  job()
  Clock.monotonic() - start
}

// Returns the most memory that the program has used so far.
pub fn peak_kilobytes() -> Int {
  :ok(_, _, bytes) = Process.resource_usage() else panic("the system reports a program's memory")
  bytes / 1024
}
