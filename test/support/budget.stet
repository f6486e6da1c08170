// Times work, and holds it to limits on CPU time and memory.

import tasks

pub data Budget { cpu: Duration, megabytes: Size }

// Returns many times the CPU and memory that this many steps need, but far less than their square
// would.
pub fn Budget.linear(steps: Size) -> Budget {
  Budget { cpu: 100us * steps, megabytes: (4000 * steps) >> 20 }
}

// Returns what `work` does, and panics if that takes more than the budget.
pub fn Budget.spend<T: Copy + Owned>(self, what: Str, work: concurrent fn() -> T) -> T {
  limits = tasks.Limits { cpu: :total(@cpu), memory: @megabytes << 20 }
  start = Clock.monotonic()
  done = tasks.isolated(limits, work) catch tasks.StopReport(stop) { panic("{what}: {stop}") }
  Console.print("{what}: {Clock.monotonic() - start} of {@cpu}")
  done
}

// Returns what `work` does, and how long it took.
pub fn timed<T: Owned>(work: fn() -> T) -> (T, Duration) {
  start = Clock.monotonic()
  done = work()
  (done, Clock.monotonic() - start)
}
