// Checks that work which should take time in proportion to a trace's size does.

import fairness { Client, Event, Task, Trace }
import tasks

// Runs `work` with many times the CPU and memory that this many steps need, but far less than their
// square would. It returns false if that wasn't enough.
fn is_affordable(what: Str, steps: Size, work: concurrent fn() -> Int) -> Bool {
  limits = tasks.Limits { cpu: :total(50us * steps), memory: 4000 * steps }
  start = Clock.monotonic()
  _ = tasks.isolated(limits, work) catch tasks.StopReport(stop) {
    Log.line("{what}: {stop}")
    return false
  }

  Console.print("{what}: {Clock.monotonic() - start}")
  true
}

fn main() -> u8 {
  clients = List.filled_by(100_000, i => Client { name: "c{i}" })
  jobs = clients.map(client => Task { name: client.name, client: client.name })
  events = jobs.map(task => Event { at: 0, task: task.name, state: :ready })
  report = fairness.audit(Trace { clients, tasks: jobs, events, end: 1 })
  is_quick = is_affordable("finding each wait's client", report.waits.size, () => {
    report.waits.count(wait => report.client(wait.client) is not none)
  })

  if is_quick { 0 } else { 1 }
}
