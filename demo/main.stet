// Audits a job queue that promises the shop twice what the blog gets, and that alerts go first.

import fairness { Client, Event, Task, Trace }

fn recorded_trace() -> Trace {
  Trace {
    clients: [
      Client { name: "shop", weight: 2 },
      Client { name: "blog", weight: 1 },
      Client { name: "alerts", priority: 5 },
    ],
    tasks: [
      Task { name: "invoices", client: "shop" },
      Task { name: "thumbnails", client: "blog" },
      Task { name: "page-on-call", client: "alerts" },
    ],
    events: [
      Event { at: 0, task: "invoices", state: :ready },
      Event { at: 0, task: "thumbnails", state: :ready },
      Event { at: 0, task: "thumbnails", state: :running },
      Event { at: 40, task: "page-on-call", state: :ready },
      Event { at: 55, task: "thumbnails", state: :blocked },
      Event { at: 60, task: "page-on-call", state: :running },
      Event { at: 62, task: "page-on-call", state: :finished },
      Event { at: 62, task: "invoices", state: :running },
      Event { at: 70, task: "thumbnails", state: :ready },
      Event { at: 90, task: "invoices", state: :finished },
      Event { at: 90, task: "thumbnails", state: :running },
      Event { at: 100, task: "thumbnails", state: :finished },
    ],
  }
}

fn main() {
  report = fairness.audit(recorded_trace())
  Console.print(fairness.summarize(report))

  // The summary rounds, but the report itself is exact.
  for client in report.clients { Console.print("{client.name} was owed {client.entitlement}") }

  for wait in report.worst_inversions() {
    for delay in report.explain(wait) {
      Console.print("{wait.task} waited {delay.span} behind {delay.behind else "an idle worker"}")
    }
  }
}
