// Audits large generated traces, checks that each report adds up, and prints how long it took.

import fairness { Client, Event, Fraction, Report, State, Task, Trace }
import random
import ./support/answers { audit, check, insist, insist_on_explanation, strictest }
import ./support/budget { timed }

// `priorities` is how many different ones the tasks draw from.
data Workload { clients: Size, max_weight: Size, tasks: Size, priorities: Size, events: Size }

const workloads: List<Workload> = [
  // A busy queue.
  Workload { clients: 100, max_weight: 10, tasks: 200, priorities: 1, events: 1_000_000 },

  // A scheduler that goes by deadlines, with tens of thousands of tasks waiting at once.
  Workload {
    clients: 1000,
    max_weight: 10,
    tasks: 100_000,
    priorities: 1 << 40,
    events: 1_000_000,
  },

  // Many clients.
  Workload { clients: 5000, max_weight: 1, tasks: 5000, priorities: 1, events: 200_000 },

  // Weights that seldom have the same total twice, so the denominators are enormous.
  Workload { clients: 30, max_weight: 10_000, tasks: 30, priorities: 1, events: 50_000 },
]

// Returns the trace of a scheduler that picks its tasks at random.
fn generate(workload: Workload) -> Trace {
  var rng = random.new(1)
  clients = List.filled_by(workload.clients, i => {
    Client { name: "c{i}", weight: 1 + rng.below(workload.max_weight) }
  })

  tasks = List.filled_by(workload.tasks, i => {
    Task {
      name: "t{i}",
      client: "c{i % workload.clients}",
      priority: rng.below(workload.priorities),
    }
  })

  var is_blocked = List.filled(tasks.size, true), events = List<Event>(), now = 0
  for _ in 0..workload.events {
    task = rng.below(tasks.size)
    state: State = if is_blocked[task] {
      :ready
    } else if rng.below(2) == 0 {
      :running
    } else {
      :blocked
    }

    is_blocked[task] = state is :blocked
    now += rng.below(1000)
    events.push(Event { at: now, task: tasks[task].name, state })
  }

  Trace { clients, tasks, events }
}

fn check_totals(report: Report) {
  var owed = Fraction(0)
  for client in report.clients { owed = owed.add(client.entitlement) }
  insist("the entitlements", owed == Fraction(report.service()))

  for wait in report.worst_inversions().first_items(3) {
    lower = report.explain(wait).filter(delay => delay.cause is :lower_priority)
    lost = lower.sum(delay => delay.span.length())
    insist("the time lost to lower priorities", lost == wait.causes.lower_priority)
  }
}

fn check_statement(report: Report) {
  (lines, time) = timed(() => report.statement())
  Console.print("  a statement in {time}")

  insist("the shares", lines.sum(line => line.share) == report.service())
  for at, client in report.clients {
    is_near = client.entitlement.compare(Fraction(lines[at].share - 1)) > 0
      and client.entitlement.compare(Fraction(lines[at].share + 1)) < 0
    insist("the share of {client.name}", is_near)
  }
}

fn check_promise(report: Report) {
  (verdict, time) = timed(() => check(report, strictest))
  Console.print("  {verdict.breaches.size} breaches in {time}")

  insist("the breaches of an unfair schedule", not verdict.breaches.is_empty())
  insist_on_explanation(verdict, verdict.breaches[0])
}

// `explain` has to find each of these among all the others that began at the same instant.
fn explain_a_crowd() {
  tasks = List.filled_by(200_000, i => Task { name: "t{i}", client: "c" })
  events = tasks.map(task => Event { at: 0, task: task.name, state: :ready })
  report = fairness.audit(Trace { clients: [Client { name: "c" }], tasks, events, end: 1 })
  start = Clock.monotonic()
  pieces = report.waits.sum(wait => report.explain(wait).size)
  Console.print("explained {report.waits.size} waits in {Clock.monotonic() - start}")
  insist("the pieces of the crowd's waits", pieces == tasks.size)
}

fn main() {
  for workload in workloads {
    trace = generate(workload)
    (report, audit_time) = timed(() => audit(trace))
    (summary, summary_time) = timed(() => fairness.summarize(report))
    Console.print("{workload}: audit {audit_time}, {summary.lines().size} lines {summary_time}")
    check_totals(report)
    check_statement(report)
    check_promise(report)
  }

  explain_a_crowd()
}
