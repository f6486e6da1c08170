// Audits large generated traces, checks that each report adds up, and prints how long it took.

import fairness { Fraction, Report, Trace }
import ./support/answers { audit, check, insist, insist_on_explanation, strictest }
import ./support/budget { timed }
import ./support/recorder { Pace, Recorder }

// `priorities` is how many different ones the tasks draw from.
data Workload {
  clients: Size,
  max_weight: Size,
  tasks: Size,
  priorities: Size,
  events: Size,

  // Whether the nearest ticks add up to more than the service, which makes a statement costliest.
  // The seed is chosen to make that so.
  rounds_too_high: Bool = false,
  seed: u32 = 1,
}

const workloads: List<Workload> = [
  // A busy queue.
  Workload { clients: 100, max_weight: 10, tasks: 200, priorities: 1, events: 1_000_000 },

  // A scheduler that goes by deadlines, with tens of thousands of tasks waiting at once.
  Workload {
    clients: 1000,
    max_weight: 10,
    tasks: 100_000,
    priorities: 1 << 40,
    events: 1_000_000,
  },

  // Many clients.
  Workload {
    clients: 5000,
    max_weight: 1,
    tasks: 5000,
    priorities: 1,
    events: 200_000,
    rounds_too_high: true,
    seed: 3,
  },

  // Weights that seldom have the same total twice, so the denominators are enormous.
  Workload {
    clients: 30,
    max_weight: 10_000,
    tasks: 30,
    priorities: 1,
    events: 50_000,
    rounds_too_high: true,
    seed: 2,
  },
]

// Returns the trace of a scheduler that picks its tasks at random.
fn Workload.trace(self) -> Trace {
  var recorder = Recorder(@seed)
  clients = recorder.clients("c", @clients, @max_weight)
  tasks = recorder.tasks("t", @tasks, clients, @priorities)
  recorder.busy_period(tasks, @events, Pace { shortest: 0, longest: 999 }, blocks_one_in: 2)
  recorder.trace
}

fn check_totals(report: Report) {
  var owed = Fraction(0)
  for client in report.clients { owed = owed.add(client.entitlement) }
  insist("the entitlements", owed == Fraction(report.service()))

  for wait in report.worst_inversions().first_items(3) {
    lower = report.explain(wait).filter(delay => delay.cause is :lower_priority)
    lost = lower.sum(delay => delay.span.length())
    insist("the time lost to lower priorities", lost == wait.causes.lower_priority)
  }
}

fn check_statement(report: Report, rounds_too_high: Bool) {
  (lines, time) = timed(() => report.statement())
  Console.print("  a statement in {time}")

  insist("the shares", lines.sum(line => line.share) == report.service())
  for at, client in report.clients {
    is_near = client.entitlement.compare(Fraction(lines[at].share - 1)) > 0
      and client.entitlement.compare(Fraction(lines[at].share + 1)) < 0
    insist("the share of {client.name}", is_near)
  }

  if rounds_too_high {
    nearest = report.clients.sum(client => {
      client.entitlement.to_fixed(0).to_int() else panic("an entitlement fits an Int")
    })

    insist("the nearest ticks", nearest > report.service())
  }
}

fn check_promise(report: Report) {
  (verdict, time) = timed(() => check(report, strictest))
  Console.print("  {verdict.breaches.size} breaches in {time}")

  insist("the breaches of an unfair schedule", not verdict.breaches.is_empty())
  insist_on_explanation(verdict, verdict.breaches[0])
}

fn main() {
  for workload in workloads {
    trace = workload.trace()
    (report, audit_time) = timed(() => audit(trace))
    (summary, summary_time) = timed(() => fairness.summarize(report))
    Console.print("{workload}: audit {audit_time}, {summary.lines().size} lines {summary_time}")
    check_totals(report)
    check_statement(report, workload.rounds_too_high)
    check_promise(report)
  }
}
