// Answers that are right, but that a user could easily misread.

import fairness { Client, Fraction, Peak, Promise, StatementLine, Trace, audit, check }
import ./helpers { among_equals, gains_text, span, trace_of }

const strictest = Promise { shortfall: 0, idle_gap: 0, lower_priority: 0 }

// a is more urgent than b. They're both ready at 0 and a runs, and then the script goes on.
fn urgent_a_runs_first(script: Str, end: Int) -> Trace {
  clients = [Client { name: "a", priority: 1 }, Client { name: "b" }]
  trace_of(clients, "0 a ready, 0 b ready, 0 a running, {script}", end)
}

test "a client that urgent work shuts out starves under the strictest promise" {
  report = audit(urgent_a_runs_first("", end: 1000))
  verdict = check(report, strictest)
  expect verdict.is_kept()
  expect verdict.worst_shortfalls.map(worst => worst.amount) == [Fraction(0), Fraction(0)]

  b = report.clients[1]
  expect b.service == 0 and b.entitlement.is_zero() and b.longest_starvation == span(0, 1000)
}

test "a client that gives up and retries gets nothing under a promise that's kept" {
  retries = List.filled_by(100, k => "{11 * k} a ready, {11 * k + 10} a blocked").join(", ")
  report = audit(among_equals("0 b ready, 0 b running, {retries}", end: 1100))
  expect check(report, Promise { shortfall: 5 }).is_kept()
  expect report.statement()[0] == StatementLine { name: "a", share: 500, service: 0, balance: 500 }
  expect report.clients[0].worst_lag == Peak { amount: Fraction(500), at: 1099 }
  expect report.clients[0].longest_starvation == span(0, 10)

  breaches = check(report, Promise { shortfall: 4 }).breaches
  expect breaches.map(breach => breach.span) == List.filled_by(100, k => span(11 * k, 11 * k + 10))
  expect breaches.all(breach => breach.client == "a" and breach.peak == Fraction(5))
}

test "a worker that runs nothing only breaks a limit on idle gaps" {
  report = audit(among_equals("0 a ready, 0 b ready", end: 50))
  expect check(report, Promise { shortfall: 0 }).is_kept()

  verdict = check(report, Promise { shortfall: 0, idle_gap: 49 })
  expect not verdict.is_kept() and verdict.idle_gaps == [span(0, 50)]
  expect verdict.breaches.is_empty()
}

test "an urgent task that's blocked, as on a lock, has no inversion" {
  script = "2 a blocked, 2 b running, 12 a ready, 12 a running"
  report = audit(urgent_a_runs_first(script, end: 15))
  expect report.worst_inversions().is_empty() and report.clients[0].longest_starvation is none
  expect check(report, strictest).is_kept()
}

test "an urgent task that's only preempted has an inversion and a breach" {
  report = audit(urgent_a_runs_first("2 b running, 12 a running", end: 15))
  [wait] = report.worst_inversions() else panic("one inversion")
  expect wait.task == "a" and wait.span == span(2, 12) and wait.causes.lower_priority == 10

  verdict = check(report, strictest)
  [breach] = verdict.breaches else panic("one breach")
  expect breach.client == "a" and breach.peak == Fraction(10) and breach.span == span(2, 12)
  expect gains_text(verdict.explain(breach)) == "b 10"
}

test "a share can fall as a trace goes on" {
  shares = [1, 2].map(end => {
    report = audit(among_equals("0 a ready, 0 b ready, 0 c ready, 0 c running", end))
    report.statement().map(line => line.share)
  })

  expect shares == [[1, 0, 0], [0, 1, 1]]
}
