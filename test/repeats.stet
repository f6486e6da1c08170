// Checks promises about workloads that repeat, in a few times what their audits take.

import fairness { Fraction, Promise, Report, Span, Trace }
import ./support/budget { Budget, audit, check, insist, timed }
import ./support/recorder { Recorder }

// Returns a trace's report, and a budget of five times as long as that took.
fn audit_with_budget(trace: Trace) -> (Report, Budget) {
  (report, time) = timed(() => audit(trace))
  (report, Budget { cpu: time * 5, megabytes: 20 + trace.events.size / 2000 })
}

fn a_batch_of_unequals() {
  var recorder = Recorder()
  recorder.batch(recorder.clients("", 1000, max_weight: 10_000), rounds: 60)
  (report, allowed) = audit_with_budget(recorder.trace)
  verdict = allowed.spend("idle gaps alone", () => check(report, Promise { idle_gap: 0 }))
  insist("idle gaps alone", verdict.is_kept())

  // The breaches themselves take 150 MB.
  roomy = Budget { ..allowed, megabytes: 400 }
  count = roomy.spend("a limit of 0", () => check(report, Promise { shortfall: 0 }).breaches.size)
  insist("a limit of 0", count == 999 * 60)
}

fn a_batch_of_equals() {
  var recorder = Recorder()
  recorder.batch(recorder.clients("", 5000), rounds: 60)
  (report, allowed) = audit_with_budget(recorder.trace)
  kept = allowed.spend("a limit of 9", () => check(report, Promise { shortfall: 9 }))
  broken = allowed.spend("a limit of 8", () => check(report, Promise { shortfall: 8 }))
  insist("the limits of 8 and 9", kept.is_kept() and broken.breaches.size == 60)

  var peak = Fraction(0)
  for n in 2..=5000 { peak = peak.add(Fraction(1, n)) }
  for round, breach in broken.breaches {
    span = Span { start: 5010 * round, end: 5010 * round + 4999 }
    insist("round {round}", breach.client == "4999" and breach.span == span and breach.peak == peak)
  }
}

fn main() {
  a_batch_of_unequals()
  a_batch_of_equals()
}
