// Checks promises about workloads that repeat, in a few times what their audits take.

import fairness { Fraction, Promise, Report, Span, Trace }
import random
import ./support/answers { audit, check, insist }
import ./support/budget { Budget, timed }
import ./support/recorder { Recorder }

// Returns a trace's report, and a budget of five times as long as that took.
fn audit_with_budget(trace: Trace) -> (Report, Budget) {
  (report, time) = timed(() => audit(trace))
  (report, Budget { cpu: time * 5, megabytes: 20 + trace.events.size / 2000 })
}

fn a_batch_of_unequals() {
  var recorder = Recorder()
  recorder.batch(recorder.clients("", 1000, max_weight: 10_000), rounds: 60)
  (report, allowed) = audit_with_budget(recorder.trace)
  verdict = allowed.spend("idle gaps alone", () => check(report, Promise { idle_gap: 0 }))
  insist("idle gaps alone", verdict.is_kept())

  // The breaches themselves take 150 MB.
  roomy = Budget { ..allowed, megabytes: 400 }
  count = roomy.spend("a limit of 0", () => check(report, Promise { shortfall: 0 }).breaches.size)
  insist("a limit of 0", count == 999 * 60)
}

fn a_batch_of_equals() {
  var recorder = Recorder()
  recorder.batch(recorder.clients("", 5000), rounds: 60)
  (report, allowed) = audit_with_budget(recorder.trace)
  kept = allowed.spend("a limit of 9", () => check(report, Promise { shortfall: 9 }))
  broken = allowed.spend("a limit of 8", () => check(report, Promise { shortfall: 8 }))
  insist("the limits of 8 and 9", kept.is_kept() and broken.breaches.size == 60)

  var peak = Fraction(0)
  for n in 2..=5000 { peak = peak.add(Fraction(1, n)) }
  for round, breach in broken.breaches {
    span = Span { start: 5010 * round, end: 5010 * round + 4999 }
    insist("round {round}", breach.client == "4999" and breach.span == span and breach.peak == peak)
  }
}

// What happens in each round.
type Shape = batch | batch_beside_a_waiter | shuffled_batch_of_equals | deep_queue | two_turns_each

data Workload { shape: Shape, clients: Size, max_weight: Size }

fn Workload.trace(self, edit rng: random.Rng) -> Trace {
  var recorder = Recorder()
  var names = recorder.clients("", @clients, @max_weight)
  if @shape is :batch_beside_a_waiter { recorder.set_all(recorder.clients("waiter", 1), :ready) }
  for _ in 0..80_000 / @clients {
    match @shape {
      :batch | :batch_beside_a_waiter => recorder.batch(names, rounds: 1)
      :shuffled_batch_of_equals => {
        rng.shuffle(edit names)
        recorder.batch(names, rounds: 1)
      }
      :deep_queue => {
        recorder.queue(names, depth: @clients / 2)
        recorder.set_all(names, :blocked)
        recorder.pause(1)
      }
      :two_turns_each => {
        recorder.turns(names, @clients)
        recorder.batch(names, rounds: 1)
      }
    }
  }

  recorder.trace
}

// A verdict that's kept has one fraction for each client, however many spells there were.
fn a_kept_promise_costs_about_an_audit(workload: Workload, edit rng: random.Rng) {
  (report, allowed) = audit_with_budget(workload.trace(edit rng))
  promise = Promise { shortfall: report.span.length() }
  insist("{workload}", allowed.spend("{workload}", () => check(report, promise).is_kept()))
}

fn main() {
  var rng = random.new(1)
  for shape in Shape.all {
    workload = if shape is :shuffled_batch_of_equals {
      Workload { shape, clients: 2000 + rng.below(2000), max_weight: 1 }
    } else {
      Workload { shape, clients: 200 + rng.below(300), max_weight: 1 << (10 + rng.below(30)) }
    }

    a_kept_promise_costs_about_an_audit(workload, edit rng)
  }

  a_batch_of_unequals()
  a_batch_of_equals()
}
