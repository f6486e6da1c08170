// Checks large traces against limits of 0 and explains their breaches, each within a CPU budget.

import fairness { Trace }
import ./support/answers { audit, check, explain, insist_on_explanation, strictest }
import ./support/budget { Budget }
import ./support/recorder { Pace, Recorder }

const event_count = 300_000

// How the worker picks among 100 clients with weights up to 10.
type Policy =
  // Clients come and go at random, so the total weight varies and the fractions are large.
  | at_random
  // The same, but the share of the clients that have work drifts between none and all of them.
  | in_tides
  // Each task has one of a few priorities, so many clients keep starting and ceasing to earn.
  | with_priorities
  // Everyone always has work and takes equal turns, so many breaches tie.
  | in_turn

fn Policy.trace(self) -> Trace {
  var recorder = Recorder()
  names = recorder.clients("c", 100, max_weight: 10)
  pace = Pace { longest: 1_000_000_000_000 }
  match self {
    :at_random => recorder.busy_period(names, event_count, pace)
    :in_tides => recorder.tides(names, event_count, pace)
    :with_priorities => {
      tasks = recorder.tasks("t", names.size, names, priorities: 3)
      recorder.busy_period(tasks, event_count, pace)
    }
    :in_turn => recorder.turns(names, event_count, ticks_each: pace.longest)
  }

  recorder.trace
}

// Optimized, each piece of work takes a second or less. Scripts aren't optimized, which triples
// that, and a machine may be slow or busy.
const allowed = Budget { cpu: 15s, megabytes: 1000 }

fn main() {
  for policy in Policy.all {
    report = audit(policy.trace())
    verdict = allowed.spend("checking {policy.name}", () => check(report, strictest))
    _ = allowed.spend("  the text of {verdict.breaches.size} breaches", () => {
      fairness.summarize_verdict(verdict)
    })

    by_length = verdict.breaches.sorted_by(breach => breach.span.length())
    _ = allowed.spend("  explaining the 10,000 shortest", () => {
      by_length[..10_000].sum(breach => explain(verdict, breach).size)
    })

    for breach in by_length.first_items(100) + by_length.last_items(3) {
      insist_on_explanation(verdict, breach)
    }
  }
}
