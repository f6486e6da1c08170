// Checks large traces against limits of 0 and explains their breaches, each within a CPU budget.

import fairness { Client, Event, State, Task, Trace }
import random
import ./support/answers { audit, check, explain, insist_on_explanation, strictest }
import ./support/budget { Budget }

const event_count = 300_000

// How the worker picks among 100 clients with weights up to 10.
type Policy =
  // Clients come and go at random, so the total weight varies and the fractions are large.
  | at_random
  // The same, but the share of the clients that have work drifts between none and all of them.
  | in_tides
  // Each task has one of a few priorities, so many clients keep starting and ceasing to earn.
  | with_priorities
  // Everyone always has work and takes equal turns, so many breaches tie.
  | in_turn

fn generate(policy: Policy) -> Trace {
  var rng = random.new(1)
  clients = List.filled_by(100, i => Client { name: "c{i}", weight: 1 + rng.below(10) })
  jobs = clients.map(client => {
    priority = if policy is :with_priorities { Int(rng.below(3)) } else { 0 }
    Task { name: client.name, client: client.name, priority }
  })

  var has_work = List.filled(jobs.size, false), events = List<Event>(), now = 0
  while events.size < event_count {
    at = events.size
    job = if policy is :in_turn { at % jobs.size } else { rng.below(jobs.size) }
    tide = (at / 100 % 200 - 100).abs()
    stays = match policy {
      :at_random | :with_priorities => rng.below(4) > 0
      :in_tides => rng.below(100) <= tide
      :in_turn => true
    }

    if policy is :in_tides and not stays and not has_work[job] { continue }
    state: State = if not has_work[job] { :ready } else if stays { :running } else { :blocked }
    has_work[job] = state is not :blocked
    now += if policy is :in_turn { 1_000_000_000_000 } else { 1 + rng.below(1_000_000_000_000) }
    events.push(Event { at: now, task: jobs[job].name, state })
  }

  Trace { clients, tasks: jobs, events }
}

// Optimized, each piece of work takes a second or less. Scripts aren't optimized, which triples
// that, and a machine may be slow or busy.
const allowed = Budget { cpu: 15s, megabytes: 1000 }

fn main() {
  for policy in Policy.all {
    report = audit(generate(policy))
    verdict = allowed.spend("checking {policy.name}", () => check(report, strictest))
    _ = allowed.spend("  the text of {verdict.breaches.size} breaches", () => {
      fairness.summarize_verdict(verdict)
    })

    by_length = verdict.breaches.sorted_by(breach => breach.span.length())
    _ = allowed.spend("  explaining the 10,000 shortest", () => {
      by_length[..10_000].sum(breach => explain(verdict, breach).size)
    })

    for breach in by_length.first_items(100) + by_length.last_items(3) {
      insist_on_explanation(verdict, breach)
    }
  }
}
