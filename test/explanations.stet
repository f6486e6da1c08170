// Explains every breach of large traces, within a budget.

import fairness { Fraction, Gain, Span, Verdict }
import random
import ./support/answers { audit_and_check, explain, insist }
import ./support/budget { Budget, timed }
import ./support/recorder { Recorder }

fn a_long_queue_of_equals() {
  var recorder = Recorder()
  recorder.queue(recorder.clients("", 300_000))
  verdict = audit_and_check(recorder.trace).1
  insist("the number of breaches", verdict.breaches.size == 299_999)

  allowed = Budget { cpu: 60s, megabytes: 100 }
  allowed.spend("a queue of 300,000", () => {
    for breach in verdict.breaches {
      gains = explain(verdict, breach).map(gain => "{gain.client} {gain.amount}").join(", ")
      k = breach.client.to_int() else panic("each name is a number")
      if not 3 <= k <= 299_996 { continue }
      insist(breach.client, breach.peak == Fraction(3, 4) and breach.caught_up == k + 1)
      insist(breach.client, breach.span == Span { start: k - 3, end: k })
      insist(gains, gains == "{k - 3} 3/4, {k - 2} 1/2, {k - 1} 1/4, {k + 2} -1/4, {k + 1} -1/2")
    }
  })
}

// What 100,000 other clients do. They neither earn nor run in any of a workload's breaches.
type Crowd = never_ready | gives_up_just_before | comes_just_after | less_urgent

data Workload { clients: Size, max_weight: Size, depth: Size }

fn Workload.verdict(self, crowd: Crowd?) -> Verdict {
  var recorder = Recorder()
  names = recorder.clients("own", @clients, @max_weight)
  priority = if crowd == :less_urgent { -1 } else { 0 }
  others = recorder.clients("other", if crowd is none { 0 } else { 100_000 }, 1, priority)
  if crowd == :less_urgent { recorder.set_all(others, :ready) }
  if crowd == :gives_up_just_before { recorder.turns(others, 1) }
  for _ in 0..20_000 / @clients {
    recorder.queue(names, @depth)
    recorder.set_all(names, :blocked)
  }

  if crowd == :comes_just_after { recorder.turns(others, 1) }
  audit_and_check(recorder.trace).1
}

fn own_explanations(verdict: Verdict) -> List<List<Gain>> {
  verdict.breaches.filter_map(breach => {
    if breach.client.starts_with("own") { some(explain(verdict, breach)) } else { none }
  })
}

fn a_crowd_changes_no_explanation_or_its_cost(crowd: Crowd, workload: Workload) {
  (alone, crowded) = (workload.verdict(none), workload.verdict(crowd))
  (expected, time) = timed(() => own_explanations(alone))
  allowed = Budget { cpu: time * 4 + 1s, megabytes: 200 }
  found = allowed.spend("{workload} with a crowd, {crowd.name}", () => own_explanations(crowded))
  insist("{workload}", not found.is_empty() and found == expected)
}

fn main() {
  var rng = random.new(1)
  for crowd in Crowd.all {
    for clients in [10 + rng.below(100), 1000 + rng.below(19_000)] {
      workload = Workload { clients, max_weight: 1 << rng.below(40), depth: 2 + rng.below(4) }
      a_crowd_changes_no_explanation_or_its_cost(crowd, workload)
    }
  }

  a_long_queue_of_equals()
}
