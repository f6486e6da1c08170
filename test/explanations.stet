// Explains every breach of large traces, within a budget.

import fairness { Fraction, Span }
import ./support/budget { Budget, audit_and_check, explain, insist }
import ./support/recorder { Recorder }

fn a_long_queue_of_equals() {
  var recorder = Recorder()
  recorder.queue(recorder.clients("", 300_000))
  verdict = audit_and_check(recorder.trace).1
  insist("the number of breaches", verdict.breaches.size == 299_999)

  allowed = Budget { cpu: 60s, megabytes: 100 }
  allowed.spend("a queue of 300,000", () => {
    for breach in verdict.breaches {
      gains = explain(verdict, breach).map(gain => "{gain.client} {gain.amount}").join(", ")
      k = breach.client.to_int() else panic("each name is a number")
      if not 3 <= k <= 299_996 { continue }
      insist(breach.client, breach.peak == Fraction(3, 4) and breach.caught_up == k + 1)
      insist(breach.client, breach.span == Span { start: k - 3, end: k })
      insist(gains, gains == "{k - 3} 3/4, {k - 2} 1/2, {k - 1} 1/4, {k + 2} -1/4, {k + 1} -1/2")
    }
  })
}

fn main() { a_long_queue_of_equals() }
