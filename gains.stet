// Finds who got more or less than their entitlement in one stretch of a schedule.

import ./fraction { Fraction }
import ./ledger { Ledger }
import ./priorities { Priorities }
import ./schedule { Schedule }
import ./span { Span }

// Returns each client's service less its entitlement in the stretch. Only that stretch is replayed,
// in a new ledger, so a short one has small fractions.
pub fn find_gains(schedule: Schedule, priorities: Priorities, stretch: Span) -> List<Fraction> {
  weights = schedule.roster.weights
  var ledger = Ledger(weights, stretch.start), now = stretch.start
  for client in 0..weights.size { ledger.set_priority(client, priorities.of(client, now)) }

  var next = schedule.phases.partition_point(phase => phase.span.end <= stretch.start)
  while now < stretch.end {
    decreases schedule.phases.size - next

    phase = schedule.phases[next]
    if now > stretch.start { priorities.enter(schedule, phase, edit ledger) }
    span = Span { start: now, end: min(phase.span.end, stretch.end) }
    if phase.running is some(task) { ledger.serve(schedule.job(task).client, span) }
    now = span.end
    next += 1
  }

  var gains = List<Fraction>()
  for client in 0..weights.size { gains.push(ledger.settle(client).neg()) }
  gains
}
