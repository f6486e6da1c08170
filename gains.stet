// Finds who got more or less than their entitlement in one stretch of a schedule.

part proofs/gains

import ./fraction { Fraction }
import ./ideal { lag_at, parts_per_tick, top_of }
import ./ledger { Ledger }
import ./meaning { end_of, is_valid_roster, owner_of, running_at, start_of, states_at }
import ./priorities { Priorities, has_priorities, pays_the_ideal, priority_at, serves_the_ideal }
import ./schedule {
  Schedule, job_is_task, phase_is_inside, phases_are_in_order, reached, runs_throughout,
}
import ./shortfall { excess, is_busy, lag_after_steady, owed, steady_while_unchanged }
import ./span { Span }
import ./trace { Trace }

// Returns each client's service less its entitlement in the stretch. Only that stretch is replayed,
// in a new ledger, so a short one has small fractions.
pub fn find_gains(schedule: Schedule, priorities: Priorities, stretch: Span) -> List<Fraction> {
  spec trace = schedule.trace
  proved require priorities.are_of(trace)
    and start_of(trace) <= stretch.start < stretch.end <= end_of(trace)
  claim result.size == trace.clients.size
  claim every client, gain in result {
    gain.is_ratio(-excess(trace, client, stretch.start, stretch.end), parts_per_tick(trace))
  }

  var ledger = open_ledger(schedule, priorities, stretch.start), now = stretch.start
  proof phases_are_in_order(schedule)
  var next = schedule.phases.partition_point(phase => phase.span.end <= stretch.start)
  while now < stretch.end {
    decreases schedule.phases.size - next
    invariant stretch.start <= now <= stretch.end
      and has_excesses(ledger, trace, stretch.start, now)
    invariant has_priorities(ledger, trace, max(now - 1, stretch.start))
    invariant now == stretch.end or is_next(schedule, next, stretch.start, now)

    phase = schedule.phases[next]
    proof runs_throughout(schedule, next)
    prove phase.follows(trace)
    if now > stretch.start { priorities.enter(schedule, phase, edit ledger) }
    span = Span { start: now, end: min(phase.span.end, stretch.end) }
    spec before = ledger
    if phase.running is some(task) {
      proof job_is_task(schedule, task)
      proof pays_the_ideal(trace, ledger, now, task)
      ledger.serve(schedule.job(task).client, span)
    }

    proof excesses_after_span(trace, before, ledger, stretch.start, span)
    now = span.end
    next += 1
  }

  spec replayed = ledger
  var gains = List<Fraction>()
  for client in 0..schedule.roster.weights.size {
    invariant ledger.stands_as(replayed) and gains.size == client
    invariant every i, gain in gains {
      gain.is_ratio(-replayed.standing(i).lag, parts_per_tick(trace))
    }

    gains.push(ledger.settle(client).neg())
  }

  gains
}

// Returns a ledger with no lags, in which each client has its priority at this time.
fn open_ledger(schedule: Schedule, priorities: Priorities, now: Int) -> Ledger {
  spec trace = schedule.trace
  proved require priorities.are_of(trace) and start_of(trace) <= now < end_of(trace)
  claim has_priorities(result, trace, now) and has_excesses(result, trace, now, now)

  weights = schedule.roster.weights
  var ledger = Ledger(weights, now)
  spec empty = ledger
  for client in 0..weights.size {
    invariant ledger.stands_as(empty)
    invariant every i in 0..client { ledger.priority(i) == priority_at(trace, i, now) }

    ledger.set_priority(client, priorities.of(client, now))
  }

  ledger
}
