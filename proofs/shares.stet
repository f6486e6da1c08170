// The invariants and lemmas that carry the ledger's rules to a whole trace.

part of shares

// Returns true if these are the ideal's amounts for this client at the time `now`.
spec fn is_ideal(standing: Standing, trace: Trace, client: Int, now: Int) -> Bool {
  trace.clients.get(client)?.weight == standing.weight
    and standing.service == service_at(trace, client, now)
    and standing.lag == lag_at(trace, client, now)
    and standing.behind == peak_at(trace, client, :behind, now)
    and standing.ahead == peak_at(trace, client, :ahead, now)
}

spec fn peak_at(trace: Trace, client: Int, side: Side, now: Int) -> PeakInParts {
  at = peak_time(trace, client, side, now)
  PeakInParts { amount: distance_at(trace, client, side, at), at }
}

spec fn is_up_to_date(ledger: Ledger, trace: Trace, now: Int) -> Bool {
  ledger.size() == trace.clients.size
    and ledger.per_tick() == parts_per_tick(trace)
    and every client in 0..ledger.size() { is_ideal(ledger.standing(client), trace, client, now) }
}

proof fn ledger_after_phase(
  schedule: Schedule,
  at: Int,
  earlier: Ledger,
  ledger: Ledger,
  top: Int,
) {
  require 0 <= at < schedule.phases.size

  spec trace = schedule.trace
  spec span = schedule.phases[at].span
  spec states = states_at(trace, span.start)

  require top == top_of(trace, states)
  require is_up_to_date(earlier, trace, span.start)
    and has_all_priorities(earlier, trace, span.start)
  require match schedule.phases[at].running {
    some(task) => ledger.has_served(earlier, owner_of(trace, task), span, top)
    none => identical(ledger, earlier)
  }

  claim is_up_to_date(ledger, trace, span.end) and has_all_priorities(ledger, trace, span.end - 1)

  phase_is_inside(schedule, at)
  runs_throughout(schedule, at)
  if schedule.phases[at].running is not none {
    pays_the_ideal(trace, earlier, span.start, among: none)
    prove every client in 0..ledger.size() {
      is_ideal(ledger.standing(client), trace, client, span.end)
    } by {
      standing_after_service(trace, span, earlier.standing(client), ledger.standing(client), client)
    }
  } else {
    prove every client in 0..ledger.size() {
      is_ideal(ledger.standing(client), trace, client, span.end)
    } by {
      standing_after_idling(trace, span, earlier.standing(client), client)
    }
  }
}

proof fn standing_after_service(
  trace: Trace,
  span: Span,
  before: Standing,
  after: Standing,
  client: Int,
) {
  spec states = states_at(trace, span.start)
  spec parts = parts_per_tick(trace)
  spec ticks = span.end - span.start

  require start_of(trace) <= span.start and running_at(trace, span.start) is not none
  require every tick in span.start..span.end { states_at(trace, tick) == states }
  require total_stake(trace, states) > 0 and is_ideal(before, trace, client, span.start)

  spec earned = parts / total_stake(trace, states) * ticks * stake(trace, states, client)
  spec service = if is_served(trace, client, span.start) { ticks } else { 0 }

  require after == before.after(earned, service, parts, span.end)

  claim is_ideal(after, trace, client, span.end)

  steady_stretch(trace, client, span.start, span.end)
  steady_peak(trace, client, :behind, span.start, span.end)
  steady_peak(trace, client, :ahead, span.start, span.end)
}

proof fn standing_after_idling(trace: Trace, span: Span, standing: Standing, client: Int) {
  require start_of(trace) <= span.start and running_at(trace, span.start) is none
  require every tick in span.start..span.end {
    states_at(trace, tick) == states_at(trace, span.start)
  }

  require is_ideal(standing, trace, client, span.start)

  claim is_ideal(standing, trace, client, span.end)

  steady_stretch(trace, client, span.start, span.end)
  steady_peak(trace, client, :behind, span.start, span.end)
  steady_peak(trace, client, :ahead, span.start, span.end)
}
