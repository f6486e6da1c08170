// The invariants and the lemma of a stretch's replay.

part of gains

// Returns true if each client's lag is what the ideal adds to it between these times.
spec fn has_excesses(ledger: Ledger, trace: Trace, from: Int, to: Int) -> Bool {
  every client in 0..ledger.size() {
    ledger.standing(client).lag == excess(trace, client, from, to)
  }
}

// Returns true if a replay that began at `start` goes on from `now` with this phase.
spec fn is_next(schedule: Schedule, next: Int, start: Int, now: Int) -> Bool {
  schedule.phases.get(next) is some(phase)
    and now == max(phase.span.start, start)
    and now < phase.span.end
}

proof fn excesses_after_span(trace: Trace, before: Ledger, after: Ledger, start: Int, span: Span) {
  spec states = states_at(trace, span.start)

  require is_valid_roster(trace.clients, trace.tasks)
    and start_of(trace) <= span.start < span.end <= end_of(trace)
  require every tick in span.start..span.end { states_at(trace, tick) == states }
  require has_priorities(before, trace, span.start)
    and has_excesses(before, trace, start, span.start)
  require match running_at(trace, span.start) {
    some(task) => after.has_served(before, owner_of(trace, task), span, top_of(trace, states))
    none => identical(after, before)
  }

  claim has_priorities(after, trace, span.end - 1) and has_excesses(after, trace, start, span.end)

  if running_at(trace, span.start) is some(task) {
    serves_the_ideal(trace, before, after, span, task)
  }

  prove every client in 0..after.size() {
    after.standing(client).lag == excess(trace, client, start, span.end)
  } by {
    lag_after_steady(
      trace,
      client,
      span.start,
      span.end,
      is_busy(trace, client, span.start),
      owed(trace, client, span.start),
    )
  }
}
