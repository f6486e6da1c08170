// The invariants and lemmas of a stretch's replay.

part of stretch

// Returns true if no other client earns or is served in this tick.
spec fn has_participants(clients: [Size], trace: Trace, tick: Int) -> Bool {
  if running_at(trace, tick) is some(task) {
    clients.has(owner_of(trace, task)) and has_sharers(clients, trace, tick)
  }
}

// Returns true if each of these clients' lags is what the ideal adds to it between two times, and
// the ideal adds nothing to any other's.
spec fn has_excesses(ledger: Ledger, clients: [Size], trace: Trace, from: Int, to: Int) -> Bool {
  ledger.size() == clients.size
    and (every i, client in clients { ledger.standing(i).lag == excess(trace, client, from, to) })
    and every client in 0..trace.clients.size {
      clients.has(client) or excess(trace, client, from, to) == 0
    }
}

// Returns true if a replay that began at `start` goes on from `now` with this phase.
spec fn is_next(schedule: Schedule, next: Int, start: Int, now: Int) -> Bool {
  schedule.phases.get(next) is some(phase)
    and now == max(phase.span.start, start)
    and now < phase.span.end
}

proof fn weight_of_some(trace: Trace, clients: [Size], weights: [Int]) {
  require is_valid_roster(trace.clients, trace.tasks) and are_in_order(clients, trace)
  require weights.size == clients.size
  require every i, client in clients { weights[i] == trace.clients[client].weight }
  claim weights.sum() <= total_weight(trace.clients)

  sum_of_some(trace.clients.map(client => client.weight), clients, weights)
}

proof fn excesses_after_span(
  trace: Trace,
  before: Ledger,
  after: Ledger,
  clients: [Size],
  served: Int,
  start: Int,
  span: Span,
) {
  spec states = states_at(trace, span.start)

  require is_valid_roster(trace.clients, trace.tasks)
    and start_of(trace) <= span.start < span.end <= end_of(trace)
  require every tick in span.start..span.end { states_at(trace, tick) == states }
  require has_priorities(before, trace, span.start, among: clients)
    and has_participants(clients, trace, span.start)
  require has_excesses(before, clients, trace, start, span.start)
  require match running_at(trace, span.start) {
    some(task) => clients.get(served) == owner_of(trace, task)
      and after.has_served(before, served, span, top_of(trace, states))
    none => identical(after, before)
  }

  claim has_priorities(after, trace, span.end - 1, among: clients)
  claim has_excesses(after, clients, trace, start, span.end)

  spec ticks = span.end - span.start
  if running_at(trace, span.start) is not none {
    serves_the_ideal(trace, before, after, span, served, among: clients)
  }

  prove every i, client in clients {
    after.standing(i).lag == before.standing(i).lag + ticks * owed(trace, client, span.start)
  }

  prove every client in 0..trace.clients.size {
    clients.has(client) or owed(trace, client, span.start) == 0
  }

  prove every client in 0..trace.clients.size {
    excess(trace, client, span.start, span.end) == ticks * owed(trace, client, span.start)
  } by {
    lag_after_steady(
      trace,
      client,
      span.start,
      span.end,
      is_busy(trace, client, span.start),
      owed(trace, client, span.start),
    )
  }
}
