// The invariants and lemmas of a stretch's replay.

part of gains

// Returns true if no other client earns or is served in this tick.
spec fn has_participants(clients: [Size], trace: Trace, tick: Int) -> Bool {
  if running_at(trace, tick) is some(task) {
    clients.has(owner_of(trace, task)) and has_sharers(clients, trace, tick)
  }
}

// Returns true if the ledger has these clients, at their priorities in this tick.
spec fn has_clients(ledger: Ledger, clients: [Size], trace: Trace, tick: Int) -> Bool {
  are_in_order(clients, trace)
    and ledger.size() == clients.size
    and ledger.per_tick() == parts_per_tick(trace)
    and every i, client in clients {
      ledger.weight(i) == trace.clients[client].weight
        and ledger.priority(i) == priority_at(trace, client, tick)
    }
}

// Returns true if each of these clients' lags is what the ideal adds to it between two times, and
// the ideal adds nothing to any other's.
spec fn has_excesses(ledger: Ledger, clients: [Size], trace: Trace, from: Int, to: Int) -> Bool {
  ledger.size() == clients.size
    and (every i, client in clients { ledger.standing(i).lag == excess(trace, client, from, to) })
    and every client in 0..trace.clients.size {
      clients.has(client) or excess(trace, client, from, to) == 0
    }
}

// Returns true if a replay that began at `start` goes on from `now` with this phase.
spec fn is_next(schedule: Schedule, next: Int, start: Int, now: Int) -> Bool {
  schedule.phases.get(next) is some(phase)
    and now == max(phase.span.start, start)
    and now < phase.span.end
}

// Some of a list's amounts add up to no more than all of them, and to as much if the rest are 0.
proof fn sum_of_some(amounts: [Int], places: [Size], chosen: [Int]) {
  require are_rising(places) and chosen.size == places.size
  require every i, place in places { place < amounts.size and chosen[i] == amounts[place] }
  require every amount in amounts { amount >= 0 }
  claim chosen.sum() <= amounts.sum()
  claim if every place, amount in amounts { amount == 0 or places.has(place) } {
    chosen.sum() == amounts.sum()
  }

  decreases amounts.size

  if amounts.size > 0 {
    spec count = places.size - Int(places.last() == amounts.size - 1)
    sum_of_some(amounts[..amounts.size - 1], places[..count], chosen[..count])
  }
}

proof fn weight_of_some(trace: Trace, clients: [Size], weights: [Int]) {
  require is_valid_roster(trace.clients, trace.tasks) and are_in_order(clients, trace)
  require weights.size == clients.size
  require every i, client in clients { weights[i] == trace.clients[client].weight }
  claim weights.sum() <= total_weight(trace.clients)

  sum_of_some(trace.clients.map(client => client.weight), clients, weights)
}

// While a task runs, a ledger that has all who are sharing pays its clients at the ideal's rate.
proof fn pays_participants(trace: Trace, ledger: Ledger, clients: [Size], tick: Int, running: Int) {
  require is_valid_roster(trace.clients, trace.tasks) and running_at(trace, tick) == running
  require has_clients(ledger, clients, trace, tick) and has_participants(clients, trace, tick)

  spec states = states_at(trace, tick)
  spec top = top_of(trace, states)
  claim ledger.has_top(top)
  claim every i, client in clients { earned(trace, client, tick) == ledger.rate(i, top) }

  top_priority_shares(trace, tick)
  weight_of_first(ledger, top, ledger.size())
  spec stakes = range_list(0, trace.clients.size).map(client => stake(trace, states, client))
  spec own = range_list(0, ledger.size())
    .map(i => if ledger.priority(i) == top { ledger.weight(i) } else { 0 })
  sum_of_some(stakes, clients, own)
  prove ledger.total_weight_at(top) == total_stake(trace, states)
  prove ledger.has_top(top)
}

proof fn excesses_after_span(
  trace: Trace,
  before: Ledger,
  after: Ledger,
  clients: [Size],
  served: Int,
  start: Int,
  span: Span,
) {
  spec states = states_at(trace, span.start)

  require is_valid_roster(trace.clients, trace.tasks)
    and start_of(trace) <= span.start < span.end <= end_of(trace)
  require every tick in span.start..span.end { states_at(trace, tick) == states }
  require has_clients(before, clients, trace, span.start)
    and has_participants(clients, trace, span.start)
  require has_excesses(before, clients, trace, start, span.start)
  require match running_at(trace, span.start) {
    some(task) => clients.get(served) == owner_of(trace, task)
      and after.has_served(before, served, span, top_of(trace, states))
    none => identical(after, before)
  }

  claim has_clients(after, clients, trace, span.end - 1)
  claim has_excesses(after, clients, trace, start, span.end)

  spec ticks = span.end - span.start
  if running_at(trace, span.start) is some(task) {
    pays_participants(trace, before, clients, span.start, task)
  }

  prove every i, client in clients {
    after.standing(i).lag == before.standing(i).lag + ticks * owed(trace, client, span.start)
  }

  prove every client in 0..trace.clients.size {
    clients.has(client) or owed(trace, client, span.start) == 0
  }

  prove every client in 0..trace.clients.size {
    excess(trace, client, span.start, span.end) == ticks * owed(trace, client, span.start)
  } by {
    lag_after_steady(
      trace,
      client,
      span.start,
      span.end,
      is_busy(trace, client, span.start),
      owed(trace, client, span.start),
    )
  }
}
