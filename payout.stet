// Shows that a ledger pays what the ideal does, if its clients are at the right priorities. An
// audit, a check and an explanation all rely on this. It's only for proofs.

import ./ideal {
  earned, is_served, parts_per_tick, priority_at, stake, tick_divides, top_of, total_stake,
}
import ./ledger { Ledger, weight_of_first }
import ./meaning { is_valid_roster, running_at, states_at }
import ./places { are_in_order, client_at, place_count, sum_of_some }
import ./priorities { top_priority_shares }
import ./sharers { has_sharers }
import ./shortfall { owed }
import ./span { Span }
import ./trace { Trace }

// Returns true if the ledger has these clients, at their priorities in this tick.
pub spec fn has_priorities(ledger: Ledger, trace: Trace, tick: Int, among: [Size]?) -> Bool {
  (if among is some(clients) { are_in_order(clients, trace) })
    and ledger.size() == place_count(trace, among)
    and ledger.per_tick() == parts_per_tick(trace)
    and every place in 0..ledger.size() {
      client = client_at(place, among)
      ledger.weight(place) == trace.clients[client].weight
        and ledger.priority(place) == priority_at(trace, client, tick)
    }
}

// The same, for a ledger of all the trace's clients.
pub spec fn has_all_priorities(ledger: Ledger, trace: Trace, tick: Int) -> Bool {
  has_priorities(ledger, trace, tick, among: none)
}

// Returns true if the ledger's clients at the priority `top` are just those with a stake.
pub spec fn has_stakes(ledger: Ledger, trace: Trace, tick: Int, top: Int, among: [Size]?) -> Bool {
  every place in 0..ledger.size() {
    stake(trace, states_at(trace, tick), client_at(place, among))
      == if ledger.priority(place) == top { ledger.weight(place) } else { 0 }
  }
}

// A ledger that has all who are sharing has the ideal's top priority, while a task runs.
proof fn has_the_top(trace: Trace, ledger: Ledger, tick: Int, among: [Size]?) {
  require is_valid_roster(trace.clients, trace.tasks) and running_at(trace, tick) is not none
  require has_priorities(ledger, trace, tick, among)
  require if among is some(clients) { has_sharers(clients, trace, tick) }

  spec top = top_of(trace, states_at(trace, tick))
  claim ledger.has_top(top) and has_stakes(ledger, trace, tick, top, among)

  top_priority_shares(trace, tick)
  prove any place in 0..ledger.size() { ledger.priority(place) == top }
}

proof fn top_weight_is_total_stake(
  trace: Trace,
  ledger: Ledger,
  tick: Int,
  top: Int,
  among: [Size]?,
) {
  require has_stakes(ledger, trace, tick, top, among) and ledger.size() == place_count(trace, among)
  require if among is some(clients) {
    are_in_order(clients, trace) and has_sharers(clients, trace, tick)
  }

  spec states = states_at(trace, tick)
  claim ledger.total_weight_at(top) == total_stake(trace, states)

  weight_of_first(ledger, top, ledger.size())
  if among is some(clients) {
    // The clients that are left out have no stake.
    spec stakes = range_list(0, trace.clients.size).map(client => stake(trace, states, client))
    spec own = range_list(0, ledger.size())
      .map(place => if ledger.priority(place) == top { ledger.weight(place) } else { 0 })
    sum_of_some(stakes, clients, own)
  } else {
    prove every client in 0..ledger.size() {
      stake(trace, states, client)
        == if ledger.priority(client) == top { ledger.weight(client) } else { 0 }
    }

    prove ledger.total_weight_at(top) == total_stake(trace, states)
  }
}

// While a task runs, a ledger that has all who are sharing pays its clients at the ideal's rate.
pub proof fn pays_the_ideal(trace: Trace, ledger: Ledger, tick: Int, among: [Size]?) {
  require is_valid_roster(trace.clients, trace.tasks) and running_at(trace, tick) is not none
  require has_priorities(ledger, trace, tick, among)
  require if among is some(clients) { has_sharers(clients, trace, tick) }

  spec states = states_at(trace, tick)
  spec top = top_of(trace, states)
  claim ledger.has_top(top) and has_stakes(ledger, trace, tick, top, among)
  claim 0 < ledger.total_weight_at(top) == total_stake(trace, states)
  claim every place in 0..ledger.size() {
    ledger.rate(place, top) == earned(trace, client_at(place, among), tick)
  }

  claim every place in 0..ledger.size() {
    (ledger.rate(place, top) > 0) == (ledger.priority(place) == top)
  }

  has_the_top(trace, ledger, tick, among)
  top_weight_is_total_stake(trace, ledger, tick, top, among)
  tick_divides(trace, states)
}

// So serving a client moves each lag by what the ideal owes that lag's client.
pub proof fn serves_the_ideal(
  trace: Trace,
  before: Ledger,
  after: Ledger,
  span: Span,
  served: Int,
  among: [Size]?,
) {
  spec now = span.start

  require is_valid_roster(trace.clients, trace.tasks) and has_priorities(before, trace, now, among)
  require if among is some(clients) { has_sharers(clients, trace, now) }
  require 0 <= served < before.size() and is_served(trace, client_at(served, among), now)
  require after.has_served(before, served, span, top_of(trace, states_at(trace, now)))

  claim after.has_priorities_of(before)
  claim every place in 0..after.size() {
    slope = owed(trace, client_at(place, among), now)
    lag = before.standing(place).lag + (span.end - now) * slope
    after.standing(place).lag == lag
      and after.standing(place).behind == before.standing(place).behind.raised(lag, span.end)
  }

  pays_the_ideal(trace, before, now, among)
}
