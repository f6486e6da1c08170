// What the ideal owes each client, one tick at a time. Like meaning.stet, this is only for claims.
//
// Amounts are whole numbers of parts, with so many parts to a tick that it can be divided exactly
// among any of the clients.

part proofs/ideal

import ./meaning {
  has_work_in, is_valid_roster, owner_of, priority_of, running_at, start_of, states_at,
  total_weight,
}
import ./trace { State, Trace }

pub spec fn parts_per_tick(trace: Trace) -> Int {
  claim result > 0

  factorial(total_weight(trace.clients))
}

pub spec fn factorial(n: Int) -> Int {
  claim result > 0

  if n <= 1 { 1 } else { n * factorial(n - 1) }
}

// How many parts make a tick, for a value that keeps that for its claims.
pub spec data TickParts { per_tick: Int }

// Returns true if `count / units` and `parts / per_tick` are the same number of ticks.
pub spec fn is_worth(count: Int, units: Int, parts: Int, per_tick: Int) -> Bool {
  count * per_tick == parts * units
}

// Returns the priority of the client's most urgent task with work in this tick, if it has one.
pub spec fn priority_at(trace: Trace, client: Int, tick: Int) -> Int? {
  priority_in(trace, states_at(trace, tick), client, trace.tasks.size)
}

// The same, among the first `count` tasks.
spec fn priority_in(trace: Trace, states: [State], client: Int, count: Int) -> Int? {
  claim every task in 0..count {
    if has_work_in(states, task) and owner_of(trace, task) == client {
      result is some(top) and priority_of(trace, task) <= top
    }
  }

  claim if result is some(top) {
    any task in 0..count {
      has_work_in(states, task)
        and owner_of(trace, task) == client
        and priority_of(trace, task) == top
    }
  }

  if count <= 0 { return none }
  top = priority_in(trace, states, client, count - 1)
  if not has_work_in(states, count - 1) or owner_of(trace, count - 1) != client { return top }
  max(top else priority_of(trace, count - 1), priority_of(trace, count - 1))
}

// Returns true if the client has a task with work, and no task with work is more urgent than that.
pub spec fn is_sharing(trace: Trace, states: [State], client: Int) -> Bool {
  any task in 0..states.size {
    has_work_in(states, task)
      and owner_of(trace, task) == client
      and every other in 0..states.size {
        if has_work_in(states, other) { priority_of(trace, other) <= priority_of(trace, task) }
      }
  }
}

// Returns the client's weight if it's sharing, and otherwise 0.
pub spec fn stake(trace: Trace, states: [State], client: Int) -> Int {
  if is_sharing(trace, states, client) { trace.clients.get(client)?.weight else 0 } else { 0 }
}

pub spec fn total_stake(trace: Trace, states: [State]) -> Int {
  range_list(0, trace.clients.size).sum(client => stake(trace, states, client))
}

// Returns the parts of this tick that a client is owed. Nobody earns while the worker idles.
pub spec fn earned(trace: Trace, client: Int, tick: Int) -> Int {
  states = states_at(trace, tick)
  total = total_stake(trace, states)
  if running_at(trace, tick) is none or total <= 0 { return 0 }
  parts_per_tick(trace) / total * stake(trace, states, client)
}

pub spec fn is_served(trace: Trace, client: Int, tick: Int) -> Bool {
  running_at(trace, tick) is some(task) and owner_of(trace, task) == client
}

// Returns the ticks of service that a client got before the time `now`.
pub spec fn service_at(trace: Trace, client: Int, now: Int) -> Int {
  range_list(start_of(trace), now).count(tick => is_served(trace, client, tick))
}

pub spec fn entitlement_at(trace: Trace, client: Int, now: Int) -> Int {
  range_list(start_of(trace), now).sum(tick => earned(trace, client, tick))
}

pub spec fn lag_at(trace: Trace, client: Int, now: Int) -> Int {
  entitlement_at(trace, client, now) - service_at(trace, client, now) * parts_per_tick(trace)
}

pub spec type Side = behind | ahead

// Returns a client's lag, or its lead.
pub spec fn distance_at(trace: Trace, client: Int, side: Side, now: Int) -> Int {
  if side is :behind { lag_at(trace, client, now) } else { -lag_at(trace, client, now) }
}

// Returns the first time, up to `now`, at which a client was at its furthest on this side.
pub spec fn peak_time(trace: Trace, client: Int, side: Side, now: Int) -> Int {
  claim start_of(trace) <= result <= max(now, start_of(trace))
  claim every time in start_of(trace)..=now {
    distance_at(trace, client, side, time) <= distance_at(trace, client, side, result)
  }

  claim every time in start_of(trace)..result {
    distance_at(trace, client, side, time) < distance_at(trace, client, side, result)
  }

  decreases max(now - start_of(trace), 0)

  if now <= start_of(trace) { return start_of(trace) }
  earlier = peak_time(trace, client, side, now - 1)
  is_further = distance_at(trace, client, side, now) > distance_at(trace, client, side, earlier)
  if is_further { now } else { earlier }
}

// A client earns nothing while it has no work, or while another task is more urgent than all of
// its.
pub proof fn earns_only_at_the_top(trace: Trace, client: Int, tick: Int) {
  spec states = states_at(trace, tick)

  require every task in 0..states.size {
    if has_work_in(states, task) and owner_of(trace, task) == client {
      any other in 0..states.size {
        has_work_in(states, other) and priority_of(trace, other) > priority_of(trace, task)
      }
    }
  }

  claim earned(trace, client, tick) == 0
}

// Two clients that are sharing earn in exact proportion to their weights.
pub proof fn earns_by_weight(trace: Trace, a: Int, b: Int, tick: Int) {
  require 0 <= a < trace.clients.size and is_sharing(trace, states_at(trace, tick), a)
  require 0 <= b < trace.clients.size and is_sharing(trace, states_at(trace, tick), b)
  claim earned(trace, a, tick) * trace.clients[b].weight
    == earned(trace, b, tick) * trace.clients[a].weight
}

// At any time, the entitlements add up to exactly the service that has been given.
pub proof fn entitlements_add_up(trace: Trace, now: Int) {
  require is_valid_roster(trace.clients, trace.tasks) and start_of(trace) <= now

  spec clients = range_list(0, trace.clients.size)
  claim clients.sum(client => entitlement_at(trace, client, now))
    == clients.sum(client => service_at(trace, client, now)) * parts_per_tick(trace)

  decreases now - start_of(trace)

  if start_of(trace) < now {
    entitlements_add_up(trace, now - 1)
    totals_after_tick(trace, now - 1, trace.clients.size)
    if running_at(trace, now - 1) is some(task) {
      someone_shares(trace, states_at(trace, now - 1), task)
      tick_divides(trace, states_at(trace, now - 1))
    }
  }
}
