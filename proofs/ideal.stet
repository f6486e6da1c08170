// Lemmas about the ideal.

part of ideal

// A tick can be divided exactly among the clients that are sharing.
pub proof fn tick_divides(trace: Trace, states: [State]) {
  require every client in trace.clients { client.weight >= 1 }

  spec total = total_stake(trace, states)

  require total > 0

  claim parts_per_tick(trace) / total * total == parts_per_tick(trace)

  divides_factorial(total, total_weight(trace.clients))
}

pub proof fn divides_factorial(divisor: Int, n: Int) {
  require 1 <= divisor <= n
  claim factorial(n) / divisor * divisor == factorial(n)

  if divisor < n { divides_factorial(divisor, n - 1) }
}

// While the states don't change, a lag moves in a straight line.
pub proof fn steady_stretch(trace: Trace, client: Int, from: Int, to: Int) {
  require start_of(trace) <= from <= to
  require every tick in from..to { states_at(trace, tick) == states_at(trace, from) }

  spec rate = earned(trace, client, from)
  spec served = if is_served(trace, client, from) { to - from } else { 0 }
  claim entitlement_at(trace, client, to)
    == entitlement_at(trace, client, from) + (to - from) * rate
  claim service_at(trace, client, to) == service_at(trace, client, from) + served

  decreases to - from

  if from < to {
    steady_stretch(trace, client, from, to - 1)
    prove earned(trace, client, to - 1) == rate
  }
}

// So a stretch like that can only have a new peak at its end.
pub proof fn steady_peak(trace: Trace, client: Int, side: Side, from: Int, to: Int) {
  require start_of(trace) <= from <= to
  require every tick in from..to { states_at(trace, tick) == states_at(trace, from) }

  spec earlier = peak_time(trace, client, side, from)
  spec is_further = distance_at(trace, client, side, to) > distance_at(trace, client, side, earlier)
  claim peak_time(trace, client, side, to) == if is_further { to } else { earlier }

  decreases to - from

  if from < to {
    steady_peak(trace, client, side, from, to - 1)
    steady_stretch(trace, client, from, to - 1)
    steady_stretch(trace, client, from, to)
    spec cost = if is_served(trace, client, from) { parts_per_tick(trace) } else { 0 }
    spec slope = earned(trace, client, from) - cost
    prove lag_at(trace, client, to - 1) == lag_at(trace, client, from) + (to - 1 - from) * slope
  }
}

// Returns the highest priority of a task with work.
pub spec fn top_of(trace: Trace, states: [State]) -> Int {
  top_of_first(trace, states, states.size) else 0
}

spec fn top_of_first(trace: Trace, states: [State], count: Int) -> Int? {
  claim every task in 0..count {
    if has_work_in(states, task) { result is some(top) and priority_of(trace, task) <= top }
  }

  claim if result is some(top) {
    any task in 0..count {
      has_work_in(states, task) and priority_of(trace, task) == top
    }
  }

  if count <= 0 { return none }
  top = top_of_first(trace, states, count - 1)
  if not has_work_in(states, count - 1) { return top }
  max(top else priority_of(trace, count - 1), priority_of(trace, count - 1))
}

proof fn someone_shares(trace: Trace, states: [State], running: Int) {
  require is_valid_roster(trace.clients, trace.tasks)
  require states.size == trace.tasks.size and has_work_in(states, running)
  claim total_stake(trace, states) > 0

  spec top = top_of(trace, states)
  prove top_of_first(trace, states, states.size) == top
  prove every task in 0..states.size {
    if has_work_in(states, task) and priority_of(trace, task) == top {
      total_stake(trace, states) > 0
    }
  }
}

// What one tick adds to the entitlements and the service of the first `count` clients.
proof fn totals_after_tick(trace: Trace, tick: Int, count: Int) {
  require start_of(trace) <= tick and 0 <= count

  spec clients = range_list(0, count)
  spec states = states_at(trace, tick)
  spec total = total_stake(trace, states)
  spec each = if running_at(trace, tick) is none or total <= 0 {
    0
  } else {
    parts_per_tick(trace) / total
  }

  spec is_given = running_at(trace, tick) is some(task) and 0 <= owner_of(trace, task) < count
  claim clients.sum(client => entitlement_at(trace, client, tick + 1))
    == clients.sum(client => entitlement_at(trace, client, tick))
      + each * clients.sum(client => stake(trace, states, client))
  claim clients.sum(client => service_at(trace, client, tick + 1))
    == clients.sum(client => service_at(trace, client, tick)) + Int(is_given)

  if count > 0 {
    totals_after_tick(trace, tick, count - 1)
    steady_stretch(trace, count - 1, tick, tick + 1)
  }
}
