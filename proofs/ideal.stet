// Lemmas about the ideal.

part of ideal

// A tick can be divided exactly among the clients that are sharing.
pub proof fn tick_divides(trace: Trace, states: [State]) {
  require every client in trace.clients { client.weight >= 1 }

  spec total = total_stake(trace, states)

  require total > 0

  claim parts_per_tick(trace) / total * total == parts_per_tick(trace)

  first_stakes_fit(trace, states, trace.clients.size)
  divides_factorial(total, total_weight(trace.clients))
}

proof fn first_stakes_fit(trace: Trace, states: [State], count: Int) {
  require 0 <= count <= trace.clients.size and every client in trace.clients { client.weight >= 1 }
  claim range_list(0, count).sum(client => stake(trace, states, client))
    <= total_weight(trace.clients[..count])

  if count > 0 { first_stakes_fit(trace, states, count - 1) }
}

proof fn divides_factorial(divisor: Int, n: Int) {
  require 1 <= divisor <= n
  claim factorial(n) / divisor * divisor == factorial(n)

  if divisor < n {
    divides_factorial(divisor, n - 1)
    divides_multiple(divisor, n * (factorial(n - 1) / divisor), factorial(n))
  } else {
    divides_multiple(divisor, factorial(n - 1), factorial(n))
  }
}

proof fn divides_multiple(divisor: Int, quotient: Int, product: Int) {
  require divisor > 0 and product == quotient * divisor
  claim product / divisor == quotient
}

// While the states don't change, a lag moves in a straight line, so it's at its worst at one end.
pub proof fn steady_stretch(trace: Trace, client: Int, from: Int, to: Int) {
  require start_of(trace) <= from <= to
  require every tick in from..to { states_at(trace, tick) == states_at(trace, from) }

  spec rate = earned(trace, client, from)
  spec served = if is_served(trace, client, from) { to - from } else { 0 }
  claim entitlement_at(trace, client, to)
    == entitlement_at(trace, client, from) + (to - from) * rate
  claim service_at(trace, client, to) == service_at(trace, client, from) + served
  claim worst_lag_at(trace, client, to)
    == max(worst_lag_at(trace, client, from), lag_at(trace, client, to))

  decreases to - from

  if from < to {
    steady_stretch(trace, client, from, to - 1)
    prove states_at(trace, to - 1) == states_at(trace, from)
    prove earned(trace, client, to - 1) == rate
    prove is_served(trace, client, to - 1) == is_served(trace, client, from)
    prove entitlement_at(trace, client, to) == entitlement_at(trace, client, to - 1) + rate
    prove service_at(trace, client, to) == service_at(trace, client, from) + served
    spec slope = rate - if is_served(trace, client, from) { parts_per_tick(trace) } else { 0 }
    prove lag_at(trace, client, to) == lag_at(trace, client, to - 1) + slope
    prove lag_at(trace, client, to - 1) == lag_at(trace, client, from) + (to - 1 - from) * slope
    prove lag_at(trace, client, to - 1)
      <= max(lag_at(trace, client, from), lag_at(trace, client, to))
  }
}
