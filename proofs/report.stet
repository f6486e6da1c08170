// The lemmas that the report's proofs use.

part of report

proof fn clients_add_up(trace: Trace, clients: [ClientReport]) {
  require is_valid_roster(trace.clients, trace.tasks) and start_of(trace) <= end_of(trace)
  require are_clients(trace, clients)

  spec parts = parts_per_tick(trace)
  claim adds_up(clients, parts)

  prove every i, client in clients {
    client.entitlement.in_parts(parts) == entitlement_at(trace, i, end_of(trace))
  } by {
    exact_parts(client.entitlement, entitlement_at(trace, i, end_of(trace)), parts)
  }

  entitlements_add_up(trace, end_of(trace))
  prove clients.sum(client => client.entitlement.in_parts(parts))
    == range_list(0, clients.size).sum(i => entitlement_at(trace, i, end_of(trace)))
  prove clients.sum(client => client.service)
    == range_list(0, clients.size).sum(i => service_at(trace, i, end_of(trace)))
}

proof fn exact_parts(amount: Fraction, count: Int, parts: Int) {
  require amount.is_ratio(count, parts)
  claim amount.in_parts(parts) == count
}

proof fn lags_are_ordered(clients: [ClientReport]) {
  claim is_strict_weak_order(clients, fell_further)

  prove every a in clients {
    every b in clients {
      every c in clients {
        not fell_further(a, c) or fell_further(a, b) or fell_further(b, c)
      }
    }
  } by {
    splits_order(a.worst_lag.amount, b.worst_lag.amount, c.worst_lag.amount)
  }
}

proof fn splits_order(a: Fraction, b: Fraction, c: Fraction) {
  claim not a.exceeds(c) or a.exceeds(b) or b.exceeds(c)

  spec under_a = a.denominator.value()
  spec under_b = b.denominator.value()
  spec under_c = c.denominator.value()
  spec over_a = a.numerator.value() * under_b * under_c
  spec over_b = b.numerator.value() * under_a * under_c
  spec over_c = c.numerator.value() * under_a * under_b
  prove a.exceeds(b) == (over_a > over_b)
  prove b.exceeds(c) == (over_b > over_c)
  prove a.exceeds(c) == (over_a > over_c)
}
