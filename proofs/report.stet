// The lemmas that the report's proofs use.

part of report

proof fn clients_add_up(trace: Trace, clients: [ClientReport]) {
  require is_valid_roster(trace.clients, trace.tasks) and start_of(trace) <= end_of(trace)
  require are_clients(trace, clients)

  spec parts = parts_per_tick(trace)
  claim adds_up(clients, parts)

  prove every i, client in clients {
    client.entitlement.in_parts(parts) == entitlement_at(trace, i, end_of(trace))
  }

  entitlements_add_up(trace, end_of(trace))
  prove clients.sum(client => client.entitlement.in_parts(parts))
    == range_list(0, clients.size).sum(i => entitlement_at(trace, i, end_of(trace)))
  prove clients.sum(client => client.service)
    == range_list(0, clients.size).sum(i => service_at(trace, i, end_of(trace)))
}

proof fn lags_are_ordered(clients: [ClientReport]) {
  claim is_strict_weak_order(clients, fell_further)
}
