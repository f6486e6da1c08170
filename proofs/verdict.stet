// The invariants and lemmas that the proofs about a verdict use.

part of verdict

proof fn worst_is_a_peak(trace: Trace, client: Int, spells: [Spell]) {
  require start_of(trace) <= end_of(trace)
    and are_spells_before(trace, client, spells, end_of(trace) + 1)
  claim highest_of(spells) == worst_shortfall(trace, client, end_of(trace))

  prove every spell in spells {
    spell.peak.amount <= worst_shortfall(trace, client, end_of(trace))
  }

  spec time = worst_time(trace, client, end_of(trace))
  if shortfall_at(trace, client, time) > 0 {
    spec last = last_of_spell(trace, client, time)
    prove any spell in spells { spell.last() == last }
  }
}

proof fn equal_in_parts(a: Fraction, b: Fraction, parts: Int, per_tick: Int) {
  require per_tick > 0 and a.is_ratio(parts, per_tick)
  claim b.is_ratio(parts, per_tick) == (not a.exceeds(b) and not b.exceeds(a))
}

proof fn kept_without_breaches(trace: Trace, promise: Promise, breaches: [Breach]) {
  require start_of(trace) <= end_of(trace) and promise.is_well_formed(trace.clients)
  require are_breaches(trace, promise, breaches)
  claim breaches.is_empty() == keeps_shortfalls(trace, promise)

  if breaches.first() is some(breach) {
    breach_is_unkept(trace, promise, breach)
  } else {
    prove every client, listed in trace.clients {
      if promise.limit_of(listed.name) is some(limit) {
        worst_shortfall(trace, client, end_of(trace)) <= limit * parts_per_tick(trace)
      }
    } by {
      prove (promise.limit_of(listed.name) else 0) >= 0
      spec time = worst_time(trace, client, end_of(trace))
      if shortfall_at(trace, client, time) > 0 {
        spec last = last_of_spell(trace, client, time)
        prove ends_spell(trace, client, last)
          and shortfall_at(trace, client, time) <= peak_so_far(trace, client, last)
        prove not ends_breach(trace, promise, client, last)
      }
    }
  }
}

proof fn breach_is_unkept(trace: Trace, promise: Promise, breach: Breach) {
  require breach.breaks(trace, promise)
  claim not keeps_shortfalls(trace, promise)

  spec client = client_named(trace.clients, breach.client)
  peak_is_excess(trace, breach)
  prove shortfall_at(trace, client, breach.span.end) > breach.limit * parts_per_tick(trace)
}

proof fn peak_is_excess(trace: Trace, breach: Breach) {
  require breach.is_true_of(trace)

  spec client = client_named(trace.clients, breach.client)
  spec peak = shortfall_at(trace, client, breach.span.end)
  claim 0 <= client < trace.clients.size
    and start_of(trace) <= breach.span.start < breach.span.end <= end_of(trace)
  claim breach.peak.is_ratio(peak, parts_per_tick(trace))
    and peak == -gain_in(trace, breach, client)

  prove every last in start_of(trace)..=end_of(trace) {
    if breach.is_spell_until(trace, client, last) {
      start_of(trace) <= breach.span.start < breach.span.end <= end_of(trace)
        and breach.peak.is_ratio(peak, parts_per_tick(trace))
        and peak == -gain_in(trace, breach, client)
    }
  } by {
    shortfall_is_excess(trace, client, breach.span.start, breach.span.end)
  }
}

// What the first `count` clients gained in all, leaving out the breach's own.
spec fn gained_by_others(trace: Trace, breach: Breach, count: Int) -> Int {
  own = client_named(trace.clients, breach.client)
  gained_by_first(trace, breach, count)
    - if 0 <= own < count { gain_in(trace, breach, own) } else { 0 }
}

spec fn gained_by_first(trace: Trace, breach: Breach, count: Int) -> Int {
  range_list(0, count).sum(client => gain_in(trace, breach, client))
}

// Returns true if these are the gains of the first `count` clients, in their order.
spec fn are_first_gains(trace: Trace, breach: Breach, gains: [Gain], count: Int) -> Bool {
  opaque

  (every gain in gains {
    gain.is_true_of(trace, breach) and client_named(trace.clients, gain.client) < count
  })
    and (every j, later in gains {
      every i in 0..j {
        client_named(trace.clients, gains[i].client) < client_named(trace.clients, later.client)
      }
    })
    and gains.sum(gain => gain.amount.in_parts(parts_per_tick(trace)))
      == gained_by_others(trace, breach, count)
    and every client in 0..min(count, trace.clients.size) {
      name = trace.clients[client].name
      name == breach.client
        or gain_in(trace, breach, client) == 0
        or any gain in gains { gain.client == name }
    }
}

proof fn gains_after_client(trace: Trace, breach: Breach, gains: [Gain], client: Int, gain: Gain) {
  require is_valid_roster(trace.clients, trace.tasks)
    and trace.clients.get(client)?.name == gain.client
  require are_first_gains(trace, breach, gains, client)
  require gain.amount.is_ratio(gain_in(trace, breach, client), parts_per_tick(trace))

  spec is_listed = gain.client != breach.client and gain.amount.numerator.value() != 0
  claim if is_listed { are_first_gains(trace, breach, gains + [gain], client + 1) }
  claim if not is_listed { are_first_gains(trace, breach, gains, client + 1) }

  prove client_named(trace.clients, gain.client) == client
  prove (gain.client == breach.client) == (client_named(trace.clients, breach.client) == client)
  prove gain.amount.in_parts(parts_per_tick(trace)) == gain_in(trace, breach, client)
  prove (gain.amount.numerator.value() == 0) == (gain_in(trace, breach, client) == 0)
  prove gained_by_first(trace, breach, client + 1)
    == gained_by_first(trace, breach, client) + gain_in(trace, breach, client)
  prove (gains + [gain])[gains.size] == gain
}

proof fn gains_after_zeros(trace: Trace, breach: Breach, gains: [Gain], from: Int, to: Int) {
  require 0 <= from <= to and are_first_gains(trace, breach, gains, from)
  require every client in from..to { gain_in(trace, breach, client) == 0 }
  claim are_first_gains(trace, breach, gains, to)

  decreases to - from

  if from < to { gains_after_zeros(trace, breach, gains, from, to - 1) }
}

proof fn gains_in_any_order(trace: Trace, breach: Breach, found: [Gain], sorted: [Gain]) {
  spec parts = parts_per_tick(trace)

  require is_valid_roster(trace.clients, trace.tasks) and breach.is_true_of(trace)
  require are_first_gains(trace, breach, found, trace.clients.size)
    and is_permutation(sorted, found)

  claim are_gains(trace, breach, sorted)
  claim breach.peak.is_ratio(sorted.sum(gain => gain.amount.in_parts(parts)), parts)

  peak_is_excess(trace, breach)
  entitlements_add_up(trace, breach.span.start)
  entitlements_add_up(trace, breach.span.end)  // This is the other end that's meant below.
  gains_are_totals(trace, breach, trace.clients.size)

  // All of the gains add up to 0, since the entitlements add up to the service at both ends.
  prove gained_by_first(trace, breach, trace.clients.size) == 0
  permutation_sum(sorted, found, gain => gain.amount.in_parts(parts))
}

spec fn total_lag(trace: Trace, count: Int, now: Int) -> Int {
  clients = range_list(0, count)
  clients.sum(client => entitlement_at(trace, client, now))
    - clients.sum(client => service_at(trace, client, now)) * parts_per_tick(trace)
}

proof fn gains_are_totals(trace: Trace, breach: Breach, count: Int) {
  require count >= 0
  claim gained_by_first(trace, breach, count)
    == total_lag(trace, count, breach.span.start) - total_lag(trace, count, breach.span.end)

  if count > 0 { gains_are_totals(trace, breach, count - 1) }
}

proof fn gains_are_ordered(gains: [Gain]) { claim is_strict_weak_order(gains, gained_more) }

proof fn largest_first_by_stable_sort(trace: Trace, breach: Breach, found: [Gain], sorted: [Gain]) {
  require are_first_gains(trace, breach, found, trace.clients.size)
  require sorted.sorted(gained_more) and keeps_ties(sorted, found, gained_more)
  claim are_largest_first(trace, sorted)
}
