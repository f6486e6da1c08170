// The invariants and lemmas that the proofs about an explanation use.

part of explanation

// A spell starts after the one before it is over.
proof fn spells_are_apart(trace: Trace, client: Int, spells: [Spell]) {
  require are_spells_before(trace, client, spells, end_of(trace) + 1)
  claim every j in 0..spells.size {
    every i in 0..j { spells[i].rise.start < spells[j].rise.start }
  }
}

proof fn rise_of_spell(trace: Trace, client: Int, spell: Spell) {
  require spell.is_true_of(trace, client)
  claim start_of(trace) <= spell.rise.start < spell.rise.end <= end_of(trace)
  claim spell.peak.amount == excess(trace, client, spell.rise.start, spell.rise.end)

  shortfall_is_excess(trace, client, spell.rise.start, spell.rise.end)
}

spec fn has_times_of(breach: Breach, spell: Spell) -> Bool {
  spell.rise == breach.span
    and if spell.has_caught_up { breach.caught_up == spell.end } else { breach.caught_up is none }
}

proof fn true_if_matched(breach: Breach, trace: Trace, spells: [Spell]) {
  spec client = client_named(trace.clients, breach.client)

  require client >= 0 and are_spells_before(trace, client, spells, end_of(trace) + 1)

  claim breach.is_true_of(trace)
    == (breach.has_true_peak(trace) and any spell in spells { has_times_of(breach, spell) })

  prove every spell in spells {
    (has_times_of(breach, spell) and breach.has_true_peak(trace))
      == breach.is_spell_until(trace, client, spell.last())
  } by {
    rise_of_spell(trace, client, spell)
  }
}

proof fn equal_in_parts(a: Fraction, b: Fraction, parts: Int, per_tick: Int) {
  require per_tick > 0 and a.is_ratio(parts, per_tick)
  claim b.is_ratio(parts, per_tick) == (not a.exceeds(b) and not b.exceeds(a))
}

// What the first `count` clients gained in all, leaving out the breach's own.
spec fn gained_by_others(trace: Trace, breach: Breach, count: Int) -> Int {
  own = client_named(trace.clients, breach.client)
  gained_by_first(trace, breach, count)
    - if 0 <= own < count { gain_in(trace, breach, own) } else { 0 }
}

spec fn gained_by_first(trace: Trace, breach: Breach, count: Int) -> Int {
  range_list(0, count).sum(client => gain_in(trace, breach, client))
}

// Returns true if these are the gains of the first `count` clients, in their order.
spec fn are_first_gains(trace: Trace, breach: Breach, gains: [Gain], count: Int) -> Bool {
  opaque

  (every gain in gains {
    gain.is_true_of(trace, breach) and client_named(trace.clients, gain.client) < count
  })
    and (every j, later in gains {
      every i in 0..j {
        client_named(trace.clients, gains[i].client) < client_named(trace.clients, later.client)
      }
    })
    and gains.sum(gain => gain.amount.in_parts(parts_per_tick(trace)))
      == gained_by_others(trace, breach, count)
    and every client in 0..min(count, trace.clients.size) {
      name = trace.clients[client].name
      name == breach.client
        or gain_in(trace, breach, client) == 0
        or any gain in gains { gain.client == name }
    }
}

proof fn gains_after_client(trace: Trace, breach: Breach, gains: [Gain], client: Int, gain: Gain) {
  require is_valid_roster(trace.clients, trace.tasks)
    and trace.clients.get(client)?.name == gain.client
  require are_first_gains(trace, breach, gains, client)
  require gain.amount.is_ratio(gain_in(trace, breach, client), parts_per_tick(trace))

  spec is_listed = gain.client != breach.client and gain.amount.numerator.value() != 0
  claim if is_listed { are_first_gains(trace, breach, gains + [gain], client + 1) }
  claim if not is_listed { are_first_gains(trace, breach, gains, client + 1) }

  prove client_named(trace.clients, gain.client) == client
  prove (gain.client == breach.client) == (client_named(trace.clients, breach.client) == client)
  prove gain.amount.in_parts(parts_per_tick(trace)) == gain_in(trace, breach, client)
  prove (gain.amount.numerator.value() == 0) == (gain_in(trace, breach, client) == 0)
  prove gained_by_first(trace, breach, client + 1)
    == gained_by_first(trace, breach, client) + gain_in(trace, breach, client)
  prove (gains + [gain])[gains.size] == gain
}

proof fn gains_after_zeros(trace: Trace, breach: Breach, gains: [Gain], from: Int, to: Int) {
  require 0 <= from <= to and are_first_gains(trace, breach, gains, from)
  require every client in from..to { gain_in(trace, breach, client) == 0 }
  claim are_first_gains(trace, breach, gains, to)

  decreases to - from

  if from < to { gains_after_zeros(trace, breach, gains, from, to - 1) }
}

proof fn gains_in_any_order(trace: Trace, breach: Breach, found: [Gain], sorted: [Gain]) {
  spec parts = parts_per_tick(trace)

  require is_valid_roster(trace.clients, trace.tasks) and breach.is_true_of(trace)
  require are_first_gains(trace, breach, found, trace.clients.size)
    and is_permutation(sorted, found)

  claim are_gains(trace, breach, sorted)
  claim breach.peak.is_ratio(sorted.sum(gain => gain.amount.in_parts(parts)), parts)

  peak_is_excess(trace, breach)

  // The gains add up to the fall in the total lag, from the stretch's start to its end.
  gains_are_totals(trace, breach, trace.clients.size)
  entitlements_add_up(trace, breach.span.start)  // The total lag is 0 at the start.
  entitlements_add_up(trace, breach.span.end)    // It's 0 at the end too.
  prove gained_by_first(trace, breach, trace.clients.size) == 0
  permutation_sum(sorted, found, gain => gain.amount.in_parts(parts))
}

spec fn total_lag(trace: Trace, count: Int, now: Int) -> Int {
  clients = range_list(0, count)
  clients.sum(client => entitlement_at(trace, client, now))
    - clients.sum(client => service_at(trace, client, now)) * parts_per_tick(trace)
}

proof fn gains_are_totals(trace: Trace, breach: Breach, count: Int) {
  require count >= 0
  claim gained_by_first(trace, breach, count)
    == total_lag(trace, count, breach.span.start) - total_lag(trace, count, breach.span.end)

  if count > 0 { gains_are_totals(trace, breach, count - 1) }
}

proof fn gains_are_ordered(gains: [Gain]) { claim is_strict_weak_order(gains, gained_more) }

proof fn largest_first_by_stable_sort(trace: Trace, breach: Breach, found: [Gain], sorted: [Gain]) {
  require are_first_gains(trace, breach, found, trace.clients.size)
  require sorted.sorted(gained_more) and keeps_ties(sorted, found, gained_more)
  claim are_largest_first(trace, sorted)
}
