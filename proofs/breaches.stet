// The invariants and lemmas that the proofs about breaches use.

part of breaches

spec fn are_by_start(breaches: [Breach]) -> Bool {
  every j, later in breaches {
    every i in 0..j { breaches[i].span.start < later.span.start }
  }
}

spec fn lists_all_of(trace: Trace, promise: Promise, breaches: [Breach], client: Int) -> Bool {
  every last in start_of(trace)..=end_of(trace) {
    if ends_breach(trace, promise, client, last) {
      any breach in breaches {
        breach.client == trace.clients.get(client)?.name
          and breach.span.start == spell_start(trace, client, last)
      }
    }
  }
}

// Returns true if these are one client's breaches, in order of time.
spec fn are_found_for(trace: Trace, promise: Promise, breaches: [Breach], client: Int) -> Bool {
  (every breach in breaches {
    breach.client == trace.clients.get(client)?.name and breach.breaks(trace, promise)
  })
    and are_by_start(breaches)
    and lists_all_of(trace, promise, breaches, client)
}

// Returns true if these are the breaches of the first `count` clients, by client and then by time.
spec fn are_found(trace: Trace, promise: Promise, breaches: [Breach], count: Int) -> Bool {
  opaque

  (every breach in breaches {
    breach.breaks(trace, promise) and client_named(trace.clients, breach.client) < count
  })
    and (every j, later in breaches {
      every i in 0..j { is_found_before(trace, breaches[i], later) }
    })
    and every client in 0..count { lists_all_of(trace, promise, breaches, client) }
}

spec fn is_found_before(trace: Trace, a: Breach, b: Breach) -> Bool {
  (client_named(trace.clients, a.client), a.span.start)
    < (client_named(trace.clients, b.client), b.span.start)
}

proof fn found_after_client(
  trace: Trace,
  promise: Promise,
  earlier: [Breach],
  client: Int,
  own: [Breach],
) {
  require is_valid_roster(trace.clients, trace.tasks) and 0 <= client < trace.clients.size
  require are_found(trace, promise, earlier, client) and are_found_for(trace, promise, own, client)
  claim are_found(trace, promise, earlier + own, client + 1)
}

proof fn found_in_any_order(trace: Trace, promise: Promise, found: [Breach], sorted: [Breach]) {
  require are_found(trace, promise, found, trace.clients.size) and is_permutation(sorted, found)
  claim are_breaches(trace, promise, sorted)
}

// A spell starts after the one before it is over.
proof fn spells_are_apart(trace: Trace, client: Int, spells: [Spell]) {
  require are_spells_before(trace, client, spells, end_of(trace) + 1)
  claim every j in 0..spells.size {
    every i in 0..j { spells[i].rise.start < spells[j].rise.start }
  }
}

proof fn exceeds_in_parts(peak: Fraction, parts: Int, ticks: Int, per_tick: Int) {
  require per_tick > 0 and peak.is_ratio(parts, per_tick) and parts > ticks * per_tick
  claim peak.numerator.value() > ticks * peak.denominator.value()
}

proof fn rise_of_spell(trace: Trace, client: Int, spell: Spell) {
  require spell.is_true_of(trace, client)
  claim start_of(trace) <= spell.rise.start < spell.rise.end <= end_of(trace)
  claim spell.peak.amount == excess(trace, client, spell.rise.start, spell.rise.end)

  shortfall_is_excess(trace, client, spell.rise.start, spell.rise.end)
}

spec fn Breach.has_times_of(self, spell: Spell) -> Bool {
  spell.rise == @span
    and if spell.has_caught_up { @caught_up == spell.end } else { @caught_up is none }
}

proof fn true_if_matched(breach: Breach, trace: Trace, spells: [Spell]) {
  spec client = client_named(trace.clients, breach.client)

  require client >= 0 and are_spells_before(trace, client, spells, end_of(trace) + 1)

  claim breach.is_true_of(trace)
    == (breach.has_true_peak(trace) and any spell in spells { breach.has_times_of(spell) })

  prove every spell in spells {
    (breach.has_times_of(spell) and breach.has_true_peak(trace))
      == breach.is_spell_until(trace, client, spell.last())
  } by {
    rise_of_spell(trace, client, spell)
  }
}

proof fn breaches_are_ordered(breaches: [Breach]) { claim is_strict_weak_order(breaches, is_worse) }

proof fn ranked_by_stable_sort(trace: Trace, promise: Promise, found: [Breach], sorted: [Breach]) {
  require are_found(trace, promise, found, trace.clients.size)
  require sorted.sorted(is_worse) and keeps_ties(sorted, found, is_worse)
  claim are_ranked(trace, sorted)
}
