// The lemmas that the proofs about a verdict use.

part of verdict

proof fn worst_is_a_peak(trace: Trace, client: Int, spells: [Spell]) {
  require start_of(trace) <= end_of(trace)
    and are_spells_before(trace, client, spells, end_of(trace) + 1)
  claim highest_of(spells) == worst_shortfall(trace, client, end_of(trace))

  prove every spell in spells {
    spell.peak.amount <= worst_shortfall(trace, client, end_of(trace))
  }

  spec time = worst_time(trace, client, end_of(trace))
  if shortfall_at(trace, client, time) > 0 {
    spec last = last_of_spell(trace, client, time)
    prove any spell in spells { spell.last() == last }
  }
}

proof fn kept_without_breaches(trace: Trace, promise: Promise, breaches: [Breach]) {
  require start_of(trace) <= end_of(trace) and promise.is_well_formed(trace.clients)
  require are_breaches(trace, promise, breaches)
  claim breaches.is_empty() == keeps_shortfalls(trace, promise)

  if breaches.first() is some(breach) {
    breach_is_unkept(trace, promise, breach)
  } else {
    prove every client, listed in trace.clients {
      if promise.limit_of(listed.name) is some(limit) {
        worst_shortfall(trace, client, end_of(trace)) <= limit * parts_per_tick(trace)
      }
    } by {
      prove (promise.limit_of(listed.name) else 0) >= 0
      spec time = worst_time(trace, client, end_of(trace))
      if shortfall_at(trace, client, time) > 0 {
        spec last = last_of_spell(trace, client, time)
        prove ends_spell(trace, client, last)
          and shortfall_at(trace, client, time) <= peak_so_far(trace, client, last)
        prove not ends_breach(trace, promise, client, last)
      }
    }
  }
}

proof fn breach_is_unkept(trace: Trace, promise: Promise, breach: Breach) {
  require breach.breaks(trace, promise)
  claim not keeps_shortfalls(trace, promise)

  spec client = client_named(trace.clients, breach.client)
  peak_is_excess(trace, breach)
  prove shortfall_at(trace, client, breach.span.end) > breach.limit * parts_per_tick(trace)
}
