// The invariants and lemmas that the proofs about breaches use.

part of breaches

spec fn are_by_start(breaches: [Breach]) -> Bool {
  every j, later in breaches {
    every i in 0..j { breaches[i].span.start < later.span.start }
  }
}

spec fn lists_all_of(trace: Trace, promise: Promise, breaches: [Breach], client: Int) -> Bool {
  every last in start_of(trace)..=end_of(trace) {
    if ends_breach(trace, promise, client, last) {
      any breach in breaches {
        breach.client == trace.clients.get(client)?.name
          and breach.span.start == spell_start(trace, client, last)
      }
    }
  }
}

// Returns true if these are one client's breaches, in order of time.
spec fn are_found_for(trace: Trace, promise: Promise, breaches: [Breach], client: Int) -> Bool {
  (every breach in breaches {
    breach.client == trace.clients.get(client)?.name and breach.breaks(trace, promise)
  })
    and are_by_start(breaches)
    and lists_all_of(trace, promise, breaches, client)
}

// Returns true if these are the breaches of the first `count` clients, by client and then by time.
spec fn are_found(trace: Trace, promise: Promise, breaches: [Breach], count: Int) -> Bool {
  opaque

  (every breach in breaches {
    breach.breaks(trace, promise) and client_named(trace.clients, breach.client) < count
  })
    and (every j, later in breaches {
      every i in 0..j { is_found_before(trace, breaches[i], later) }
    })
    and every client in 0..count { lists_all_of(trace, promise, breaches, client) }
}

spec fn is_found_before(trace: Trace, a: Breach, b: Breach) -> Bool {
  (client_named(trace.clients, a.client), a.span.start)
    < (client_named(trace.clients, b.client), b.span.start)
}

proof fn found_after_client(
  trace: Trace,
  promise: Promise,
  earlier: [Breach],
  client: Int,
  own: [Breach],
) {
  require is_valid_roster(trace.clients, trace.tasks) and 0 <= client < trace.clients.size
  require are_found(trace, promise, earlier, client) and are_found_for(trace, promise, own, client)
  claim are_found(trace, promise, earlier + own, client + 1)
}

proof fn found_in_any_order(trace: Trace, promise: Promise, found: [Breach], sorted: [Breach]) {
  require are_found(trace, promise, found, trace.clients.size) and is_permutation(sorted, found)
  claim are_breaches(trace, promise, sorted)
}

proof fn exceeds_in_parts(peak: Fraction, parts: Int, ticks: Int, per_tick: Int) {
  require per_tick > 0 and peak.is_ratio(parts, per_tick) and parts > ticks * per_tick
  claim peak.numerator.value() > ticks * peak.denominator.value()
}

proof fn breaches_are_ordered(breaches: [Breach]) { claim is_strict_weak_order(breaches, is_worse) }

proof fn ranked_by_stable_sort(trace: Trace, promise: Promise, found: [Breach], sorted: [Breach]) {
  require are_found(trace, promise, found, trace.clients.size)
  require sorted.sorted(is_worse) and keeps_ties(sorted, found, is_worse)
  claim are_ranked(trace, sorted)
}

// A breach's peak is what its client's entitlement exceeded its service by, in its span.
pub proof fn peak_is_excess(trace: Trace, breach: Breach) {
  require breach.is_true_of(trace)

  spec client = client_named(trace.clients, breach.client)
  spec peak = shortfall_at(trace, client, breach.span.end)
  claim 0 <= client < trace.clients.size
    and start_of(trace) <= breach.span.start < breach.span.end <= end_of(trace)
  claim breach.peak.is_ratio(peak, parts_per_tick(trace))
    and peak == excess(trace, client, breach.span.start, breach.span.end)

  prove every last in start_of(trace)..=end_of(trace) {
    if breach.is_spell_until(trace, client, last) {
      start_of(trace) <= breach.span.start < breach.span.end <= end_of(trace)
        and breach.peak.is_ratio(peak, parts_per_tick(trace))
        and peak == excess(trace, client, breach.span.start, breach.span.end)
    }
  } by {
    shortfall_is_excess(trace, client, breach.span.start, breach.span.end)
  }
}
