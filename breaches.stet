// Finds the spells that break a promise.

part proofs/breaches

import ./fraction { Fraction }
import ./ideal { parts_per_tick }
import ./meaning { client_named, end_of, is_valid_roster, start_of }
import ./promise { Promise }
import ./schedule { Schedule }
import ./shortfall {
  catches_up, ends_spell, excess, peak_so_far, shortfall_at, shortfall_is_excess, spell_peak,
  spell_start,
}
import ./span { Span, Ticks }
import ./spells { Spell, are_spells, are_spells_before, have_breach_peaks }
import ./trace { Trace }

// A spell whose peak is greater than its client's limit.
pub type Breach {
  pub readonly client: Text,
  pub readonly limit: Ticks,
  pub readonly peak: Fraction,

  // From the spell's start to the first time of its peak.
  pub readonly span: Span,

  // When service had brought the shortfall back to 0. It's none if the shortfall was cleared
  // instead, or the trace ended first.
  pub readonly caught_up: Int?,
}

pub Breach is Equal

// Returns true if this describes the client's spell that last has a shortfall at the time `last`.
pub spec fn Breach.is_spell_until(self, trace: Trace, client: Int, last: Int) -> Bool {
  ends_spell(trace, client, last)
    and @span.start == spell_start(trace, client, last)
    and @span.end == spell_peak(trace, client, last)
    and @peak.is_ratio(peak_so_far(trace, client, last), parts_per_tick(trace))
    and if catches_up(trace, client, last) { @caught_up == last + 1 } else { @caught_up is none }
}

// Returns true if the trace has this spell, whatever the limit.
pub spec fn Breach.is_true_of(self, trace: Trace) -> Bool {
  opaque

  client = client_named(trace.clients, @client)
  client >= 0
    and any last in start_of(trace)..=end_of(trace) { @is_spell_until(trace, client, last) }
}

// Returns true if its peak is what its client's entitlement exceeded its service by, in its span.
pub spec fn Breach.has_true_peak(self, trace: Trace) -> Bool {
  client = client_named(trace.clients, @client)
  @peak.is_ratio(excess(trace, client, @span.start, @span.end), parts_per_tick(trace))
}

pub spec fn Breach.breaks(self, trace: Trace, promise: Promise) -> Bool {
  @is_true_of(trace)
    and promise.limit_of(@client) == @limit
    and @peak.numerator.value() > @limit * @peak.denominator.value()
}

// Returns true if a spell that's over its client's limit last has a shortfall at this time.
pub spec fn ends_breach(trace: Trace, promise: Promise, client: Int, last: Int) -> Bool {
  trace.clients.get(client) is some(listed)
    and promise.limit_of(listed.name) is some(limit)
    and ends_spell(trace, client, last)
    and peak_so_far(trace, client, last) > limit * parts_per_tick(trace)
}

// Returns true if these are all of the spells that break the promise, each once.
pub spec fn are_breaches(trace: Trace, promise: Promise, breaches: [Breach]) -> Bool {
  (every breach in breaches { breach.breaks(trace, promise) })
    and breaches.all_distinct(breach => (breach.client, breach.span.start))
    and every client, listed in trace.clients {
      every last in start_of(trace)..=end_of(trace) {
        if ends_breach(trace, promise, client, last) {
          any breach in breaches {
            breach.client == listed.name and breach.span.start == spell_start(trace, client, last)
          }
        }
      }
    }
}

// Returns the numerator of the peak less the limit, over the peak's own denominator.
spec fn Breach.overrun(self) -> Int { @peak.numerator.value() - @limit * @peak.denominator.value() }

spec fn is_further_over(a: Breach, b: Breach) -> Bool {
  a.overrun() * b.peak.denominator.value() > b.overrun() * a.peak.denominator.value()
}

spec fn is_worse(a: Breach, b: Breach) -> Bool {
  is_further_over(a, b) or (not is_further_over(b, a) and a.span.start < b.span.start)
}

// Compares how far two breaches are over their limits.
fn compare_overruns(a: Breach, b: Breach) -> Int {
  claim (result > 0) == is_further_over(a, b) and (result < 0) == is_further_over(b, a)

  if a.limit == b.limit { return a.peak.compare(b.peak) }
  a.peak.sub_int(a.limit).compare(b.peak.sub_int(b.limit))
}

// Returns true if the furthest over its limit is first, then the earliest, and then the first
// client. The condition only leaves out fractions that are too large to multiply in memory.
pub spec fn are_ranked(trace: Trace, breaches: [Breach]) -> Bool {
  if every a in breaches {
    every b in breaches { compare_overruns(a, b) returns _ }
  } {
    every j, later in breaches {
      every i in 0..j {
        earlier = breaches[i]
        is_worse(earlier, later)
          or (not is_worse(later, earlier)
            and client_named(trace.clients, earlier.client)
              < client_named(trace.clients, later.client))
      }
    }
  }
}

// Returns the breaches, with the furthest over its limit first, then the earliest, and then in the
// order of the trace's clients.
pub fn find_breaches(
  schedule: Schedule,
  spells: [List<Spell>],
  limits: [Ticks?],
  promise: ProofOnly<Promise>,
) -> List<Breach> {
  spec trace = schedule.trace
  proved require are_spells(trace, spells) and limits.size == trace.clients.size
  proved require every i, limit in limits { limit == promise.limit_of(trace.clients[i].name) }
  proved require every i, own in spells { have_breach_peaks(own, limits[i], parts_per_tick(trace)) }
  claim are_breaches(trace, promise, result) and are_ranked(trace, result)

  var breaches = List<Breach>()
  for client, name in schedule.roster.client_names {
    invariant are_found(trace, promise, breaches, client)

    limit = limits[client] else {
      proof found_after_client(trace, promise, breaches, client, [])
      continue
    }

    own = breaches_of(name, limit, spells[client], schedule.trace, promise)
    proof found_after_client(trace, promise, breaches, client, own)
    breaches.append(own)
  }

  // The sort is stable, so breaches that tie stay in the order of their clients.
  spec unsorted = breaches
  proof breaches_are_ordered(unsorted)
  breaches.sort_with((a, b) => {
    order = compare_overruns(a, b)
    order > 0 or (order == 0 and a.span.start < b.span.start)
  })

  proof found_in_any_order(trace, promise, unsorted, breaches)
  prove if every a in breaches {
    every b in breaches { compare_overruns(a, b) returns _ }
  } {
    are_ranked(trace, breaches)
  } by {
    prove every a in unsorted {
      every b in unsorted { compare_overruns(a, b) returns _ }
    }

    prove breaches.sorted(is_worse) and keeps_ties(breaches, unsorted, is_worse)
    ranked_by_stable_sort(trace, promise, unsorted, breaches)
  }

  breaches
}

fn breaches_of(
  name: Str,
  limit: Ticks,
  spells: [Spell],
  trace: ProofOnly<Trace>,
  promise: ProofOnly<Promise>,
) -> List<Breach> {
  spec client = client_named(trace.clients, name)
  proved require client >= 0 and promise.limit_of(name) == limit
  proved require are_spells_before(trace, client, spells, end_of(trace) + 1)
  proved require have_breach_peaks(spells, limit, parts_per_tick(trace))
  claim are_found_for(trace, promise, result, client)

  var breaches = List<Breach>()
  for at, spell in spells {
    invariant are_by_start(breaches) and every breach in breaches {
      every later in at..spells.size { breach.span.start < spells[later].rise.start }
    }

    invariant every i in 0..at {
      if ends_breach(trace, promise, client, spells[i].last()) {
        any breach in breaches { breach.span.start == spells[i].rise.start }
      }
    }

    prove spell.is_true_of(trace, client)
    peak = spell.breach_peak else continue
    proof exceeds_in_parts(peak.value, spell.peak.amount, limit, parts_per_tick(trace))
    breach = Breach {
      client: name,
      limit,
      peak: peak.value,
      span: spell.rise,
      caught_up: spell.caught_up(),
    }

    breaches.push(breach)
  }

  breaches
}
