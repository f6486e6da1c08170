// Checks an audited trace against a promise.

part proofs/verdict

import ./breaches { Breach, are_breaches, are_ranked, ends_breach, find_breaches }
import ./fraction { Fraction }
import ./gains { Gains, find_gains }
import ./ideal { entitlement_at, entitlements_add_up, lag_at, parts_per_tick, service_at }
import ./meaning { client_named, end_of, is_valid_roster, start_of }
import ./priorities { Priorities }
import ./promise { BadPromise, Promise, shortfall_limits }
import ./report { Report }
import ./schedule { Schedule }
import ./sharers { Sharers }
import ./shortfall {
  ends_spell, excess, last_of_spell, peak_so_far, shortfall_at, shortfall_is_excess, spell_peak,
  spell_start, worst_shortfall, worst_time,
}
import ./span { Span, Ticks }
import ./spells { Findings, Spell, are_spells, are_spells_before, find_spells, highest_of }
import ./trace { Trace }
import ./waits { Wait }

pub data Shortfall { client: Text, amount: Fraction }

// A client's service less its entitlement, in some stretch. It's negative if the client lost time.
pub data Gain { client: Text, amount: Fraction }

// `explain` was given a breach that its verdict's trace doesn't have.
pub data UnknownBreach { client: Text, span: Span }

UnknownBreach is Shown {
  fn text(self) -> Text { "the breach of {@client} at {@span} is from another trace" }
}

pub type Verdict {
  // Each client's worst shortfall, in the trace's order, whatever the limits.
  pub readonly worst_shortfalls: List<Shortfall>,

  // The furthest over its limit is first, then the earliest, then the trace's order of clients.
  pub readonly breaches: List<Breach>,

  // The idle gaps that break their limit, with the longest first.
  pub readonly idle_gaps: List<Span>,

  // The waits that lost too much time to lower-priority work, with the one that lost most first.
  pub readonly inversions: List<Wait>,

  schedule: Frozen<Schedule>,
  priorities: Priorities,
  sharers: Sharers,

  // All of each client's spells, since `explain` may be given a breach of another promise.
  spells: List<List<Spell>>,
}
  claim @priorities.are_of(@schedule.trace) and @sharers.are_of(@schedule.value)
  claim are_spells(@schedule.trace, @spells)

// The trace that was checked. A verdict only keeps it for proofs.
pub spec fn Verdict.trace(self) -> Trace { @schedule.trace }

pub spec fn are_worst_shortfalls(trace: Trace, shortfalls: [Shortfall]) -> Bool {
  shortfalls.size == trace.clients.size and every client, worst in shortfalls {
    worst.client == trace.clients[client].name
      and worst.amount.is_ratio(
        worst_shortfall(trace, client, end_of(trace)),
        parts_per_tick(trace),
      )
  }
}

pub spec fn is_over(amount: Int, limit: Int?) -> Bool {
  limit is some(allowed) and amount > allowed
}

// Returns true if the verdict has just the report's idle gaps and waits that break their limits.
pub spec fn Verdict.has_delays_of(self, report: Report, promise: Promise) -> Bool {
  is_permutation(
    @idle_gaps,
    report.idle_gaps.filter(gap => is_over(gap.end - gap.start, promise.idle_gap)),
  )
    and is_permutation(
      @inversions,
      report.waits.filter(wait => is_over(wait.causes.lower_priority, promise.lower_priority)),
    )
}

// Returns true if no client's shortfall is ever over its limit. This says nothing of spells.
pub spec fn keeps_shortfalls(trace: Trace, promise: Promise) -> Bool {
  every client, listed in trace.clients {
    if promise.limit_of(listed.name) is some(limit) {
      worst_shortfall(trace, client, end_of(trace)) <= limit * parts_per_tick(trace)
    }
  }
}

pub spec fn keeps(report: Report, promise: Promise) -> Bool {
  keeps_shortfalls(report.trace(), promise)
    and (every gap in report.idle_gaps { not is_over(gap.end - gap.start, promise.idle_gap) })
    and every wait in report.waits {
      not is_over(wait.causes.lower_priority, promise.lower_priority)
    }
}

internal fn Verdict.new(report: Report, promise: Promise) -> Verdict fails BadPromise {
  spec trace = report.trace()
  claim succeeds == promise.is_well_formed(trace.clients)
  claim if fails fault { promise.has_fault(trace.clients, fault) }
  claim if succeeds {
    result.trace() == trace and are_worst_shortfalls(trace, result.worst_shortfalls)
  }

  claim if succeeds {
    are_breaches(trace, promise, result.breaches) and result.has_delays_of(report, promise)
  }

  claim if succeeds { are_ranked(trace, result.breaches) }
  claim if succeeds { result.is_kept() == keeps(report, promise) }

  schedule = report.schedule
  limits = shortfall_limits(promise, schedule.roster, schedule.trace)
  priorities = Priorities(schedule.value)
  found = find_spells(schedule.value, priorities, limits)
  breaches = find_breaches(schedule.value, found.spells, limits, proof_only(promise))
  proof kept_without_breaches(trace, promise, breaches)
  Verdict {
    worst_shortfalls: worst_shortfalls(schedule.value, found, proof_only(limits)),
    breaches,
    idle_gaps: long_idle_gaps(report, promise.idle_gap),
    inversions: long_inversions(report, promise.lower_priority),
    sharers: Sharers(schedule.value, priorities),
    schedule,
    priorities,
    spells: found.spells,
  }
}

// Returns true if nothing in the trace breaks the promise.
pub fn Verdict.is_kept(self) -> Bool {
  @breaches.is_empty() and @idle_gaps.is_empty() and @inversions.is_empty()
}

// Lists who got the time that a breach's client was owed: what each other client gained in the
// breach's stretch, unless that's 0. The largest is first, with ties in the trace's order.
pub fn Verdict.explain(self, breach: Breach) -> List<Gain> fails UnknownBreach {
  spec trace = @trace()
  spec parts = parts_per_tick(trace)
  claim succeeds == breach.is_true_of(trace)
  claim if succeeds {
    are_gains(trace, breach, result) and are_largest_first(trace, result)
  }

  claim if succeeds {
    breach.peak.is_ratio(result.sum(gain => gain.amount.in_parts(parts)), parts)
  }

  found = @replay(breach) else fail UnknownBreach { client: breach.client, span: breach.span }
  var gains = gains_of_others(@schedule.value, breach, found)
  spec unsorted = gains
  proof gains_are_ordered(unsorted)
  gains.sort_with((a, b) => a.amount.compare(b.amount) > 0)
  proof gains_in_any_order(trace, breach, unsorted, gains)
  prove if every a in gains {
    every b in gains { a.amount.compare(b.amount) returns _ }
  } {
    are_largest_first(trace, gains)
  } by {
    prove every a in unsorted {
      every b in unsorted { a.amount.compare(b.amount) returns _ }
    }

    prove gains.sorted(gained_more) and keeps_ties(gains, unsorted, gained_more)
    largest_first_by_stable_sort(trace, breach, unsorted, gains)
  }

  gains
}

// Returns the parts by which a client's service exceeded its entitlement in a breach's stretch.
pub spec fn gain_in(trace: Trace, breach: Breach, client: Int) -> Int {
  -excess(trace, client, breach.span.start, breach.span.end)
}

pub spec fn Gain.is_true_of(self, trace: Trace, breach: Breach) -> Bool {
  client = client_named(trace.clients, @client)
  client >= 0
    and @client != breach.client
    and gain_in(trace, breach, client) != 0
    and @amount.is_ratio(gain_in(trace, breach, client), parts_per_tick(trace))
}

// Returns true if these are the other clients' gains that aren't 0, each once.
pub spec fn are_gains(trace: Trace, breach: Breach, gains: [Gain]) -> Bool {
  (every gain in gains { gain.is_true_of(trace, breach) })
    and gains.all_distinct(gain => gain.client)
    and every client, listed in trace.clients {
      listed.name == breach.client
        or gain_in(trace, breach, client) == 0
        or any gain in gains { gain.client == listed.name }
    }
}

spec fn gained_more(a: Gain, b: Gain) -> Bool { a.amount.exceeds(b.amount) }

// Returns true if the largest gain is first, with ties in the trace's order. The condition only
// leaves out fractions that are too large to multiply in memory.
pub spec fn are_largest_first(trace: Trace, gains: [Gain]) -> Bool {
  if every a in gains {
    every b in gains { a.amount.compare(b.amount) returns _ }
  } {
    every j, later in gains {
      every i in 0..j {
        earlier = gains[i]
        gained_more(earlier, later)
          or (not gained_more(later, earlier)
            and client_named(trace.clients, earlier.client)
              < client_named(trace.clients, later.client))
      }
    }
  }
}

// Names the gains in a breach's stretch, and leaves out its own client's and any that are 0.
fn gains_of_others(schedule: Schedule, breach: Breach, found: Gains) -> List<Gain> {
  spec trace = schedule.trace
  proved require found.are_of(trace, breach.span)
  claim are_first_gains(trace, breach, result, trace.clients.size)

  var gains = List<Gain>()
  for at, client in found.clients {
    spec done = (found.clients.get(at - 1) else -1) + 1

    invariant are_first_gains(trace, breach, gains, done)

    gain = Gain { client: schedule.roster.client_names[client], amount: found.amounts[at] }
    proof gains_after_zeros(trace, breach, gains, done, client)
    proof gains_after_client(trace, breach, gains, client, gain)
    if gain.client != breach.client and not gain.amount.is_zero() { gains.push(gain) }
  }

  proof gains_after_zeros(
    trace,
    breach,
    gains,
    (found.clients.last() else -1) + 1,
    trace.clients.size,
  )
  gains
}

// Returns the gains in a breach's stretch, or none if the trace doesn't have that breach. Most
// spells' peaks aren't stored, so the breach's is compared with what its client lost.
fn Verdict.replay(self, breach: Breach) -> Gains? {
  claim (result is not none) == breach.is_true_of(@trace())
  claim if result is some(found) { found.are_of(@trace(), breach.span) }

  client = try @schedule.roster.find_client(breach.client)
  if not breach.has_times_among(@spells[client], @schedule.trace) { return none }

  gains = find_gains(@schedule.value, @priorities, @sharers, breach.span)
  loss = gains.of(client, @schedule.trace, proof_only(breach.span)).neg()
  proof equal_in_parts(
    loss,
    breach.peak,
    excess(@trace(), client, breach.span.start, breach.span.end),
    parts_per_tick(@trace()),
  )
  if loss.compare(breach.peak) == 0 { gains } else { none }
}

fn worst_shortfalls(
  schedule: Schedule,
  found: Findings,
  limits: ProofOnly<List<Ticks?>>,
) -> List<Shortfall> {
  spec trace = schedule.trace
  proved require are_spells(trace, found.spells) and found.have_peaks(limits, parts_per_tick(trace))
  claim are_worst_shortfalls(trace, result)

  var shortfalls = List<Shortfall>()
  for client, name in schedule.roster.client_names {
    proof worst_is_a_peak(trace, client, found.spells[client])
    shortfalls.push(Shortfall { client: name, amount: found.worst[client] })
  }

  shortfalls
}

fn long_idle_gaps(report: Report, limit: Int?) -> List<Span> {
  claim is_permutation(result, report.idle_gaps.filter(gap => is_over(gap.end - gap.start, limit)))

  allowed = limit else return []
  report.worst_idle_gaps().filter(gap => gap.length() > allowed)
}

fn long_inversions(report: Report, limit: Int?) -> List<Wait> {
  proved require (limit else 0) >= 0
  claim is_permutation(
    result,
    report.waits.filter(wait => is_over(wait.causes.lower_priority, limit)),
  )

  allowed = limit else return []
  report.worst_inversions().filter(wait => wait.causes.lower_priority > allowed)
}
