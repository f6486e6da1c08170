// Checks an audited trace against a promise.

part proofs/verdict

import ./breaches { Breach, are_breaches, are_ranked, ends_breach, find_breaches, peak_is_excess }
import ./explanation { Explainer, Gain, UnknownBreach, are_gains, are_largest_first }
import ./fraction { Fraction }
import ./ideal { parts_per_tick }
import ./meaning { client_named, end_of, start_of }
import ./priorities { Priorities }
import ./promise { BadPromise, Promise, shortfall_limits }
import ./report { Report }
import ./schedule { Schedule }
import ./shortfall {
  ends_spell, last_of_spell, peak_so_far, shortfall_at, worst_shortfall, worst_time,
}
import ./span { Span, Ticks }
import ./spells { Findings, Spell, are_spells, are_spells_before, find_spells, highest_of }
import ./trace { Trace }
import ./waits { Wait }

pub data Shortfall { client: Text, amount: Fraction }

pub type Verdict {
  // Each client's worst shortfall, in the trace's order, whatever the limits.
  pub readonly worst_shortfalls: List<Shortfall>,

  // The furthest over its limit is first, then the earliest, then the trace's order of clients.
  pub readonly breaches: List<Breach>,

  // The idle gaps that break their limit, with the longest first.
  pub readonly idle_gaps: List<Span>,

  // The waits that lost too much time to lower-priority work, with the one that lost most first.
  pub readonly inversions: List<Wait>,

  explainer: Explainer,
}

// The trace that was checked. A verdict only keeps it for proofs.
pub spec fn Verdict.trace(self) -> Trace { @explainer.trace() }

pub spec fn are_worst_shortfalls(trace: Trace, shortfalls: [Shortfall]) -> Bool {
  shortfalls.size == trace.clients.size and every client, worst in shortfalls {
    worst.client == trace.clients[client].name
      and worst.amount.is_ratio(
        worst_shortfall(trace, client, end_of(trace)),
        parts_per_tick(trace),
      )
  }
}

pub spec fn is_over(amount: Int, limit: Int?) -> Bool {
  limit is some(allowed) and amount > allowed
}

// Returns true if the verdict has just the report's idle gaps and waits that break their limits.
pub spec fn Verdict.has_delays_of(self, report: Report, promise: Promise) -> Bool {
  is_permutation(
    @idle_gaps,
    report.idle_gaps.filter(gap => is_over(gap.end - gap.start, promise.idle_gap)),
  )
    and is_permutation(
      @inversions,
      report.waits.filter(wait => is_over(wait.causes.lower_priority, promise.lower_priority)),
    )
}

// Returns true if no client's shortfall is ever over its limit. This says nothing of spells.
pub spec fn keeps_shortfalls(trace: Trace, promise: Promise) -> Bool {
  every client, listed in trace.clients {
    if promise.limit_of(listed.name) is some(limit) {
      worst_shortfall(trace, client, end_of(trace)) <= limit * parts_per_tick(trace)
    }
  }
}

pub spec fn keeps(report: Report, promise: Promise) -> Bool {
  keeps_shortfalls(report.trace(), promise)
    and (every gap in report.idle_gaps { not is_over(gap.end - gap.start, promise.idle_gap) })
    and every wait in report.waits {
      not is_over(wait.causes.lower_priority, promise.lower_priority)
    }
}

internal fn Verdict.new(report: Report, promise: Promise) -> Verdict fails BadPromise {
  spec trace = report.trace()
  claim succeeds == promise.is_well_formed(trace.clients)
  claim if fails fault { promise.has_fault(trace.clients, fault) }
  claim if succeeds {
    result.trace() == trace and are_worst_shortfalls(trace, result.worst_shortfalls)
  }

  claim if succeeds {
    are_breaches(trace, promise, result.breaches) and result.has_delays_of(report, promise)
  }

  claim if succeeds { are_ranked(trace, result.breaches) }
  claim if succeeds { result.is_kept() == keeps(report, promise) }

  schedule = report.schedule
  limits = shortfall_limits(promise, schedule.roster, schedule.trace)
  priorities = Priorities(schedule.value)
  found = find_spells(schedule.value, priorities, limits)
  breaches = find_breaches(schedule.value, found.spells, limits, proof_only(promise))
  proof kept_without_breaches(trace, promise, breaches)
  Verdict {
    worst_shortfalls: worst_shortfalls(schedule.value, found, proof_only(limits)),
    breaches,
    idle_gaps: long_idle_gaps(report, promise.idle_gap),
    inversions: long_inversions(report, promise.lower_priority),
    explainer: Explainer(schedule, priorities, found.spells),
  }
}

// Returns true if nothing in the trace breaks the promise.
pub fn Verdict.is_kept(self) -> Bool {
  @breaches.is_empty() and @idle_gaps.is_empty() and @inversions.is_empty()
}

// Lists who got the time that a breach's client was owed: what each other client gained in the
// breach's stretch, unless that's 0. The largest is first, with ties in the trace's order.
pub fn Verdict.explain(self, breach: Breach) -> List<Gain> fails UnknownBreach {
  spec trace = @trace()
  spec parts = parts_per_tick(trace)
  claim succeeds == breach.is_true_of(trace)
  claim if succeeds {
    are_gains(trace, breach, result) and are_largest_first(trace, result)
  }

  claim if succeeds {
    breach.peak.is_ratio(result.sum(gain => gain.amount.in_parts(parts)), parts)
  }

  @explainer.explain(breach)
}

fn worst_shortfalls(
  schedule: Schedule,
  found: Findings,
  limits: ProofOnly<List<Ticks?>>,
) -> List<Shortfall> {
  spec trace = schedule.trace
  proved require are_spells(trace, found.spells) and found.have_peaks(limits, parts_per_tick(trace))
  claim are_worst_shortfalls(trace, result)

  var shortfalls = List<Shortfall>()
  for client, name in schedule.roster.client_names {
    proof worst_is_a_peak(trace, client, found.spells[client])
    shortfalls.push(Shortfall { client: name, amount: found.worst[client] })
  }

  shortfalls
}

fn long_idle_gaps(report: Report, limit: Int?) -> List<Span> {
  claim is_permutation(result, report.idle_gaps.filter(gap => is_over(gap.end - gap.start, limit)))

  allowed = limit else return []
  report.worst_idle_gaps().filter(gap => gap.length() > allowed)
}

fn long_inversions(report: Report, limit: Int?) -> List<Wait> {
  proved require (limit else 0) >= 0
  claim is_permutation(
    result,
    report.waits.filter(wait => is_over(wait.causes.lower_priority, limit)),
  )

  allowed = limit else return []
  report.worst_inversions().filter(wait => wait.causes.lower_priority > allowed)
}
