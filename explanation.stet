// Explains a breach: says who got the time that its client was owed.

part proofs/explanation

import ./breaches { Breach, peak_is_excess }
import ./fraction { Fraction }
import ./ideal { entitlement_at, entitlements_add_up, parts_per_tick, service_at }
import ./meaning { client_named, end_of, is_valid_roster, start_of }
import ./priorities { Priorities }
import ./schedule { Schedule }
import ./sharers { Sharers }
import ./shortfall { excess, shortfall_is_excess }
import ./span { Span }
import ./spells { Spell, are_spells, are_spells_before }
import ./stretch { Leads, find_leads }
import ./trace { Trace }

// A client's service less its entitlement, in some stretch. It's negative if the client lost time.
pub data Gain { client: Text, amount: Fraction }

// `explain` was given a breach that its verdict's trace doesn't have.
pub data UnknownBreach { client: Text, span: Span }

UnknownBreach is Shown {
  fn text(self) -> Text { "the breach of {@client} at {@span} is from another trace" }
}

// Returns the parts by which a client's service exceeded its entitlement in a breach's stretch.
pub spec fn gain_in(trace: Trace, breach: Breach, client: Int) -> Int {
  -excess(trace, client, breach.span.start, breach.span.end)
}

pub spec fn Gain.is_true_of(self, trace: Trace, breach: Breach) -> Bool {
  client = client_named(trace.clients, @client)
  client >= 0
    and @client != breach.client
    and gain_in(trace, breach, client) != 0
    and @amount.is_ratio(gain_in(trace, breach, client), parts_per_tick(trace))
}

// Returns true if these are the other clients' gains that aren't 0, each once.
pub spec fn are_gains(trace: Trace, breach: Breach, gains: [Gain]) -> Bool {
  (every gain in gains { gain.is_true_of(trace, breach) })
    and gains.all_distinct(gain => gain.client)
    and every client, listed in trace.clients {
      listed.name == breach.client
        or gain_in(trace, breach, client) == 0
        or any gain in gains { gain.client == listed.name }
    }
}

spec fn gained_more(a: Gain, b: Gain) -> Bool { a.amount.exceeds(b.amount) }

// Returns true if the largest gain is first, with ties in the trace's order. The condition only
// leaves out fractions that are too large to multiply in memory.
pub spec fn are_largest_first(trace: Trace, gains: [Gain]) -> Bool {
  if every a in gains {
    every b in gains { a.amount.compare(b.amount) returns _ }
  } {
    every j, later in gains {
      every i in 0..j {
        earlier = gains[i]
        gained_more(earlier, later)
          or (not gained_more(later, earlier)
            and client_named(trace.clients, earlier.client)
              < client_named(trace.clients, later.client))
      }
    }
  }
}

// What a verdict keeps, so that an explanation only has to replay its own breach's stretch.
pub type Explainer {
  schedule: Frozen<Schedule>,
  priorities: Priorities,
  sharers: Sharers,

  // All of each client's spells, since it may be given a breach of another promise.
  spells: List<List<Spell>>,
}
  claim @priorities.are_of(@schedule.trace) and @sharers.are_of(@schedule.value)
  claim are_spells(@schedule.trace, @spells)

pub spec fn Explainer.trace(self) -> Trace { @schedule.trace }

pub fn Explainer.new(
  take schedule: Frozen<Schedule>,
  take priorities: Priorities,
  take spells: List<List<Spell>>,
) -> Explainer {
  proved require priorities.are_of(schedule.trace) and are_spells(schedule.trace, spells)
  claim result.trace() == (old schedule).trace

  Explainer { sharers: Sharers(schedule.value, priorities), schedule, priorities, spells }
}

// Does the work of `Verdict.explain`.
pub fn Explainer.explain(self, breach: Breach) -> List<Gain> fails UnknownBreach {
  spec trace = @trace()
  spec parts = parts_per_tick(trace)
  claim succeeds == breach.is_true_of(trace)
  claim if succeeds {
    are_gains(trace, breach, result)
      and are_largest_first(trace, result)
      and breach.peak.is_ratio(result.sum(gain => gain.amount.in_parts(parts)), parts)
  }

  leads = @leads_if_known(breach)
    else fail UnknownBreach { client: breach.client, span: breach.span }
  var gains = gains_of_others(@schedule.value, breach, leads)
  spec unsorted = gains
  proof gains_are_ordered(unsorted)
  gains.sort_with((a, b) => a.amount.compare(b.amount) > 0)
  proof gains_in_any_order(trace, breach, unsorted, gains)
  prove if every a in gains {
    every b in gains { a.amount.compare(b.amount) returns _ }
  } {
    are_largest_first(trace, gains)
  } by {
    prove every a in unsorted {
      every b in unsorted { a.amount.compare(b.amount) returns _ }
    }

    prove gains.sorted(gained_more) and keeps_ties(gains, unsorted, gained_more)
    largest_first_by_stable_sort(trace, breach, unsorted, gains)
  }

  gains
}

// Returns the leads in a breach's stretch, or none if the trace doesn't have that breach. It takes
// those leads to tell, since most spells' peaks aren't stored.
fn Explainer.leads_if_known(self, breach: Breach) -> Leads? {
  claim (result is not none) == breach.is_true_of(@trace())
  claim if result is some(found) { found.are_of(@trace(), breach.span) }

  client = try @schedule.roster.find_client(breach.client)
  if not has_times_among(breach, @spells[client], @schedule.trace) { return none }

  leads = find_leads(@schedule.value, @priorities, @sharers, breach.span)
  peak = leads.of(client, @schedule.trace, proof_only(breach.span)).neg()
  proof equal_in_parts(
    peak,
    breach.peak,
    excess(@trace(), client, breach.span.start, breach.span.end),
    parts_per_tick(@trace()),
  )
  if peak.compare(breach.peak) == 0 { leads } else { none }
}

// Returns true if one of these spells has the breach's times, so that only its peak can be wrong.
// It's a binary search, since a caller may explain every breach of a long trace.
fn has_times_among(breach: Breach, spells: [Spell], trace: ProofOnly<Trace>) -> Bool {
  spec client = client_named(trace.clients, breach.client)
  proved require client >= 0 and are_spells_before(trace, client, spells, end_of(trace) + 1)
  claim breach.is_true_of(trace) == (result and breach.has_true_peak(trace))
  claim if result {
    start_of(trace) <= breach.span.start < breach.span.end <= end_of(trace)
  }

  proof spells_are_apart(trace, client, spells)
  at = spells.partition_point(spell => spell.rise.start < breach.span.start)
  proof true_if_matched(breach, trace, spells)
  spell = spells.get(at) else return false
  spell.rise == breach.span and spell.caught_up() == breach.caught_up
}

// Names the leads in a breach's stretch, and leaves out its own client's and any that are 0.
fn gains_of_others(schedule: Schedule, breach: Breach, leads: Leads) -> List<Gain> {
  spec trace = schedule.trace
  proved require leads.are_of(trace, breach.span)
  claim are_first_gains(trace, breach, result, trace.clients.size)

  var gains = List<Gain>()
  for at, client in leads.clients {
    spec done = (leads.clients.get(at - 1) else -1) + 1

    invariant are_first_gains(trace, breach, gains, done)

    gain = Gain { client: schedule.roster.client_names[client], amount: leads.amounts[at] }
    proof gains_after_zeros(trace, breach, gains, done, client)
    proof gains_after_client(trace, breach, gains, client, gain)
    if gain.client != breach.client and not gain.amount.is_zero() { gains.push(gain) }
  }

  proof gains_after_zeros(
    trace,
    breach,
    gains,
    (leads.clients.last() else -1) + 1,
    trace.clients.size,
  )
  gains
}
