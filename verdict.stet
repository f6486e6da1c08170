// Checks an audited trace against a promise.

import ./fraction { Fraction }
import ./gains { find_gains }
import ./priorities { Priorities }
import ./promise { BadPromise, Promise, shortfall_limits }
import ./report { Report }
import ./schedule { Schedule }
import ./span { Span, Ticks }
import ./spells { Spell, find_spells }
import ./waits { Wait }

pub data Shortfall { client: Text, amount: Fraction }

// A spell whose peak is greater than its client's limit.
pub type Breach {
  pub readonly client: Text,
  pub readonly limit: Ticks,
  pub readonly peak: Fraction,

  // From the spell's start to the first time of its peak.
  pub readonly span: Span,

  // When service had brought the shortfall back to 0. It's none if the shortfall was cleared
  // instead, or the trace ended first.
  pub readonly caught_up: Int?,
}

pub Breach is Equal

// A client's service less its entitlement, in some stretch. It's negative if the client lost time.
pub data Gain { client: Text, amount: Fraction }

// `explain` was given a breach that its verdict's trace doesn't have.
pub data UnknownBreach { client: Text, span: Span }

UnknownBreach is Shown {
  fn text(self) -> Text { "the breach of {@client} at {@span} is from another trace" }
}

pub type Verdict {
  // Each client's worst shortfall, in the trace's order, whatever the limits.
  pub readonly worst_shortfalls: List<Shortfall>,

  // The furthest over its limit is first, then the earliest, then the trace's order of clients.
  pub readonly breaches: List<Breach>,

  // The idle gaps that break their limit, with the longest first.
  pub readonly idle_gaps: List<Span>,

  // The waits that lost too much time to lower-priority work, with the one that lost most first.
  pub readonly inversions: List<Wait>,

  schedule: Frozen<Schedule>,
  priorities: Priorities,

  // All of each client's spells, since `explain` may be given a breach of another promise.
  spells: List<List<Spell>>,
}

internal fn Verdict.new(report: Report, promise: Promise) -> Verdict fails BadPromise {
  schedule = report.schedule
  names = schedule.roster.client_names
  limits = shortfall_limits(promise, schedule.roster)
  priorities = Priorities(schedule.value)
  spells = find_spells(schedule.value, priorities)
  Verdict {
    worst_shortfalls: List.filled_by(names.size, client => {
      Shortfall { client: names[client], amount: highest_peak(spells[client]) }
    }),
    breaches: ranked(find_breaches(names, limits, spells)),
    idle_gaps: long_idle_gaps(report, promise.idle_gap),
    inversions: long_inversions(report, promise.lower_priority),
    schedule,
    priorities,
    spells,
  }
}

// Returns true if nothing in the trace breaks the promise.
pub fn Verdict.is_kept(self) -> Bool {
  @breaches.is_empty() and @idle_gaps.is_empty() and @inversions.is_empty()
}

// Lists who got the time that a breach's client was owed: what each other client gained in the
// breach's stretch, unless that's 0. The largest is first, with ties in the trace's order.
pub fn Verdict.explain(self, breach: Breach) -> List<Gain> fails UnknownBreach {
  if not @has_breach(breach) {
    fail UnknownBreach { client: breach.client, span: breach.span }
  }

  var gains = List<Gain>()
  for at, amount in take find_gains(@schedule.value, @priorities, breach.span) {
    client = @schedule.roster.client_names[at]
    if client != breach.client and not amount.is_zero() { gains.push(Gain { client, amount }) }
  }

  gains.sort_with((a, b) => a.amount.compare(b.amount) > 0)
  gains
}

// This is a binary search, since a caller may explain every breach of a long trace.
fn Verdict.has_breach(self, breach: Breach) -> Bool {
  client = @schedule.roster.find_client(breach.client) else return false
  spells = @spells[client]
  at = spells.partition_point(spell => spell.rise.start < breach.span.start)
  spell = spells.get(at) else return false
  spell.rise == breach.span
    and spell.peak.compare(breach.peak) == 0
    and spell.caught_up() == breach.caught_up
}

fn highest_peak(spells: [Spell]) -> Fraction {
  var highest = Fraction(0)
  for spell in spells {
    if spell.peak.compare(highest) > 0 { highest = spell.peak }
  }

  highest
}

// Returns the breaches by client, and then in order of time.
fn find_breaches(names: [Text], limits: [Ticks?], spells: [List<Spell>]) -> List<Breach> {
  var breaches = List<Breach>()
  for client, name in names {
    limit = limits[client] else continue
    allowed = Fraction(limit)
    for spell in spells[client] {
      if spell.peak.compare(allowed) <= 0 { continue }
      breaches.push(Breach {
        client: name,
        limit,
        peak: spell.peak,
        span: spell.rise,
        caught_up: spell.caught_up(),
      })
    }
  }

  breaches
}

// The sort is stable, so breaches that tie stay in the order of their clients.
fn ranked(take breaches: List<Breach>) -> List<Breach> {
  var overs = breaches.map(breach => (breach.peak.sub(Fraction(breach.limit)), breach))
  overs.sort_with(((a_over, a), (b_over, b)) => {
    order = a_over.compare(b_over)
    order > 0 or (order == 0 and a.span.start < b.span.start)
  })

  overs.map(((_, breach)) => breach)
}

fn long_idle_gaps(report: Report, limit: Int?) -> List<Span> {
  allowed = limit else return []
  report.worst_idle_gaps().filter(gap => gap.length() > allowed)
}

fn long_inversions(report: Report, limit: Int?) -> List<Wait> {
  allowed = limit else return []
  report.worst_inversions().filter(wait => wait.causes.lower_priority > allowed)
}
