// Measures one client's spells against its limit, and remembers the highest of their peaks. A peak
// is only reduced if a verdict shows it, as a breach's or as the client's worst shortfall.

import ./fraction { Fraction }
import ./ideal { TickParts }
import ./peak { PeakInParts, RawPeak }
import ./span { Ticks }

pub type Gauge {
  pub readonly limit: Ticks?,
  pub readonly highest: RawPeak,

  // The highest in lowest terms, if it breaks the limit. A schedule that repeats reaches it again.
  breach_peak: Frozen<Fraction>?,
}
  claim is_breach_peak(@breach_peak, @highest.parts, @limit, @highest.tick.per_tick)

pub spec fn Gauge.per_tick(self) -> Int { @highest.tick.per_tick }

// Returns true if `found` is this peak's amount if that breaks the limit, and otherwise none.
pub spec fn is_breach_peak(
  found: Frozen<Fraction>?,
  peak: PeakInParts,
  limit: Ticks?,
  per_tick: Int,
) -> Bool {
  (found is not none) == (limit is some(allowed) and peak.amount > allowed * per_tick)
    and if found is some(amount) { amount.value.is_ratio(peak.amount, per_tick) }
}

pub fn Gauge.new(limit: Ticks?, start: Int, tick: ProofOnly<TickParts>) -> Gauge {
  proved require tick.per_tick > 0
  claim result.limit == limit and result.per_tick() == tick.per_tick
  claim result.highest.parts.amount == 0

  Gauge { limit, highest: RawPeak.whole(0, start, tick), breach_peak: none }
}

// Counts a spell's peak, and returns its amount in lowest terms if it breaks the limit.
pub fn Gauge.measure(edit self, peak: RawPeak) -> Frozen<Fraction>? {
  proved require peak.tick.per_tick == @per_tick()
  claim @limit == old @limit and @per_tick() == (old self).per_tick()
  claim @highest.parts.amount == max(old @highest.parts.amount, peak.parts.amount)
  claim is_breach_peak(result, peak.parts, @limit, @per_tick())

  order = peak.compare(@highest)
  breach_peak = if order == 0 { @breach_peak } else { reduce_if_over(peak, @limit) }

  // An equal one is taken too, since the next is likelier to be in its units.
  if order >= 0 { self = Gauge { limit: @limit, highest: peak, breach_peak } }
  breach_peak
}

pub fn Gauge.worst(self) -> Fraction {
  claim result.is_ratio(@highest.parts.amount, @per_tick())

  if @breach_peak is some(known) { known.value } else { @highest.reduced() }
}

fn reduce_if_over(peak: RawPeak, limit: Ticks?) -> Frozen<Fraction>? {
  claim is_breach_peak(result, peak.parts, limit, peak.tick.per_tick)

  allowed = RawPeak.whole(try limit, peak.at, peak.tick)
  if peak.compare(allowed) > 0 { Frozen.of(peak.reduced()) } else { none }
}
