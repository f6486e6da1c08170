// Keeps the highest of one client's peaks. Reducing a large one costs far more than finding it, so
// that's only done for the highest of all, and for those that break the client's limit.

import ./balance { TickParts }
import ./fraction { Fraction }
import ./ratio { Ratio }
import ./span { Ticks }

// A peak in the ideal's parts, for claims.
pub spec data Height { parts: Int }

pub type Peaks {
  pub readonly limit: Ticks?,
  highest: Ratio,

  // The highest in lowest terms, if it breaks the limit. A schedule that repeats reaches it again.
  reduced: Frozen<Fraction>?,

  pub readonly tick: ProofOnly<TickParts>,
  pub readonly height: ProofOnly<Height>,
}
  claim @tick.per_tick > 0 and @highest.is_ratio(@height.parts, @tick.per_tick)
  claim is_kept_peak(@reduced, @height, @limit, @tick.per_tick)

// Returns true if this is a peak of that height if that breaks the limit, and otherwise none.
pub spec fn is_kept_peak(
  peak: Frozen<Fraction>?,
  height: Height,
  limit: Ticks?,
  per_tick: Int,
) -> Bool {
  (peak is not none) == (limit is some(allowed) and height.parts > allowed * per_tick)
    and if peak is some(kept) { kept.value.is_ratio(height.parts, per_tick) }
}

pub fn Peaks.new(limit: Ticks?, tick: ProofOnly<TickParts>) -> Peaks {
  proved require tick.per_tick > 0
  claim result.limit == limit and result.tick == tick and result.height.parts == 0

  Peaks {
    limit,
    highest: Ratio.whole(0),
    reduced: none,
    tick,
    height: proof_only(Height { parts: 0 }),
  }
}

// Counts a spell's peak, and returns it in lowest terms if it breaks the limit.
pub fn Peaks.add(edit self, peak: Ratio, height: ProofOnly<Height>) -> Frozen<Fraction>? {
  proved require peak.is_ratio(height.parts, @tick.per_tick)
  claim @limit == old @limit and @tick == old @tick
  claim @height.parts == max(old @height.parts, height.parts)
  claim is_kept_peak(result, height, @limit, @tick.per_tick)

  proof order_in_parts(peak, height.parts, @highest, @height.parts, @tick.per_tick)
  order = peak.compare(@highest)
  reduced = if order == 0 { @reduced } else { @reduce_if_over(peak, height) }

  // An equal one is taken too, since the next is likelier to be in its units.
  if order >= 0 {
    self = Peaks { limit: @limit, highest: peak, reduced, tick: @tick, height }
  }

  reduced
}

pub fn Peaks.worst(self) -> Fraction {
  claim result.is_ratio(@height.parts, @tick.per_tick)

  if @reduced is some(known) { known.value } else { Fraction.of_ratio(@highest) }
}

fn Peaks.reduce_if_over(self, peak: Ratio, height: ProofOnly<Height>) -> Frozen<Fraction>? {
  proved require peak.is_ratio(height.parts, @tick.per_tick)
  claim is_kept_peak(result, height, @limit, @tick.per_tick)

  limit = try @limit
  allowed = Ratio.whole(limit)
  proof order_in_parts(peak, height.parts, allowed, limit * @tick.per_tick, @tick.per_tick)
  if peak.compare(allowed) > 0 { Frozen.of(Fraction.of_ratio(peak)) } else { none }
}

proof fn order_in_parts(a: Ratio, a_parts: Int, b: Ratio, b_parts: Int, per_tick: Int) {
  require per_tick > 0 and a.is_ratio(a_parts, per_tick) and b.is_ratio(b_parts, per_tick)
  claim a.exceeds(b) == (a_parts > b_parts) and b.exceeds(a) == (b_parts > a_parts)
}
