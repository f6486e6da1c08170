// The three forms of a peak.
//
// A caller gets a `Peak`. A check finds a `RawPeak` for every spell, and reduces few of them, since
// that costs about the square of their size. Claims describe both with a `PeakInParts`.

import big { Integer }
import ./fraction { Fraction }
import ./ideal { TickParts, is_worth }
import ./quotients { compare_quotients }
import ./span { Ticks }

// The furthest that a client was behind or ahead, and the first time that it was that far.
pub data Peak { amount: Fraction, at: Int }

pub spec data PeakInParts { amount: Int, at: Int }

// Returns the peak after the client is this far behind or ahead, at a later time.
pub spec fn PeakInParts.raised(self, amount: Int, at: Int) -> PeakInParts {
  if amount > @amount { PeakInParts { amount, at } } else { self }
}

pub spec fn is_peak(found: Peak, peak: PeakInParts, per_tick: Int) -> Bool {
  found.amount.is_ratio(peak.amount, per_tick) and found.at == peak.at
}

// A peak of `count / units` ticks, which needn't be in lowest terms.
pub type RawPeak {
  count: Integer,
  units: Integer,
  pub readonly at: Int,
  pub readonly parts: ProofOnly<PeakInParts>,
  pub readonly tick: ProofOnly<TickParts>,
}
  claim @units.value() > 0 and @tick.per_tick > 0 and @parts.at == @at
  claim is_worth(@count.value(), @units.value(), @parts.amount, @tick.per_tick)

pub fn RawPeak.new(
  take count: Integer,
  take units: Integer,
  at: Int,
  parts: ProofOnly<PeakInParts>,
  tick: ProofOnly<TickParts>,
) -> RawPeak {
  proved require units.value() > 0 and tick.per_tick > 0 and parts.at == at
  proved require is_worth(count.value(), units.value(), parts.amount, tick.per_tick)

  RawPeak { count, units, at, parts, tick }
}

pub fn RawPeak.whole(ticks: Ticks, at: Int, tick: ProofOnly<TickParts>) -> RawPeak {
  proved require tick.per_tick > 0
  claim result.parts.amount == ticks * tick.per_tick and result.tick == tick

  parts: ProofOnly<PeakInParts> = proof_only(PeakInParts { amount: ticks * tick.per_tick, at })
  RawPeak(Integer.from_int(ticks), Integer.from_int(1), at, parts, tick)
}

// Returns -1, 0 or 1, as this is lower than, as high as or higher than `other`.
pub fn RawPeak.compare(self, other: RawPeak) -> Int {
  proved require @tick == other.tick
  claim (result > 0) == (@parts.amount > other.parts.amount)
  claim (result < 0) == (@parts.amount < other.parts.amount)

  proof order_in_parts(self, other)
  proof order_in_parts(other, self)
  compare_quotients(@count, @units, other.count, other.units)
}

// Returns its amount in lowest terms.
pub fn RawPeak.reduced(self) -> Fraction {
  claim result.is_ratio(@parts.amount, @tick.per_tick)

  Fraction.of_integers(@count, @units)
}

proof fn order_in_parts(a: RawPeak, b: RawPeak) {
  require a.tick == b.tick
  claim (a.count.value() * b.units.value() > b.count.value() * a.units.value())
    == (a.parts.amount > b.parts.amount)
}
