// The ledger's exact arithmetic.
//
// Reducing a fraction is slow, so an amount is a whole number of units, with many units to a tick.
// A balance or a clock keeps its own units until it's next used, and only then moves to a shared
// scale. So when that scale grows, nothing else has to be visited.
//
// Claims count in the ideal's parts instead, of which a tick always has the same number.

part proofs/balance

import big { Integer }
import ./fraction { Fraction, divide_exactly }
import ./ideal { TickParts, is_worth }
import ./peak { Peak, PeakInParts, RawPeak, is_peak }
import ./roster { Weight }
import ./span { Span, Ticks }

// `units` is how many make a tick, and `growths` counts the times that it has grown.
pub type Scale { units: Integer, pub readonly growths: Size }
  claim @units.value() > 0

pub fn Scale.new() -> Scale { Scale { units: one(), growths: 0 } }

// Returns how many 64-bit words a tick takes.
pub fn Scale.words(self) -> Size { @units.magnitude.limbs.size }

// Grows the scale until it's a multiple of `divisor`, and returns the scale divided by that.
fn Scale.make_divisible(edit self, divisor: Integer) -> Integer {
  proved require divisor.value() > 0
  claim result.value() * divisor.value() == @units.value()

  division = @units.div_rem_floor(divisor) else panic("a divisor isn't 0")
  if division.remainder.is_zero() { return division.quotient }

  quotient = divide_exactly(@units, gcd(divisor, division.remainder))
  @units = quotient.mul(divisor)
  @growths += 1
  quotient
}

pub spec data ClockParts { per_tick: Int, earned: Int = 0 }

// Counts what one unit of weight has earned at some priority. `ticked_at` is the time when it last
// stopped advancing.
pub type Clock {
  units: Integer,
  earned: Integer,
  pub readonly ticked_at: Int?,
  pub readonly parts: ProofOnly<ClockParts>,
}
  claim @units.value() > 0 and @parts.per_tick > 0
  claim is_worth(@earned.value(), @units.value(), @parts.earned, @parts.per_tick)

pub fn Clock.new(tick: ProofOnly<TickParts>) -> Clock {
  proved require tick.per_tick > 0
  claim result.parts == ClockParts { per_tick: tick.per_tick } and result.ticked_at is none

  parts: ProofOnly<ClockParts> = proof_only(ClockParts { per_tick: tick.per_tick })
  Clock { units: one(), earned: zero(), ticked_at: none, parts }
}

// Divides a span among this much weight.
pub fn Clock.advance(edit self, edit scale: Scale, span: Span, weight: Int) {
  proved require weight > 0 and @parts.per_tick / weight * weight == @parts.per_tick

  spec step = old @parts.per_tick / weight * (span.end - span.start)
  claim @parts == ClockParts { ..old @parts, earned: old @parts.earned + step }
  claim @ticked_at == span.end

  @rescale(edit scale)
  each = scale.make_divisible(Integer.from_int(weight))
  @follow(scale)
  @earned = @earned.add(each.mul_int(span.length()))
  @ticked_at = span.end
  @parts = proof_only(ClockParts { ..@parts, earned: @parts.earned + step })
}

// Moves to the fewest units that hold its reading exactly.
pub fn Clock.reduce(edit self) {
  claim @reads_as(old self)

  common = gcd(@units, @earned)
  @units = divide_exactly(@units, common)
  @earned = divide_exactly(@earned, common)
}

pub fn Clock.words(self) -> Size { @units.magnitude.limbs.size }

fn Clock.rescale(edit self, edit scale: Scale) {
  claim @units.value() == scale.units.value() and @reads_as(old self)

  if @units == scale.units { return }
  @earned = @earned.mul(scale.make_divisible(@units))
  @units = scale.units
}

// The same, for a scale that has grown from the clock's own units.
fn Clock.follow(edit self, scale: Scale) {
  claim @units.value() == scale.units.value() and @reads_as(old self)

  if @units == scale.units { return }
  @earned = @earned.mul(divide_exactly(scale.units, @units))
  @units = scale.units
}

// A lag that a client had, and when.
type Mark { lag: Integer = zero(), at: Int }

pub spec data BalanceParts { per_tick: Int, base: Int = 0, highest: Int = 0, lowest: Int = 0 }

// A client's lag, and the extremes that it has reached. While the client is on a clock, its lag is
// `base` plus its weight times that clock's reading. Otherwise it's just `base`.
pub type Balance {
  units: Integer,
  base: Integer,
  highest: Mark,
  lowest: Mark,
  pub readonly parts: ProofOnly<BalanceParts>,
}
  claim @units.value() > 0 and @parts.per_tick > 0
  claim is_worth(@base.value(), @units.value(), @parts.base, @parts.per_tick)
  claim is_worth(@highest.lag.value(), @units.value(), @parts.highest, @parts.per_tick)
  claim is_worth(@lowest.lag.value(), @units.value(), @parts.lowest, @parts.per_tick)

pub spec fn Balance.lag_on(self, clock: Clock, weight: Int) -> Int {
  @parts.base + clock.parts.earned * weight
}

// The worst lag and lead that have been marked.
pub spec fn Balance.behind(self) -> PeakInParts {
  PeakInParts { amount: @parts.highest, at: @highest.at }
}

pub spec fn Balance.ahead(self) -> PeakInParts {
  PeakInParts { amount: -@parts.lowest, at: @lowest.at }
}

// The worst lag, counting what the clock has added since it was marked.
pub spec fn Balance.behind_on(self, clock: Clock, weight: Int) -> PeakInParts {
  at = clock.ticked_at else return @behind()
  @behind().raised(@lag_on(clock, weight), at)
}

pub fn Balance.new(tick: ProofOnly<TickParts>, start: Int) -> Balance {
  proved require tick.per_tick > 0
  claim result.parts == BalanceParts { per_tick: tick.per_tick }
  claim result.behind().at == start and result.ahead().at == start

  even = Mark { at: start }
  parts: ProofOnly<BalanceParts> = proof_only(BalanceParts { per_tick: tick.per_tick })
  Balance { units: one(), base: zero(), highest: even, lowest: even, parts }
}

// Adds a clock's reading, times a weight, to the base. A client joins a clock by passing the
// negative of its weight, since what the clock has counted so far isn't its own, and leaves by
// passing its weight.
pub fn Balance.add_clock(edit self, edit clock: Clock, edit scale: Scale, weight: Int) {
  proved require clock.parts.per_tick == @parts.per_tick
  claim @parts == BalanceParts { ..old @parts, base: (old self).lag_on(old clock, weight) }
  claim @behind() == (old self).behind() and @ahead() == (old self).ahead()
  claim clock.reads_as(old clock)

  // So a client that only waits behind more urgent work never takes on the scale's units.
  if clock.earned.is_zero() { return }

  lag = @lag(edit clock, edit scale, weight)
  @parts = proof_only(BalanceParts { ..@parts, base: @lag_on(clock, weight) })
  @base = lag
}

pub spec fn Clock.reads_as(self, other: Clock) -> Bool {
  @parts == other.parts and @ticked_at == other.ticked_at
}

// A lag only falls while its client is served, so this needn't be called until the client is served
// or leaves its clock.
pub fn Balance.mark_highest(edit self, edit clock: Clock, edit scale: Scale, weight: Weight) {
  proved require clock.parts.per_tick == @parts.per_tick
  claim @parts == BalanceParts { ..old @parts, highest: @parts.highest }
  claim @behind() == (old self).behind_on(old clock, weight) and @ahead() == (old self).ahead()
  claim clock.reads_as(old clock)

  at = clock.ticked_at else return
  lag = @lag(edit clock, edit scale, weight)
  spec in_parts = @lag_on(clock, weight)
  proof worth_keeps_order(
    lag.value(),
    in_parts,
    @highest.lag.value(),
    @parts.highest,
    @units.value(),
    @parts.per_tick,
  )

  if lag.compare(@highest.lag) > 0 {
    @highest = Mark { lag, at }
    @parts = proof_only(BalanceParts { ..@parts, highest: in_parts })
  }
}

// Takes a span of service off the lag, and marks any new lead.
pub fn Balance.charge(edit self, edit clock: Clock, edit scale: Scale, weight: Weight, span: Span) {
  proved require clock.parts.per_tick == @parts.per_tick
  claim @parts.per_tick == old @parts.per_tick
  claim @parts.base == old @parts.base - @parts.per_tick * (span.end - span.start)
  claim @behind() == (old self).behind()
  claim @ahead() == (old self).ahead().raised(-@lag_on(clock, weight), span.end)
  claim clock.reads_as(old clock)

  @base = @base.sub(@units.mul_int(span.length()))
  @parts = proof_only(
    BalanceParts { ..@parts, base: @parts.base - @parts.per_tick * (span.end - span.start) }
  )

  lag = @lag(edit clock, edit scale, weight)
  spec in_parts = @lag_on(clock, weight)
  proof worth_keeps_order(
    @lowest.lag.value(),
    @parts.lowest,
    lag.value(),
    in_parts,
    @units.value(),
    @parts.per_tick,
  )

  if lag.compare(@lowest.lag) < 0 {
    @lowest = Mark { lag, at: span.end }
    @parts = proof_only(BalanceParts { ..@parts, lowest: in_parts })
  }
}

// Returns the whole ticks that it takes to work off the lag, at `gain / total` of a tick in each.
pub fn Balance.ticks_to_repay(
  edit self,
  edit clock: Clock,
  edit scale: Scale,
  weight: Weight,
  gain: Int,
  total: Int,
) -> Integer {
  proved require clock.parts.per_tick == @parts.per_tick and gain > 0 and total > 0
  proved require @parts.per_tick / total * total == @parts.per_tick

  spec step = old @parts.per_tick / total * gain
  claim (result.value() - 1) * step < (old self).lag_on(old clock, weight) <= result.value() * step
  claim @parts == old @parts and @behind() == (old self).behind() and @ahead() == (old self).ahead()
  claim clock.reads_as(old clock)

  lag = @lag(edit clock, edit scale, weight)
  ticks =
    lag.mul_int(total).div_rounded(@units.mul_int(gain), :ceiling) else panic("a gain isn't 0")
  proof worth_keeps_steps(
    lag.value(),
    @lag_on(clock, weight),
    @units.value(),
    @parts.per_tick,
    gain,
    total,
    ticks.value(),
  )
  proof worth_keeps_steps(
    lag.value(),
    @lag_on(clock, weight),
    @units.value(),
    @parts.per_tick,
    gain,
    total,
    ticks.value() - 1,
  )
  ticks
}

// Moves to the fewest units that hold these amounts exactly.
pub fn Balance.reduce(edit self) {
  claim @parts == old @parts and @behind() == (old self).behind() and @ahead() == (old self).ahead()

  common = gcd(gcd(gcd(@units, @base), @highest.lag), @lowest.lag)
  @units = divide_exactly(@units, common)
  @base = divide_exactly(@base, common)
  @highest.lag = divide_exactly(@highest.lag, common)
  @lowest.lag = divide_exactly(@lowest.lag, common)
}

// Returns about how many 64-bit words each of its amounts takes.
pub fn Balance.words(self) -> Size { @units.magnitude.limbs.size }

// Returns the base, with this many ticks added.
pub fn Balance.base_plus(self, ticks: Ticks) -> Fraction {
  claim result.is_ratio(@parts.base + @parts.per_tick * ticks, @parts.per_tick)

  Fraction.of_integers(@base.add(@units.mul_int(ticks)), @units)
}

pub fn Balance.worst_lag(self) -> Peak {
  claim is_peak(result, @behind(), @parts.per_tick)

  Peak { amount: Fraction.of_integers(@highest.lag, @units), at: @highest.at }
}

pub fn Balance.into_worst_lag(take self) -> RawPeak {
  claim result.parts == (old self).behind() and result.tick.per_tick == (old self).parts.per_tick

  parts: ProofOnly<PeakInParts> = proof_only(@behind())
  tick: ProofOnly<TickParts> = proof_only(TickParts { per_tick: @parts.per_tick })
  RawPeak(@highest.lag, @units, @highest.at, parts, tick)
}

pub fn Balance.worst_lead(self) -> Peak {
  claim is_peak(result, @ahead(), @parts.per_tick)

  Peak { amount: Fraction.of_integers(@lowest.lag.neg(), @units), at: @lowest.at }
}

// Brings the balance and the clock to the scale, and returns the lag in its units.
fn Balance.lag(edit self, edit clock: Clock, edit scale: Scale, weight: Int) -> Integer {
  proved require clock.parts.per_tick == @parts.per_tick
  claim is_worth(result.value(), @units.value(), @lag_on(clock, weight), @parts.per_tick)
  claim @parts == old @parts and @behind() == (old self).behind() and @ahead() == (old self).ahead()
  claim clock.reads_as(old clock)

  clock.rescale(edit scale)
  @rescale(edit scale)
  clock.follow(scale)
  @base.add(clock.earned.mul_int(weight))
}

fn Balance.rescale(edit self, edit scale: Scale) {
  claim @units.value() == scale.units.value()
  claim @parts == old @parts and @behind() == (old self).behind() and @ahead() == (old self).ahead()

  if @units == scale.units { return }
  factor = scale.make_divisible(@units)
  @units = scale.units
  @base = @base.mul(factor)
  @highest.lag = @highest.lag.mul(factor)
  @lowest.lag = @lowest.lag.mul(factor)
}

fn gcd(a: Integer, b: Integer) -> Integer { a.magnitude.gcd(b.magnitude).to_integer() }

fn zero() -> Integer { Integer.from_int(0) }

fn one() -> Integer { Integer.from_int(1) }
