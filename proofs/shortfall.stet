// Lemmas about shortfalls.

part of shortfall

// Returns a time at which the client had its worst shortfall.
pub spec fn worst_time(trace: Trace, client: Int, now: Int) -> Int {
  claim start_of(trace) <= result <= max(now, start_of(trace))
  claim shortfall_at(trace, client, result) == worst_shortfall(trace, client, now)

  decreases max(now - start_of(trace), 0)

  if now <= start_of(trace) { return start_of(trace) }
  is_worst = shortfall_at(trace, client, now) == worst_shortfall(trace, client, now)
  if is_worst { now } else { worst_time(trace, client, now - 1) }
}

// Returns the last time with a shortfall of the spell that a client is in.
pub spec fn last_of_spell(trace: Trace, client: Int, now: Int) -> Int {
  claim if now <= end_of(trace) and shortfall_at(trace, client, now) > 0 {
    now <= result
      and ends_spell(trace, client, result)
      and peak_so_far(trace, client, now) <= peak_so_far(trace, client, result)
  }

  decreases max(end_of(trace) - now, 0)

  if now >= end_of(trace) or shortfall_at(trace, client, now + 1) == 0 { return now }
  last_of_spell(trace, client, now + 1)
}

pub proof fn lag_after_tick(trace: Trace, client: Int, tick: Int) {
  require start_of(trace) <= tick
  claim lag_at(trace, client, tick + 1) == lag_at(trace, client, tick) + owed(trace, client, tick)
}

proof fn shortfall_covers_excess(trace: Trace, client: Int, from: Int, to: Int) {
  require is_busy_stretch(trace, client, from, to)
  claim excess(trace, client, from, to) <= shortfall_at(trace, client, to)

  decreases to - from

  if from < to { shortfall_covers_excess(trace, client, from, to - 1) }
}

// Within a spell, the client always has work, and its shortfall is its excess since the start.
pub proof fn shortfall_is_excess(trace: Trace, client: Int, from: Int, to: Int) {
  require start_of(trace) <= from <= to <= end_of(trace) and shortfall_at(trace, client, from) == 0
  require every time in from + 1..=to { shortfall_at(trace, client, time) > 0 }
  claim is_busy_stretch(trace, client, from, to)
  claim shortfall_at(trace, client, to) == excess(trace, client, from, to)

  decreases to - from

  if from < to {
    shortfall_is_excess(trace, client, from, to - 1)
    lag_after_tick(trace, client, to - 1)
    prove shortfall_at(trace, client, to) > 0
  }
}

// Returns true if the client has work, or hasn't, and is owed `slope`, in each tick of a stretch.
pub spec fn is_steady(
  trace: Trace,
  client: Int,
  from: Int,
  to: Int,
  busy: Bool,
  slope: Int,
) -> Bool {
  start_of(trace) <= from <= to <= end_of(trace) and every tick in from..to {
    is_busy(trace, client, tick) == busy and owed(trace, client, tick) == slope
  }
}

pub proof fn steady_while_unchanged(trace: Trace, client: Int, from: Int, to: Int) {
  require start_of(trace) <= from <= to <= end_of(trace)
  require every tick in from..to { states_at(trace, tick) == states_at(trace, from) }
  claim is_steady(trace, client, from, to, is_busy(trace, client, from), owed(trace, client, from))

  decreases to - from

  if from < to { steady_while_unchanged(trace, client, from, to - 1) }
}

pub proof fn lag_after_steady(
  trace: Trace,
  client: Int,
  from: Int,
  to: Int,
  busy: Bool,
  slope: Int,
) {
  require is_steady(trace, client, from, to, busy, slope)
  claim excess(trace, client, from, to) == (to - from) * slope

  decreases to - from

  if from < to {
    lag_after_steady(trace, client, from, to - 1, busy, slope)
    lag_after_tick(trace, client, to - 1)
  }
}

// A shortfall that's above 0 after a steady stretch was so all through it, in one spell.
pub proof fn stays_behind(trace: Trace, client: Int, from: Int, to: Int, slope: Int) {
  spec last = shortfall_at(trace, client, from) + (to - from) * slope

  require is_steady(trace, client, from, to, true, slope) and (last > 0 or from == to)

  spec earlier = spell_peak(trace, client, from)
  claim shortfall_at(trace, client, to) == last
  claim spell_start(trace, client, to) == spell_start(trace, client, from)
  claim spell_peak(trace, client, to)
    == if last > shortfall_at(trace, client, earlier) { to } else { earlier }
  claim every time in from..to { not ends_spell(trace, client, time) }

  decreases to - from

  if from < to { stays_behind(trace, client, from, to - 1, slope) }
}

pub proof fn stays_even(trace: Trace, client: Int, from: Int, to: Int, busy: Bool, slope: Int) {
  require is_steady(trace, client, from, to, busy, slope)
  require not busy or (shortfall_at(trace, client, from) == 0 and slope <= 0)
  claim every time in from + 1..=to { shortfall_at(trace, client, time) == 0 }

  decreases to - from

  if from < to { stays_even(trace, client, from, to - 1, busy, slope) }
}
