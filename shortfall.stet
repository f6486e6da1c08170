// What a shortfall and a spell are, one tick at a time. Like ideal.stet, this is only for claims,
// counts in parts, and calls none of the code that it judges.

part proofs/shortfall

import ./ideal { earned, is_served, lag_at, parts_per_tick }
import ./meaning { end_of, has_work_in, owner_of, start_of, states_at }
import ./trace { Trace }

// Returns true if the client has a task that's ready or running in this tick.
pub spec fn is_busy(trace: Trace, client: Int, tick: Int) -> Bool {
  opaque

  states = states_at(trace, tick)
  any task in 0..states.size {
    has_work_in(states, task) and owner_of(trace, task) == client
  }
}

// Returns what a client earned in this tick, less the service that it got.
pub spec fn owed(trace: Trace, client: Int, tick: Int) -> Int {
  opaque

  earned(trace, client, tick)
    - if is_served(trace, client, tick) { parts_per_tick(trace) } else { 0 }
}

pub spec fn shortfall_at(trace: Trace, client: Int, now: Int) -> Int {
  claim result >= 0

  decreases max(now - start_of(trace), 0)

  if now <= start_of(trace) or not is_busy(trace, client, now - 1) { return 0 }
  max(shortfall_at(trace, client, now - 1) + owed(trace, client, now - 1), 0)
}

// Returns the latest time, up to `now`, at which the client had no shortfall.
pub spec fn spell_start(trace: Trace, client: Int, now: Int) -> Int {
  claim min(start_of(trace), now) <= result <= now and shortfall_at(trace, client, result) == 0
  claim every time in result + 1..=now { shortfall_at(trace, client, time) > 0 }

  decreases max(now - start_of(trace), 0)

  if shortfall_at(trace, client, now) == 0 { now } else { spell_start(trace, client, now - 1) }
}

// Returns the first time since then at which its shortfall was largest.
pub spec fn spell_peak(trace: Trace, client: Int, now: Int) -> Int {
  claim spell_start(trace, client, now) <= result <= now
  claim every time in spell_start(trace, client, now)..=now {
    shortfall_at(trace, client, time) <= shortfall_at(trace, client, result)
  }

  claim every time in spell_start(trace, client, now)..result {
    shortfall_at(trace, client, time) < shortfall_at(trace, client, result)
  }

  decreases max(now - start_of(trace), 0)

  if shortfall_at(trace, client, now) == 0 { return now }
  earlier = spell_peak(trace, client, now - 1)
  if shortfall_at(trace, client, now) > shortfall_at(trace, client, earlier) {
    now
  } else {
    earlier
  }
}

pub spec fn peak_so_far(trace: Trace, client: Int, now: Int) -> Int {
  shortfall_at(trace, client, spell_peak(trace, client, now))
}

// Returns true if this is the last time at which a spell has a shortfall. Each spell has just one.
pub spec fn ends_spell(trace: Trace, client: Int, last: Int) -> Bool {
  last <= end_of(trace)
    and shortfall_at(trace, client, last) > 0
    and (last == end_of(trace) or shortfall_at(trace, client, last + 1) == 0)
}

// Returns true if such a spell is ended by service, and not by being cleared or by the trace's end.
pub spec fn catches_up(trace: Trace, client: Int, last: Int) -> Bool {
  last < end_of(trace) and is_busy(trace, client, last)
}

// Returns the client's largest shortfall up to `now`.
pub spec fn worst_shortfall(trace: Trace, client: Int, now: Int) -> Int {
  claim result >= 0
  claim every time in start_of(trace)..=now { shortfall_at(trace, client, time) <= result }

  decreases max(now - start_of(trace), 0)

  if now <= start_of(trace) { return 0 }
  max(worst_shortfall(trace, client, now - 1), shortfall_at(trace, client, now))
}

// Returns how far a client's entitlement exceeded its service, in the stretch between two times.
pub spec fn excess(trace: Trace, client: Int, from: Int, to: Int) -> Int {
  lag_at(trace, client, to) - lag_at(trace, client, from)
}

pub spec fn is_busy_stretch(trace: Trace, client: Int, from: Int, to: Int) -> Bool {
  start_of(trace) <= from <= to <= end_of(trace)
    and every tick in from..to { is_busy(trace, client, tick) }
}

// No stretch in which a client had work has a greater excess than its worst shortfall, whatever
// came before that stretch.
pub proof fn no_stretch_is_worse(trace: Trace, client: Int, from: Int, to: Int) {
  require is_busy_stretch(trace, client, from, to)
  claim excess(trace, client, from, to) <= worst_shortfall(trace, client, end_of(trace))

  shortfall_covers_excess(trace, client, from, to)
}

// And one of them has just that excess, if only an empty one.
pub proof fn a_stretch_is_as_bad(trace: Trace, client: Int) {
  require start_of(trace) <= end_of(trace)

  spec to = worst_time(trace, client, end_of(trace))
  spec from = spell_start(trace, client, to)
  claim is_busy_stretch(trace, client, from, to)
  claim excess(trace, client, from, to) == worst_shortfall(trace, client, end_of(trace))

  shortfall_is_excess(trace, client, from, to)
}
