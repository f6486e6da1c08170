// Finds the spells in which a client had a shortfall.
//
// A shortfall is a lag in a ledger that forgives a client whenever it catches up or has no work.
// Only the client that's served can catch up, so a phase doesn't have to visit the others.

part proofs/spells

import ./fraction { Fraction }
import ./gauge { Gauge, is_breach_peak }
import ./ideal { TickParts, parts_per_tick, priority_at, top_of }
import ./ledger { Ledger, Standing, is_catch_up }
import ./meaning { end_of, is_valid_roster, owner_of, running_at, start_of, states_at }
import ./moves { Move, are_moves_at }
import ./payout { has_all_priorities, pays_the_ideal, serves_the_ideal }
import ./peak { PeakInParts }
import ./priorities { Priorities, busy_has_priority }
import ./schedule { Schedule, phase_is_inside, reached }
import ./shortfall {
  catches_up, ends_spell, is_busy, owed, peak_so_far, shortfall_at, spell_peak, spell_start,
  stays_behind, stays_even, steady_while_unchanged,
}
import ./span { Span, Ticks }
import ./trace { Trace }

pub data Spell {
  // From the spell's start to the first time of its peak.
  rise: Span,

  peak: ProofOnly<PeakInParts>,

  // The peak's amount, if it breaks the client's limit. The others would cost too much to store.
  breach_peak: Frozen<Fraction>?,

  end: Int,
  has_caught_up: Bool,
}

// Each client's spells, in order of time, and the highest of their peaks.
pub data Findings { spells: List<List<Spell>>, worst: List<Fraction> }

pub fn Spell.caught_up(self) -> Int? {
  if @has_caught_up { @end } else { none }
}

// Returns the last time at which the spell had a shortfall.
pub spec fn Spell.last(self) -> Int { @end - Int(@has_caught_up) }

pub spec fn Spell.is_true_of(self, trace: Trace, client: Int) -> Bool {
  ends_spell(trace, client, @last())
    and @rise.start == spell_start(trace, client, @last())
    and @rise.end == spell_peak(trace, client, @last())
    and @peak.amount == peak_so_far(trace, client, @last())
    and @has_caught_up == catches_up(trace, client, @last())
}

// Returns true if these are the client's spells that were over before `now`, each once, in order.
pub spec fn are_spells_before(trace: Trace, client: Int, spells: [Spell], now: Int) -> Bool {
  opaque

  (every spell in spells { spell.is_true_of(trace, client) and spell.last() < now })
    and (every j, later in spells {
      every i in 0..j { spells[i].last() < later.last() }
    })
    and every last in start_of(trace)..now {
      if ends_spell(trace, client, last) {
        any spell in spells { spell.last() == last }
      }
    }
}

pub spec fn are_spells(trace: Trace, spells: [List<Spell>]) -> Bool {
  spells.size == trace.clients.size
    and every client, own in spells { are_spells_before(trace, client, own, end_of(trace) + 1) }
}

pub spec fn have_breach_peaks(spells: [Spell], limit: Ticks?, per_tick: Int) -> Bool {
  every spell in spells {
    is_breach_peak(spell.breach_peak, spell.peak, limit, per_tick)
  }
}

// Returns the highest of these spells' peaks, in parts, or 0.
pub spec fn highest_of(spells: [Spell]) -> Int {
  claim result >= 0 and every spell in spells { spell.peak.amount <= result }
  claim result == 0 or any spell in spells { spell.peak.amount == result }

  last = spells.last() else return 0
  max(highest_of(spells[..spells.size - 1]), last.peak.amount)
}

pub spec fn Findings.have_peaks(self, limits: [Ticks?], per_tick: Int) -> Bool {
  @worst.size == @spells.size <= limits.size and every client, own in @spells {
    have_breach_peaks(own, limits[client], per_tick)
      and @worst[client].is_ratio(highest_of(own), per_tick)
  }
}

pub fn find_spells(schedule: Schedule, priorities: Priorities, limits: [Ticks?]) -> Findings {
  spec trace = schedule.trace
  proved require priorities.are_of(trace) and limits.size == trace.clients.size
  claim are_spells(trace, result.spells) and result.have_peaks(limits, parts_per_tick(trace))

  var watch = Watch(schedule, limits), moves = List<Move>()
  spec fresh = watch
  for at, phase in schedule.phases {
    spec now = reached(schedule.phases, at, schedule.span.start)

    invariant watch.has_terms_of(fresh) and watch.is_right_at(now) and watch.knows_work(now - 1)

    proof phase_is_inside(schedule, at)
    priorities.look_up_moves(schedule, phase, edit moves)
    watch.make_moves(moves, phase.span.start)
    if phase.running is some(task) {
      served = schedule.job(task).client
      watch.start_spells(priorities, served, phase.span.start)
      watch.serve(priorities, served, phase.span)
    } else {
      proof right_after_idling(watch, phase.span)
    }
  }

  for client in 0..watch.histories.size {
    // The trace's end closes each open spell, just as clearing it would.
    invariant watch.has_terms_of(fresh) and watch.is_right_at(schedule.span.end)
    invariant every other in 0..client { watch.since(other) is none }

    watch.clear(client, schedule.span.end)
  }

  var found = Findings { spells: [], worst: [] }
  spec histories = watch.histories
  for client, history in take watch.histories {
    invariant found.spells.size == client and found.have_peaks(limits, parts_per_tick(trace))
    invariant every i, own in found.spells { own == histories[i].ended }

    found.worst.push(history.gauge.worst())
    found.spells.push(history.ended)
  }

  found
}

// `since` is the start of the spell that the client is in, if any.
type History { since: Int? = none, ended: List<Spell> = [], gauge: Gauge }
  claim have_breach_peaks(@ended, @gauge.limit, @gauge.per_tick())
  claim @gauge.highest.parts.amount == highest_of(@ended)

type Watch {
  trace: ProofOnly<Trace>,
  ledger: Ledger,
  histories: List<History>,

  // The clients that have work and no shortfall, by priority. One that has moved on may still be
  // listed.
  even: Map<Int, List<Size>>,
}

fn Watch.new(schedule: Schedule, limits: [Ticks?]) -> Watch {
  spec start = schedule.span.start
  proved require limits.size == schedule.trace.clients.size
  claim every client, limit in limits { result.histories[client].gauge.limit == limit }
  claim result.trace == schedule.trace
    and result.is_right_at(start)
    and result.knows_work(start - 1)

  tick: ProofOnly<TickParts> = proof_only(TickParts { per_tick: parts_per_tick(schedule.trace) })
  Watch {
    trace: schedule.trace,
    ledger: Ledger(schedule.roster.weights, schedule.span.start),
    histories: limits.map(limit => History { gauge: Gauge(limit, schedule.span.start, tick) }),
    even: Map(),
  }
}

// Makes a phase's moves, which clears the shortfall of any client that they leave without work.
fn Watch.make_moves(edit self, moves: [Move], now: Int) {
  spec trace = old @trace
  proved require are_moves_at(moves, @trace, now, among: none)
  proved require every move in moves { move.priority == priority_at(@trace, move.client, now) }
  proved require @is_right_at(now) and @knows_work(now - 1)
  claim @has_terms_of(old self) and @is_right_at(now) and @knows_work(now)

  @ledger.make_moves(moves)
  for done, move in moves {
    invariant @has_terms_of(old self)
      and @is_right_at(now)
      and has_all_priorities(@ledger, trace, now)
    invariant every client in 0..trace.clients.size {
      @is_placed(client, now) or any later in moves[done..] { later.client == client }
    }

    proof busy_has_priority(trace, move.client, now)
    match move.priority {
      some(priority) => @list_if_even(move.client, priority)
      none => @clear(move.client, now)
    }
  }
}

// Starts a spell for each client that isn't in one, and is about to earn without being served.
fn Watch.start_spells(edit self, priorities: Priorities, served: Size, now: Int) {
  spec trace = old @trace
  proved require priorities.are_of(@trace) and serves(@trace, served, now)
  proved require @is_right_at(now) and @knows_work(now)
  claim @has_terms_of(old self) and @is_ready_to_serve(served, now)

  proof who_falls_behind(trace, @ledger, served, now)
  top = @ledger.top()
  listed = @even.swap_remove(top) else []
  for done, client in listed {
    invariant @has_terms_of(old self) and @is_right_at(now)
    invariant every other in 0..trace.clients.size {
      if other != served and @ledger.priority(other) == top {
        @since(other) is not none or listed[done..].has(other)
      } else {
        @since(other) == (old self).since(other)
      }
    }

    if client == served or priorities.of(client, now) != top { continue }
    edit history = @histories[client]
    proof tracked_after_start(trace, client, history, @ledger.standing(client), now)
    history.since = history.since else now
  }
}

fn Watch.serve(edit self, priorities: Priorities, client: Size, span: Span) {
  spec trace = old @trace
  proved require priorities.are_of(@trace) and serves(@trace, client, span.start)
  proved require is_unchanged(@trace, span) and @is_ready_to_serve(client, span.start)
  claim @has_terms_of(old self) and @is_right_at(span.end) and @knows_work(span.start)

  proof who_falls_behind(trace, @ledger, client, span.start)
  caught_up = @ledger.catch_up_time(client, span)
  spec ready = self
  spec before = @ledger.standing(client)
  prove is_catch_up(caught_up, span, before.lag, -owed(trace, client, span.start))
  @ledger.serve(client, span)
  proof others_after_service(ready, @ledger, client, span)
  spec served = @ledger.standing(client)
  if caught_up is some(end) {
    @forgive(client, end, has_caught_up: true)
    proof tracked_after_catching_up(
      trace,
      client,
      ready.histories[client],
      @histories[client],
      before,
      served,
      @ledger.standing(client),
      span,
      end,
    )
  } else {
    proof tracked_after_span(trace, client, @histories[client], before, served, span)
  }

  priority = priorities.of(client, span.start) else panic("a client that's served has work")
  @list_if_even(client, priority)
}

fn Watch.list_if_even(edit self, client: Size, priority: Int) {
  claim identical(self, Watch { ..old self, even: @even })
  claim @since(client) is not none or @is_listed(client, priority)
  claim every other: Size {
    every level: Int {
      if (old self).is_listed(other, level) { @is_listed(other, level) }
    }
  }

  if @histories[client].since is none { @even.get_or_insert(priority, []).push(client) }
}

fn Watch.clear(edit self, client: Size, now: Int) {
  proved require @is_right_at(now) and not catches_up(@trace, client, now)
  claim @is_right_at(now) and @since(client) is none and @differs_only_in(client, old self)

  if @histories[client].since is none { return }
  @forgive(client, now, has_caught_up: false)
  proof tracked_after_clearing(
    @trace,
    client,
    (old @histories)[client],
    @histories[client],
    (old @ledger).standing(client),
    @ledger.standing(client),
    now,
  )
}

// Brings the client's lag to 0, and ends its spell if it's in one.
fn Watch.forgive(edit self, client: Size, end: Int, has_caught_up: Bool) {
  proved require client < @histories.size == @ledger.size()
  proved require @histories[client].gauge.per_tick() == @ledger.per_tick()
  claim @differs_only_in(client, old self) and is_even(@ledger.standing(client))
  claim @histories[client].closes(
    (old @histories)[client],
    (old @ledger).standing(client).behind,
    end,
    has_caught_up,
  )

  peak = @ledger.forgive(client, end)
  edit history = @histories[client]
  start = history.since.take() else return
  rise = Span { start, end: peak.at }
  breach_peak = history.gauge.measure(peak)
  history.ended.push(Spell { rise, peak: peak.parts, breach_peak, end, has_caught_up })
}
