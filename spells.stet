// Finds the spells in which a client had a shortfall.
//
// A shortfall is a lag in a ledger that forgives a client whenever it catches up or has no work.
// Only the client that's served can catch up, so a phase doesn't have to visit the others.

part proofs/spells

import ./balance { PeakInParts }
import ./fraction { Fraction }
import ./ideal { parts_per_tick, top_of }
import ./ledger { Ledger, Standing, is_catch_up }
import ./meaning { end_of, is_valid_roster, owner_of, running_at, start_of, states_at }
import ./priorities {
  Priorities, busy_has_priority, changes_name_movers, concerns, has_priorities, pays_the_ideal,
  priority_at, serves_the_ideal,
}
import ./schedule { Phase, Schedule, job_is_task, phase_is_inside, reached, runs_throughout }
import ./shortfall {
  catches_up, ends_spell, is_busy, is_steady, owed, peak_so_far, shortfall_at, spell_peak,
  spell_start, stays_behind, stays_even, steady_while_unchanged,
}
import ./span { Span }
import ./trace { Trace }

// `rise` is from the spell's start to the first time of its peak.
pub data Spell { rise: Span, peak: Fraction, end: Int, has_caught_up: Bool }

pub fn Spell.caught_up(self) -> Int? {
  if @has_caught_up { @end } else { none }
}

// Returns the last time at which the spell had a shortfall.
pub spec fn Spell.last(self) -> Int { @end - Int(@has_caught_up) }

pub spec fn Spell.is_true_of(self, trace: Trace, client: Int) -> Bool {
  ends_spell(trace, client, @last())
    and @rise.start == spell_start(trace, client, @last())
    and @rise.end == spell_peak(trace, client, @last())
    and @peak.is_ratio(peak_so_far(trace, client, @last()), parts_per_tick(trace))
    and @has_caught_up == catches_up(trace, client, @last())
}

// Returns true if these are the client's spells that were over before `now`, each once, in order.
pub spec fn are_spells_before(trace: Trace, client: Int, spells: [Spell], now: Int) -> Bool {
  opaque

  (every spell in spells { spell.is_true_of(trace, client) and spell.last() < now })
    and (every j, later in spells {
      every i in 0..j { spells[i].last() < later.last() }
    })
    and every last in start_of(trace)..now {
      if ends_spell(trace, client, last) {
        any spell in spells { spell.last() == last }
      }
    }
}

pub spec fn are_spells(trace: Trace, spells: [List<Spell>]) -> Bool {
  spells.size == trace.clients.size
    and every client, own in spells { are_spells_before(trace, client, own, end_of(trace) + 1) }
}

// Returns each client's spells, in order of time.
pub fn find_spells(schedule: Schedule, priorities: Priorities) -> List<List<Spell>> {
  spec trace = schedule.trace
  proved require priorities.are_of(trace)
  claim are_spells(trace, result)

  var watch = Watch(schedule)
  for at, phase in schedule.phases {
    spec now = reached(schedule.phases, at, schedule.span.start)

    invariant watch.trace == trace and watch.is_right_at(now) and watch.knows_work(now - 1)

    proof phase_is_inside(schedule, at)
    watch.enter(schedule, priorities, phase)
    if phase.running is some(task) {
      served = schedule.job(task).client
      watch.start_spells(priorities, served, phase.span.start)
      watch.serve(priorities, served, phase.span)
    } else {
      proof right_after_idling(watch, phase.span)
    }

    proof work_after_phase(watch, phase.span)
  }

  for client in 0..watch.histories.size {
    // The trace's end closes each open spell, just as clearing it would.
    invariant watch.trace == trace and watch.is_right_at(schedule.span.end)
    invariant every other in 0..client { watch.since(other) is none }

    watch.clear(client, schedule.span.end)
  }

  var spells = List<List<Spell>>()
  spec histories = watch.histories
  for client, history in take watch.histories {
    invariant spells.size == client and every i, own in spells { own == histories[i].ended }

    spells.push(history.ended)
  }

  spells
}

// `since` is the start of the spell that the client is in, if any.
type History { since: Int? = none, ended: List<Spell> = [] }

type Watch {
  trace: ProofOnly<Trace>,
  ledger: Ledger,
  histories: List<History>,

  // The clients that have work and no shortfall, by priority. One that has moved on may still be
  // listed.
  even: Map<Int, List<Size>>,
}

fn Watch.new(schedule: Schedule) -> Watch {
  spec start = schedule.span.start
  claim result.trace == schedule.trace
    and result.is_right_at(start)
    and result.knows_work(start - 1)

  weights = schedule.roster.weights
  Watch {
    trace: schedule.trace,
    ledger: Ledger(weights, schedule.span.start),
    histories: List.filled(weights.size, History {}),
    even: Map(),
  }
}

// Makes a phase's changes, which clears the shortfall of any client that they leave without work.
fn Watch.enter(edit self, schedule: Schedule, priorities: Priorities, phase: Phase) {
  spec trace = schedule.trace
  spec now = phase.span.start
  proved require @trace == trace and priorities.are_of(trace)
  proved require phase.follows(trace) and start_of(trace) <= now < end_of(trace)
  proved require @is_right_at(now) and @knows_work(now - 1)
  claim @trace == trace and @is_right_at(now) and @knows_work(now)

  proof changes_name_movers(trace, phase)
  priorities.enter(schedule, phase, edit @ledger)
  for done, change in phase.changes {
    invariant @trace == trace and @is_right_at(now) and has_priorities(@ledger, trace, now)
    invariant every client in 0..trace.clients.size {
      @is_placed(client, now) or concerns(trace, phase.changes[done..], client)
    }

    proof job_is_task(schedule, change.task)
    client = schedule.job(change.task).client
    proof busy_has_priority(trace, client, now)
    match priorities.of(client, phase.span.start) {
      some(priority) => @list_if_even(client, priority)
      none => @clear(client, phase.span.start)
    }
  }
}

// Starts a spell for each client that isn't in one, and is about to earn without being served.
fn Watch.start_spells(edit self, priorities: Priorities, served: Size, now: Int) {
  spec trace = old @trace
  proved require priorities.are_of(@trace) and serves(@trace, served, now)
  proved require @is_right_at(now) and @knows_work(now)
  claim @trace == trace and @is_ready_to_serve(served, now)

  proof who_falls_behind(trace, @ledger, served, now)
  top = @ledger.top()
  listed = @even.swap_remove(top) else []
  for done, client in listed {
    invariant @is_right_at(now)
    invariant every other in 0..trace.clients.size {
      if other != served and @ledger.priority(other) == top {
        @since(other) is not none or listed[done..].has(other)
      } else {
        @since(other) == (old self).since(other)
      }
    }

    if client == served or priorities.of(client, now) != top { continue }
    edit history = @histories[client]
    proof tracked_after_start(trace, client, history, @ledger.standing(client), now)
    history.since = history.since else now
  }
}

fn Watch.serve(edit self, priorities: Priorities, client: Size, span: Span) {
  spec trace = old @trace
  proved require priorities.are_of(@trace) and serves(@trace, client, span.start)
  proved require is_unchanged(@trace, span) and @is_ready_to_serve(client, span.start)
  claim @trace == trace and @is_right_at(span.end) and @knows_work(span.start)

  proof who_falls_behind(trace, @ledger, client, span.start)
  caught_up = @ledger.catch_up_time(client, span)
  spec ready = self
  spec before = @ledger.standing(client)
  prove is_catch_up(caught_up, span, before.lag, -owed(trace, client, span.start))
  @ledger.serve(client, span)
  proof others_after_service(ready, @ledger, client, span)
  spec served = @ledger.standing(client)
  if caught_up is some(end) {
    @forgive(client, end, has_caught_up: true)
    proof tracked_after_catching_up(
      trace,
      client,
      ready.histories[client],
      @histories[client],
      before,
      served,
      @ledger.standing(client),
      span,
      end,
    )
  } else {
    proof tracked_after_span(trace, client, @histories[client], before, served, span)
  }

  priority = priorities.of(client, span.start) else panic("a client that's served has work")
  @list_if_even(client, priority)
}

fn Watch.list_if_even(edit self, client: Size, priority: Int) {
  claim identical(self, Watch { ..old self, even: @even })
  claim @since(client) is not none or @is_listed(client, priority)
  claim every other: Size {
    every level: Int {
      if (old self).is_listed(other, level) { @is_listed(other, level) }
    }
  }

  if @histories[client].since is none { @even.get_or_insert(priority, []).push(client) }
}

fn Watch.clear(edit self, client: Size, now: Int) {
  proved require @is_right_at(now) and not catches_up(@trace, client, now)
  claim @is_right_at(now) and @since(client) is none and @differs_only_in(client, old self)

  if @histories[client].since is none { return }
  @forgive(client, now, has_caught_up: false)
  proof tracked_after_clearing(
    @trace,
    client,
    (old @histories)[client],
    @histories[client],
    (old @ledger).standing(client),
    @ledger.standing(client),
    now,
  )
}

// Brings the client's lag to 0, and ends its spell if it's in one.
fn Watch.forgive(edit self, client: Size, end: Int, has_caught_up: Bool) {
  proved require client < @histories.size == @ledger.size()
  claim @differs_only_in(client, old self) and is_even(@ledger.standing(client))
  claim @histories[client].closes(
    (old @histories)[client],
    (old @ledger).standing(client).behind,
    @ledger.per_tick(),
    end,
    has_caught_up,
  )

  worst = @ledger.forgive(client, end)
  edit history = @histories[client]
  start = history.since.take() else return
  rise = Span { start, end: worst.at }
  history.ended.push(Spell { rise, peak: worst.amount, end, has_caught_up })
}
