// The invariants and lemmas that carry the ledger's rules to a whole trace.

part of shares

// Returns true if the backlogs count the work in these states, and the ledger has each one's top.
spec fn knows_work(trace: Trace, states: [State], backlogs: [Backlog], ledger: Ledger) -> Bool {
  backlogs.size == trace.clients.size
    and ledger.size() == trace.clients.size
    and every client, backlog in backlogs {
      backlog.has_top(ledger.priority(client)) and every priority: Int {
        backlog.count(priority) == backlog_size(trace, states, client, priority)
      }
    }
}

// Returns true if these are the ideal's amounts for this client at the time `now`.
spec fn is_ideal(standing: Standing, trace: Trace, client: Int, now: Int) -> Bool {
  trace.clients.get(client)?.weight == standing.weight
    and standing.service == service_at(trace, client, now)
    and standing.lag == lag_at(trace, client, now)
    and standing.behind == peak_at(trace, client, :behind, now)
    and standing.ahead == peak_at(trace, client, :ahead, now)
}

spec fn peak_at(trace: Trace, client: Int, side: Side, now: Int) -> PeakInParts {
  at = peak_time(trace, client, side, now)
  PeakInParts { amount: distance_at(trace, client, side, at), at }
}

spec fn is_up_to_date(ledger: Ledger, trace: Trace, now: Int) -> Bool {
  ledger.size() == trace.clients.size
    and ledger.per_tick() == parts_per_tick(trace)
    and every client in 0..ledger.size() { is_ideal(ledger.standing(client), trace, client, now) }
}

// Returns true if the ledger's clients at the priority `top` are the ones that are sharing.
spec fn shares_at(ledger: Ledger, trace: Trace, states: [State], top: Int) -> Bool {
  every client in 0..ledger.size() {
    (ledger.priority(client) == top) == is_sharing(trace, states, client)
  }
}

proof fn top_is_sharing(
  schedule: Schedule,
  states: [State],
  backlogs: [Backlog],
  ledger: Ledger,
  running: Int,
) {
  spec trace = schedule.trace

  require states.size == trace.tasks.size and has_work_in(states, running)
  require knows_work(trace, states, backlogs, ledger)

  spec top = top_of(trace, states)
  claim ledger.has_top(top) and shares_at(ledger, trace, states, top)

  prove every task in 0..states.size {
    if has_work_in(states, task) {
      0 <= owner_of(trace, task) < ledger.size()
        and ledger.priority(owner_of(trace, task)) is some(priority)
        and priority_of(trace, task) <= priority
    }
  } by {
    prove backlog_size(trace, states, owner_of(trace, task), priority_of(trace, task)) > 0
  }

  prove every client in 0..ledger.size() {
    if ledger.priority(client) is some(priority) {
      any task in 0..states.size {
        has_work_in(states, task)
          and owner_of(trace, task) == client
          and priority_of(trace, task) == priority
      }
    }
  }
}

proof fn ledger_after_phase(
  schedule: Schedule,
  at: Int,
  earlier: Ledger,
  ledger: Ledger,
  top: Int,
) {
  require 0 <= at < schedule.phases.size

  spec trace = schedule.trace
  spec span = schedule.phases[at].span
  spec states = states_at(trace, span.start)

  require is_up_to_date(earlier, trace, span.start)
  require match schedule.phases[at].running {
    some(task) => earlier.has_top(top)
      and shares_at(earlier, trace, states, top)
      and ledger.has_served(earlier, owner_of(trace, task), span, top)
    none => identical(ledger, earlier)
  }

  claim is_up_to_date(ledger, trace, span.end)

  phase_is_inside(schedule, at)
  runs_throughout(schedule, at)
  if schedule.phases[at].running is some(task) {
    weight_of_first(earlier, top, earlier.size())
    prove every client in 0..earlier.size() {
      stake(trace, states, client)
        == if earlier.priority(client) == top { earlier.weight(client) } else { 0 }
    }

    prove earlier.total_weight_at(top) == total_stake(trace, states)
    prove every client in 0..ledger.size() {
      is_ideal(ledger.standing(client), trace, client, span.end)
    } by {
      standing_after_service(trace, span, earlier.standing(client), ledger.standing(client), client)
    }
  } else {
    prove every client in 0..ledger.size() {
      is_ideal(ledger.standing(client), trace, client, span.end)
    } by {
      standing_after_idling(trace, span, earlier.standing(client), client)
    }
  }
}

proof fn standing_after_service(
  trace: Trace,
  span: Span,
  before: Standing,
  after: Standing,
  client: Int,
) {
  spec states = states_at(trace, span.start)
  spec parts = parts_per_tick(trace)
  spec ticks = span.end - span.start

  require start_of(trace) <= span.start and running_at(trace, span.start) is not none
  require every tick in span.start..span.end { states_at(trace, tick) == states }
  require total_stake(trace, states) > 0 and is_ideal(before, trace, client, span.start)

  spec earned = parts / total_stake(trace, states) * ticks * stake(trace, states, client)
  spec service = if is_served(trace, client, span.start) { ticks } else { 0 }

  require after == before.after(earned, service, parts, span.end)

  claim is_ideal(after, trace, client, span.end)

  steady_stretch(trace, client, span.start, span.end)
  steady_peak(trace, client, :behind, span.start, span.end)
  steady_peak(trace, client, :ahead, span.start, span.end)
}

proof fn standing_after_idling(trace: Trace, span: Span, standing: Standing, client: Int) {
  require start_of(trace) <= span.start and running_at(trace, span.start) is none
  require every tick in span.start..span.end {
    states_at(trace, tick) == states_at(trace, span.start)
  }

  require is_ideal(standing, trace, client, span.start)

  claim is_ideal(standing, trace, client, span.end)

  steady_stretch(trace, client, span.start, span.end)
  steady_peak(trace, client, :behind, span.start, span.end)
  steady_peak(trace, client, :ahead, span.start, span.end)
}
