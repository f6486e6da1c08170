// The invariants and lemmas that show a forgiving ledger to follow each client's shortfall.

part of spells

// Returns true if this tick adds to the client's shortfall.
spec fn falls_behind(trace: Trace, client: Int, tick: Int) -> Bool {
  catches_up(trace, client, tick) and owed(trace, client, tick) > 0
}

spec fn is_even(standing: Standing) -> Bool { standing.lag == 0 and standing.behind.amount == 0 }

// Returns true if a client's history and standing are right at the time `now`. A spell that's about
// to start may already be open, and one that's about to be cleared may already be closed.
spec fn is_tracked(
  trace: Trace,
  client: Int,
  history: History,
  standing: Standing,
  now: Int,
) -> Bool {
  opaque

  shortfall = shortfall_at(trace, client, now)
  match history.since {
    none => is_even(standing)
      and (shortfall == 0 or not catches_up(trace, client, now))
      and are_spells_before(trace, client, history.ended, now + 1)
    some(start) => start == spell_start(trace, client, now)
      and standing.lag == shortfall
      and standing.behind.amount == peak_so_far(trace, client, now)
      and (if shortfall > 0 {
        standing.behind.at == spell_peak(trace, client, now)
      } else {
        falls_behind(trace, client, now)
      })
      and are_spells_before(trace, client, history.ended, now)
  }
}

spec fn Watch.since(self, client: Int) -> Int? { @histories.get(client)?.since }

spec fn Watch.is_right_at(self, now: Int) -> Bool {
  start_of(@trace) <= now <= end_of(@trace)
    and @histories.size == @ledger.size() == @trace.clients.size
    and @ledger.per_tick() == parts_per_tick(@trace)
    and every client, history in @histories {
      is_tracked(@trace, client, history, @ledger.standing(client), now)
        and history.gauge.per_tick() == parts_per_tick(@trace)
    }
}

spec fn Watch.is_listed(self, client: Int, priority: Int) -> Bool {
  @even.get(priority) is some(listed) and listed.has(client)
}

// Returns true if a client with work in this tick is in a spell or listed, and any other is in
// none.
spec fn Watch.is_placed(self, client: Int, tick: Int) -> Bool {
  match priority_at(@trace, client, tick) {
    some(priority) => @since(client) is not none or @is_listed(client, priority)
    none => @since(client) is none
  }
}

spec fn Watch.knows_work(self, tick: Int) -> Bool {
  has_all_priorities(@ledger, @trace, tick)
    and every client in 0..@trace.clients.size { @is_placed(client, tick) }
}

// Returns true if every client that's about to fall behind is in a spell.
spec fn Watch.is_ready_to_serve(self, served: Int, now: Int) -> Bool {
  @is_right_at(now)
    and has_all_priorities(@ledger, @trace, now)
    and every client in 0..@trace.clients.size {
      client == served
        or (@is_placed(client, now)
          and (@since(client) is not none or not falls_behind(@trace, client, now)))
    }
}

// Returns true if it watches the same trace as before, with the same limits.
spec fn Watch.has_terms_of(self, before: Watch) -> Bool {
  @trace == before.trace
    and @histories.size == before.histories.size
    and every client, history in @histories {
      history.gauge.limit == before.histories[client].gauge.limit
        and history.gauge.per_tick() == before.histories[client].gauge.per_tick()
    }
}

spec fn Watch.differs_only_in(self, client: Int, before: Watch) -> Bool {
  @has_terms_of(before)
    and identical(@even, before.even)
    and @ledger.has_priorities_of(before.ledger)
    and @histories.size == before.histories.size == @ledger.size()
    and every other, history in @histories {
      other == client
        or (history == before.histories[other]
          and @ledger.standing(other) == before.ledger.standing(other))
    }
}

// Returns true if this is the history `before`, with any open spell ended in this way.
spec fn History.closes(
  self,
  before: History,
  peak: PeakInParts,
  end: Int,
  has_caught_up: Bool,
) -> Bool {
  @since is none and match before.since {
    none => @ended == before.ended
    some(start) => @ended.last() is some(spell)
      and @ended == before.ended + [spell]
      and spell.rise.start == start
      and spell.rise.end == peak.at
      and spell.peak.amount == peak.amount
      and spell.end == end
      and spell.has_caught_up == has_caught_up
  }
}

spec fn serves(trace: Trace, client: Int, tick: Int) -> Bool {
  is_valid_roster(trace.clients, trace.tasks)
    and start_of(trace) <= tick < end_of(trace)
    and running_at(trace, tick) is some(task)
    and owner_of(trace, task) == client
}

spec fn is_unchanged(trace: Trace, span: Span) -> Bool {
  start_of(trace) <= span.start < span.end <= end_of(trace) and every tick in span.start..span.end {
    states_at(trace, tick) == states_at(trace, span.start)
  }
}

// Returns true if a standing has moved by what the client was owed in a span.
spec fn has_moved(
  trace: Trace,
  client: Int,
  before: Standing,
  after: Standing,
  span: Span,
) -> Bool {
  after.lag == before.lag + (span.end - span.start) * owed(trace, client, span.start)
    and after.behind == before.behind.raised(after.lag, span.end)
}

proof fn who_falls_behind(trace: Trace, ledger: Ledger, served: Int, now: Int) {
  require serves(trace, served, now) and has_all_priorities(ledger, trace, now)

  spec top = top_of(trace, states_at(trace, now))
  claim ledger.has_top(top) and 0 <= served < ledger.size() and is_busy(trace, served, now)
  claim ledger.priority(served) is not none
  claim owed(trace, served, now) == ledger.rate(served, top) - ledger.per_tick()
  claim every client in 0..ledger.size() {
    client == served
      or if ledger.priority(client) == top {
        falls_behind(trace, client, now)
      } else {
        owed(trace, client, now) == 0
      }
  }

  pays_the_ideal(trace, ledger, now, among: none)
}

proof fn one_spell_ends(trace: Trace, client: Int, spells: [Spell], spell: Spell) {
  require are_spells_before(trace, client, spells, spell.last()) and spell.is_true_of(trace, client)
  claim are_spells_before(trace, client, spells + [spell], spell.last() + 1)
}

proof fn tracked_after_start(
  trace: Trace,
  client: Int,
  history: History,
  standing: Standing,
  now: Int,
) {
  require is_tracked(trace, client, history, standing, now) and falls_behind(trace, client, now)
  claim every started: History {
    if started.ended == history.ended and started.since == (history.since else now) {
      is_tracked(trace, client, started, standing, now)
    }
  }
}

proof fn tracked_after_clearing(
  trace: Trace,
  client: Int,
  open: History,
  closed: History,
  before: Standing,
  after: Standing,
  now: Int,
) {
  require is_tracked(trace, client, open, before, now) and open.since is not none
  require now <= end_of(trace) and not catches_up(trace, client, now)
  require closed.closes(open, before.behind, now, false) and is_even(after)
  claim is_tracked(trace, client, closed, after, now)
}

// A client stays in its spell, or out of one, unless it catches up.
proof fn tracked_after_span(
  trace: Trace,
  client: Int,
  history: History,
  before: Standing,
  after: Standing,
  span: Span,
) {
  spec slope = owed(trace, client, span.start)
  spec busy = is_busy(trace, client, span.start)

  require is_unchanged(trace, span) and is_tracked(trace, client, history, before, span.start)
  require has_moved(trace, client, before, after, span) and (history.since is none or busy)
  require if slope > 0 { history.since is not none }
  require if slope < 0 { after.lag > 0 }

  claim is_tracked(trace, client, history, after, span.end)

  steady_while_unchanged(trace, client, span.start, span.end)
  if history.since is none {
    stays_even(trace, client, span.start, span.end, busy, slope)
  } else {
    stays_behind(trace, client, span.start, span.end, slope)
  }
}

proof fn tracked_after_catching_up(
  trace: Trace,
  client: Int,
  open: History,
  closed: History,
  before: Standing,
  served: Standing,
  after: Standing,
  span: Span,
  end: Int,
) {
  spec slope = owed(trace, client, span.start)

  require is_unchanged(trace, span) and is_busy(trace, client, span.start)
  require is_tracked(trace, client, open, before, span.start)
    and has_moved(trace, client, before, served, span)
  require is_catch_up(end, span, before.lag, -slope)
  require closed.closes(open, served.behind, end, true) and is_even(after)

  claim is_tracked(trace, client, closed, after, span.end)

  steady_while_unchanged(trace, client, span.start, span.end)
  if open.since is none {
    stays_even(trace, client, span.start, span.end, true, slope)
  } else {
    // The spell goes on until the tick before `end`, and there's no shortfall from then on.
    prove before.lag > 0 and span.start < end
    prove served.lag <= before.lag <= before.behind.amount
    stays_behind(trace, client, span.start, end - 1, slope)
    stays_even(trace, client, end, span.end, true, slope)
    if closed.ended.last() is some(spell) { one_spell_ends(trace, client, open.ended, spell) }
  }
}

proof fn others_after_service(watch: Watch, ledger: Ledger, served: Int, span: Span) {
  spec trace = watch.trace

  require serves(trace, served, span.start) and is_unchanged(trace, span)
  require watch.is_ready_to_serve(served, span.start)
  require ledger.has_served(watch.ledger, served, span, top_of(trace, states_at(trace, span.start)))

  claim ledger.has_priorities_of(watch.ledger)
  claim has_moved(trace, served, watch.ledger.standing(served), ledger.standing(served), span)
  claim every client, history in watch.histories {
    client == served or is_tracked(trace, client, history, ledger.standing(client), span.end)
  } by {
    if client != served {
      busy_has_priority(trace, client, span.start)
      tracked_after_span(
        trace,
        client,
        history,
        watch.ledger.standing(client),
        ledger.standing(client),
        span,
      )
    }
  }

  who_falls_behind(trace, watch.ledger, served, span.start)
  serves_the_ideal(trace, watch.ledger, ledger, span, served, among: none)
}

proof fn right_after_idling(watch: Watch, span: Span) {
  spec trace = watch.trace

  require is_unchanged(trace, span) and running_at(trace, span.start) is none
  require watch.is_right_at(span.start) and watch.knows_work(span.start)

  claim watch.is_right_at(span.end)

  prove every client, history in watch.histories {
    is_tracked(trace, client, history, watch.ledger.standing(client), span.end)
  } by {
    spec standing = watch.ledger.standing(client)
    tracked_after_span(trace, client, history, standing, standing, span)
  }
}
