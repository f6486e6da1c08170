// The invariants and lemmas that the proofs about idle gaps and starvation use.

part of gaps

// Returns true if the idling before `now` is in `gaps`, except for a gap that's open since `since`.
spec fn has_gaps_until(trace: Trace, gaps: [Span], since: Int?, now: Int) -> Bool {
  open = since else now
  start_of(trace) <= open <= now
    and (since is none or open < now)
    and not is_idling(trace, open - 1)
    and (every tick in open..now { is_idling(trace, tick) })
    and (every gap in gaps { is_idle_gap(trace, gap) and gap.end < open })
    and (every i in 1..gaps.size { gaps[i - 1].end < gaps[i].start })
    and every tick in start_of(trace)..open {
      if is_idling(trace, tick) {
        any gap in gaps { gap.start <= tick < gap.end }
      }
    }
}

spec fn count_with_work(states: [State]) -> Int {
  states.count(state => state is :ready | :running)
}

proof fn work_adds_up(changes: [Change], before: [State], count: Int) {
  require is_difference(changes, before, changed(before, changes)) and 0 <= count <= changes.size
  claim count_with_work(changed(before, changes[..count]))
    == count_with_work(before) + changes[..count].sum(work_added)

  if count > 0 { work_adds_up(changes, before, count - 1) }
}

proof fn idles_throughout(trace: Trace, phase: Phase) {
  require phase.follows(trace)
  require start_of(trace) <= phase.span.start and phase.span.end <= end_of(trace)

  spec states = states_at(trace, phase.span.start)
  claim every tick in phase.span.start..phase.span.end {
    is_idling(trace, tick) == (count_with_work(states) > 0 and phase.running is none)
  }
}

spec fn work_of(trace: Trace, states: [State], client: Int, count: Int) -> Int {
  range_list(0, count).count(task => has_work_in(states, task) and owner_of(trace, task) == client)
}

spec fn counts_work(trace: Trace, states: [State], clients: [Hunger]) -> Bool {
  clients.size == trace.clients.size and every client, hunger in clients {
    hunger.with_work == work_of(trace, states, client, states.size)
  }
}

proof fn work_after_change(trace: Trace, states: [State], change: Change) {
  require states.get(change.task) == change.from

  spec after = states.with_item_at(change.task, change.to)
  claim every client in 0..trace.clients.size {
    work_of(trace, after, client, states.size)
      == work_of(trace, states, client, states.size)
        + if owner_of(trace, change.task) == client { work_added(change) } else { 0 }
  } by {
    first_work_after_change(trace, states, change, client, states.size)
  }
}

proof fn first_work_after_change(
  trace: Trace,
  states: [State],
  change: Change,
  client: Int,
  count: Int,
) {
  require states.get(change.task) == change.from and 0 <= count <= states.size

  spec after = states.with_item_at(change.task, change.to)
  spec is_counted = owner_of(trace, change.task) == client and change.task < count
  claim work_of(trace, after, client, count)
    == work_of(trace, states, client, count) + if is_counted { work_added(change) } else { 0 }

  if count > 0 {
    first_work_after_change(trace, states, change, client, count - 1)
  }
}

proof fn starved_by_count(schedule: Schedule, phase: Phase, client: Int) {
  spec trace = schedule.trace
  spec states = states_at(trace, phase.span.start)

  require phase.follows(trace)

  spec is_served = phase.running is some(task) and schedule.roster.jobs[task].client == client
  claim is_starved_in(trace, states, client)
    == (work_of(trace, states, client, states.size) > 0 and not is_served)
}

// Returns true if this has the client's starvation before `now`, and knows if it goes on from
// there.
spec fn Hunger.is_timed(self, trace: Trace, client: Int, now: Int, goes_on: Bool) -> Bool {
  opaque

  since = if goes_on { now - starved_for(trace, client, now) } else { now }
  (@stopwatch.since is not none) == goes_on
    and (@stopwatch.since else now) == since
    and is_longest_starvation(trace, client, @longest, since)
}

spec fn are_timed(trace: Trace, states: [State], clients: [Hunger], now: Int) -> Bool {
  every client, hunger in clients {
    hunger.is_timed(trace, client, now, is_starved_in(trace, states, client))
  }
}

// Returns true if the clients of these changes know their state from `now` on, and the others still
// have the one before.
spec fn are_told(trace: Trace, changes: [Change], clients: [Hunger], now: Int) -> Bool {
  every client, hunger in clients {
    is_told = any told in changes { owner_of(trace, told.task) == client }
    states = if is_told { states_at(trace, now) } else { states_at(trace, now - 1) }
    hunger.is_timed(trace, client, now, is_starved_in(trace, states, client))
  }
}

proof fn starvation_rises(trace: Trace, client: Int, now: Int) {
  spec since = now - starved_for(trace, client, now)
  claim every time in since..=now { starved_for(trace, client, time) == time - since }

  decreases max(now - start_of(trace), 0)

  if since < now { starvation_rises(trace, client, now - 1) }
}

// A client whose tasks didn't change needn't be told, and nothing changes during a phase.
proof fn timed_after_phase(trace: Trace, phase: Phase, clients: [Hunger]) {
  spec (before, after) =
    (states_at(trace, phase.span.start - 1), states_at(trace, phase.span.start))

  require phase.follows(trace) and start_of(trace) <= phase.span.start
  require are_told(trace, phase.changes, clients, phase.span.start)

  claim are_timed(trace, after, clients, phase.span.end)

  only_changes_differ(before, phase.changes)
  prove every client, hunger in clients {
    hunger.is_timed(trace, client, phase.span.end, is_starved_in(trace, after, client))
  } by {
    steady_starvation(trace, client, hunger, phase.span.start, phase.span.end)
  }
}

proof fn only_changes_differ(before: [State], changes: [Change]) {
  claim every task, state in changed(before, changes) {
    state == before[task] or any change in changes { change.task == task }
  }

  if changes.size > 0 { only_changes_differ(before, changes[..changes.size - 1]) }
}

proof fn steady_starvation(trace: Trace, client: Int, hunger: Hunger, from: Int, to: Int) {
  spec is_starved = is_starved_in(trace, states_at(trace, from), client)

  require start_of(trace) <= from <= to and hunger.is_timed(trace, client, from, is_starved)
  require every tick in from..to { states_at(trace, tick) == states_at(trace, from) }

  claim hunger.is_timed(trace, client, to, is_starved)

  decreases to - from

  if from < to { steady_starvation(trace, client, hunger, from, to - 1) }
}
