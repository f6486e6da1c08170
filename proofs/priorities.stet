// The invariants of a history of priorities, and lemmas about what a client's priority implies.

part of priorities

pub proof fn busy_has_priority(trace: Trace, client: Int, tick: Int) {
  claim is_busy(trace, client, tick) == (priority_at(trace, client, tick) is not none)
}

spec fn latest(entries: [Entry], tick: Int) -> Int? {
  last = entries.last() else return none
  if last.at <= tick { last.priority } else { latest(entries[..entries.size - 1], tick) }
}

spec fn are_by_time(entries: [Entry]) -> Bool {
  every j, later in entries {
    every i in 0..j { entries[i].at <= later.at }
  }
}

spec fn is_right_until(trace: Trace, client: Int, entries: [Entry], now: Int) -> Bool {
  opaque

  are_by_time(entries)
    and (every entry in entries { entry.at <= now })
    and every tick in start_of(trace)..now {
      latest(entries, tick) == priority_at(trace, client, tick)
    }
}

spec fn are_right_until(trace: Trace, entries: [List<Entry>], now: Int) -> Bool {
  entries.size == trace.clients.size
    and every client, own in entries { is_right_until(trace, client, own, now) }
}

// Returns true if each client's last entry has its priority in this tick.
spec fn are_current(trace: Trace, entries: [List<Entry>], tick: Int) -> Bool {
  every client, own in entries { own.last()?.priority == priority_at(trace, client, tick) }
}

proof fn right_after_entry(trace: Trace, client: Int, entries: [Entry], entry: Entry) {
  require is_right_until(trace, client, entries, entry.at)
  claim is_right_until(trace, client, entries + [entry], entry.at)
}

proof fn right_after_phase(trace: Trace, phase: Phase, entries: [List<Entry>]) {
  require phase.follows(trace) and are_right_until(trace, entries, phase.span.start)
  require are_current(trace, entries, phase.span.start)
  claim are_right_until(trace, entries, phase.span.end)
  claim are_current(trace, entries, phase.span.end - 1)
}

// Returns true if one of these changes is to a task of this client.
spec fn concerns(trace: Trace, changes: [Change], client: Int) -> Bool {
  any change in changes { owner_of(trace, change.task) == client }
}

// A client keeps its priority unless one of its tasks changes.
proof fn changes_name_movers(trace: Trace, phase: Phase) {
  require phase.follows(trace)

  spec now = phase.span.start
  claim every client in 0..trace.clients.size {
    concerns(trace, phase.changes, client)
      or priority_at(trace, client, now) == priority_at(trace, client, now - 1)
  } by {
    if not concerns(trace, phase.changes, client) {
      others_changes(trace, states_at(trace, now - 1), phase.changes, client)
    }
  }
}

proof fn others_changes(trace: Trace, states: [State], changes: [Change], client: Int) {
  require not concerns(trace, changes, client)
  claim every task in 0..states.size {
    if owner_of(trace, task) == client { changed(states, changes)[task] == states[task] }
  }

  if changes.size > 0 {
    others_changes(trace, states, changes[..changes.size - 1], client)
  }
}

// The clients that are sharing are those with the highest priority, and there's one if a task runs.
pub proof fn top_priority_shares(trace: Trace, tick: Int) {
  require is_valid_roster(trace.clients, trace.tasks)

  spec states = states_at(trace, tick)
  spec top = top_of(trace, states)
  claim every client in 0..trace.clients.size {
    (priority_at(trace, client, tick) else top) <= top
      and (priority_at(trace, client, tick) == top) == is_sharing(trace, states, client)
  }

  claim running_at(trace, tick) is none
    or any client in 0..trace.clients.size { is_sharing(trace, states, client) }

  prove every task in 0..states.size {
    if has_work_in(states, task) {
      0 <= owner_of(trace, task) < trace.clients.size
        and priority_at(trace, owner_of(trace, task), tick) is some(priority)
        and priority_of(trace, task) <= priority
    }
  }
}
