// What a backlog counts, and how a change of state moves that.

part of backlog

spec fn backlog_size(trace: Trace, states: [State], client: Int, priority: Int) -> Int {
  backlog_of_first(trace, states, client, priority, states.size)
}

spec fn backlog_of_first(
  trace: Trace,
  states: [State],
  client: Int,
  priority: Int,
  count: Int,
) -> Int {
  range_list(0, count).count(task => {
    has_work_in(states, task)
      and owner_of(trace, task) == client
      and priority_of(trace, task) == priority
  })
}

spec fn Backlog.has_top(self, top: Int?) -> Bool {
  (if top is some(priority) { @count(priority) > 0 }) and every priority: Int {
    if @count(priority) > 0 { top is some(highest) and priority <= highest }
  }
}

spec fn counts_work(trace: Trace, states: [State], backlogs: [Backlog]) -> Bool {
  backlogs.size == trace.clients.size and every client, backlog in backlogs {
    every priority: Int {
      backlog.count(priority) == backlog_size(trace, states, client, priority)
    }
  }
}

proof fn tops_are_priorities(trace: Trace, tick: Int, backlogs: [Backlog]) {
  require counts_work(trace, states_at(trace, tick), backlogs)
  claim every client, backlog in backlogs { backlog.has_top(priority_at(trace, client, tick)) }
}

proof fn backlogs_after_change(trace: Trace, states: [State], change: Change) {
  require states.get(change.task) == change.from

  spec after = states.with_item_at(change.task, change.to)
  spec added = Int(has_work(change.to)) - Int(has_work(change.from))
  claim every client in 0..trace.clients.size {
    every priority: Int {
      is_its =
        owner_of(trace, change.task) == client and priority_of(trace, change.task) == priority
      backlog_size(trace, after, client, priority)
        == backlog_size(trace, states, client, priority) + if is_its { added } else { 0 }
    }
  } by {
    first_after_change(trace, states, change, client, priority, states.size)
  }
}

// A project that imports this package proves it again, so the induction is spelled out for speed.
proof fn first_after_change(
  trace: Trace,
  states: [State],
  change: Change,
  client: Int,
  priority: Int,
  count: Int,
) {
  require states.get(change.task) == change.from and 0 <= count <= states.size

  spec after = states.with_item_at(change.task, change.to)
  spec added = Int(has_work(change.to)) - Int(has_work(change.from))
  spec is_its =
    owner_of(trace, change.task) == client and priority_of(trace, change.task) == priority
  claim backlog_of_first(trace, after, client, priority, count)
    == backlog_of_first(trace, states, client, priority, count)
      + if is_its and change.task < count { added } else { 0 }

  // Only the task that changed can be counted differently.
  if count > 0 {
    first_after_change(trace, states, change, client, priority, count - 1)
    prove has_work_in(after, count - 1)
      == if count - 1 == change.task { has_work(change.to) } else { has_work_in(states, count - 1) }
  }
}
