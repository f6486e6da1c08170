// What a trace means, one tick at a time. Claims use these definitions, and they never run.
//
// They're written from SPEC.md and NOTES.md, and call none of the audit's code, so that a slip in
// that code can't change them too. Clients and tasks are indexes into the trace's lists.

import ./causes { Cause }
import ./span { Span }
import ./trace { Client, Event, Problem, State, Task, Trace }

// Returns the index of the client with this name, or -1.
pub spec fn client_named(clients: [Client], name: Str) -> Int {
  clients.find_where(client => client.name == name) else -1
}

// Returns the index of the task with this name, or -1.
pub spec fn task_named(tasks: [Task], name: Str) -> Int {
  tasks.find_where(task => task.name == name) else -1
}

// Returns the state that these events leave a task in. One that starts running preempts any other.
pub spec fn state_after(events: [Event], task: Str) -> State {
  last = events.last() else return :blocked
  if last.task == task { return last.state }
  before = state_after(events[..events.size - 1], task)
  if before is :running and last.state is :running { :ready } else { before }
}

// Returns every task's state in one tick. Only the states after an instant's last event count.
pub spec fn states_at(trace: Trace, tick: Int) -> [State] {
  opaque

  claim result.size == trace.tasks.size

  so_far = trace.events[..trace.events.count(event => event.at <= tick)]
  trace.tasks.map(task => state_after(so_far, task.name))
}

pub spec fn start_of(trace: Trace) -> Int { trace.events.first()?.at else trace.end else 0 }

pub spec fn end_of(trace: Trace) -> Int { trace.end else trace.events.last()?.at else 0 }

// Returns true if the worker ran nothing in this tick of the trace, though a task was ready.
pub spec fn is_idling(trace: Trace, tick: Int) -> Bool {
  states = states_at(trace, tick)
  start_of(trace) <= tick < end_of(trace) and states.has(:ready) and not states.has(:running)
}

// Returns true if the worker idled needlessly all through a span, and not just before or after it.
pub spec fn is_idle_gap(trace: Trace, span: Span) -> Bool {
  span.start < span.end
    and (every tick in span.start..span.end { is_idling(trace, tick) })
    and not is_idling(trace, span.start - 1)
    and not is_idling(trace, span.end)
}

// Returns true if these are all of the trace's idle gaps, each once, in order of time.
pub spec fn are_idle_gaps(trace: Trace, gaps: [Span]) -> Bool {
  (every gap in gaps { is_idle_gap(trace, gap) })
    and (every i in 1..gaps.size { gaps[i - 1].end < gaps[i].start })
    and every tick in start_of(trace)..end_of(trace) {
      if is_idling(trace, tick) {
        any gap in gaps { gap.start <= tick < gap.end }
      }
    }
}

// Returns the index of a task's client.
pub spec fn owner_of(trace: Trace, task: Int) -> Int {
  client_named(trace.clients, trace.tasks.get(task)?.client else "")
}

pub spec fn priority_of(trace: Trace, task: Int) -> Int {
  trace.tasks.get(task)?.priority else trace.clients.get(owner_of(trace, task))?.priority else 0
}

pub spec fn running_at(trace: Trace, tick: Int) -> Int? { states_at(trace, tick).find(:running) }

// Returns true if a task was ready, and didn't run, in this tick of the trace.
pub spec fn is_waiting(trace: Trace, task: Int, tick: Int) -> Bool {
  start_of(trace) <= tick < end_of(trace) and states_at(trace, tick).get(task) == :ready
}

// Returns true if a task is ready or running in these states.
pub spec fn has_work_in(states: [State], task: Int) -> Bool {
  states.get(task) is some(state) and state is :ready | :running
}

// Returns true if one of the client's tasks is ready in these states, and none of them is running.
pub spec fn is_starved_in(trace: Trace, states: [State], client: Int) -> Bool {
  (any task, state in states { owner_of(trace, task) == client and state is :ready })
    and not any task, state in states { owner_of(trace, task) == client and state is :running }
}

// Returns how long a client has been starved for, without a break, at the time `now`.
pub spec fn starved_for(trace: Trace, client: Int, now: Int) -> Int {
  claim 0 <= result <= max(now - start_of(trace), 0)

  decreases max(now - start_of(trace), 0)

  if now <= start_of(trace) or not is_starved_in(trace, states_at(trace, now - 1), client) {
    return 0
  }

  starved_for(trace, client, now - 1) + 1
}

// Returns true if this is the first of the client's longest starvations up to `now`, or is none and
// it had none.
pub spec fn is_longest_starvation(trace: Trace, client: Int, longest: Span?, now: Int) -> Bool {
  span = longest
    else return every time in start_of(trace)..=now { starved_for(trace, client, time) == 0 }

  length = span.end - span.start
  0 < length == starved_for(trace, client, span.end)
    and span.end <= now
    and (every time in start_of(trace)..span.end { starved_for(trace, client, time) < length })
    and every time in span.end..=now { starved_for(trace, client, time) <= length }
}

// Returns what a waiting task would blame for this tick.
pub spec fn cause_at(trace: Trace, task: Int, tick: Int) -> Cause {
  running = running_at(trace, tick) else return :idle
  if priority_of(trace, running) < priority_of(trace, task) { return :lower_priority }
  if priority_of(trace, running) > priority_of(trace, task) { return :higher_priority }
  if owner_of(trace, running) == owner_of(trace, task) { :own_client } else { :other_client }
}

// Counts the ticks from `start` up to `end` that a waiting task would blame on this cause.
pub spec fn ticks_lost(trace: Trace, task: Int, cause: Cause, start: Int, end: Int) -> Int {
  range_list(start, end).count(tick => cause_at(trace, task, tick) == cause)
}

pub spec fn total_weight(clients: [Client]) -> Int { clients.sum(client => client.weight) }

pub spec fn is_valid_roster(clients: [Client], tasks: [Task]) -> Bool {
  (every client in clients { client.weight >= 1 })
    and total_weight(clients) <= Int.max_value()
    and (every i, client in clients { client_named(clients, client.name) == i })
    and (every i, task in tasks { task_named(tasks, task.name) == i })
    and every task in tasks { client_named(clients, task.client) >= 0 }
}

pub spec fn has_valid_times(trace: Trace) -> Bool {
  (every i in 1..trace.events.size { trace.events[i - 1].at <= trace.events[i].at })
    and (every event in trace.events { event.at <= end_of(trace) })
    and end_of(trace) - start_of(trace) <= Int.max_value()
}

// Returns true if an event is about a listed task, and can follow the events before it.
pub spec fn is_possible(trace: Trace, index: Int) -> Bool {
  event = trace.events.get(index) else return false
  before = state_after(trace.events[..index], event.task)
  task_named(trace.tasks, event.task) >= 0
    and before is not :finished
    and not (before is :blocked and event.state is :running)
}

pub spec fn is_well_formed(trace: Trace) -> Bool {
  is_valid_roster(trace.clients, trace.tasks)
    and has_valid_times(trace)
    and every index in 0..trace.events.size { is_possible(trace, index) }
}

// Returns true if what a problem says about the clients or tasks is so.
pub spec fn roster_has_problem(clients: [Client], tasks: [Task], problem: Problem) -> Bool {
  match problem {
    :duplicate_client(name) => any i, client in clients {
      client.name == name and client_named(clients, name) < i
    }
    :weight_not_positive(name) => any client in clients {
      client.name == name and client.weight < 1
    }
    :weights_too_large => any count in 0..=clients.size {
      total_weight(clients[..count]) > Int.max_value()
    }
    :duplicate_task(name) => any i, task in tasks {
      task.name == name and task_named(tasks, name) < i
    }
    :unknown_client(name) => any task in tasks {
      task.name == name and client_named(clients, task.client) < 0
    }
    else => false
  }
}

// Returns true if what a problem says about the trace is so, at the place that it names.
pub spec fn has_problem(trace: Trace, problem: Problem) -> Bool {
  events = trace.events
  match problem {
    :out_of_order(i) => 0 < i < events.size and events[i].at < events[i - 1].at
    :ends_before_last_event => events.last() is some(last) and end_of(trace) < last.at
    :too_long => end_of(trace) - start_of(trace) > Int.max_value()
    :unknown_task(i) => events.get(i) is some(event) and task_named(trace.tasks, event.task) < 0
    :after_finish(i) =>
      events.get(i) is some(event) and state_after(events[..i], event.task) is :finished
    :ran_while_blocked(i) => events.get(i) is some(event)
      and event.state is :running
      and state_after(events[..i], event.task) is :blocked
    else => roster_has_problem(trace.clients, trace.tasks, problem)
  }
}

// Returns true unless the problem names an event, and an earlier one is wrong in the same way.
pub spec fn is_earliest(trace: Trace, problem: Problem) -> Bool {
  match problem {
    :out_of_order(i) => every earlier in 1..min(i, trace.events.size) {
      trace.events[earlier - 1].at <= trace.events[earlier].at
    }
    :unknown_task(i) | :after_finish(i) | :ran_while_blocked(i) => every earlier in 0..i {
      is_possible(trace, earlier)
    }
    else => true
  }
}
