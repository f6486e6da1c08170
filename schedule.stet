// Replays a trace's events, and cuts its time into phases in which nothing changes.
//
// Only the states after the last event of an instant count. So a task that runs for no time at all
// neither ends its wait nor is served, and the rest of the audit never sees it.

part proofs/schedule

import ./meaning {
  end_of, has_problem, has_valid_times, is_earliest, is_possible, is_valid_roster, is_well_formed,
  owner_of, priority_of, running_at, start_of, state_after, states_at,
}
import ./roster { Job, Roster }
import ./span { Span }
import ./trace { Event, Problem, State, Trace }

// A task whose state differs from the phase before. Tasks are indexes into the schedule's `jobs`.
pub data Change { task: Size, from: State, to: State }

// A stretch of at least one tick. Its changes happen at its start.
pub data Phase { span: Span, changes: List<Change>, running: Size? }

// The final states include the events at the span's very end.
pub type Schedule {
  pub readonly trace: ProofOnly<Trace>,
  pub readonly roster: Roster,
  pub readonly span: Span,
  pub readonly phases: List<Phase>,
  pub readonly final_states: List<State>,
}
  claim is_valid_roster(@trace.clients, @trace.tasks)
  claim @roster.lists(@trace.clients, @trace.tasks)
  claim @span.start == start_of(@trace) and @span.end == end_of(@trace)

  // The phases cover the span in order, and say what the trace says about each of its ticks.
  claim reached(@phases, @phases.size, @span.start) == @span.end
  claim every i, phase in @phases {
    phase.span.start == reached(@phases, i, @span.start) and phase.follows(@trace)
  }

  claim every state in states_at(@trace, @span.start - 1) { state is :blocked }
  claim @final_states == states_at(@trace, @span.end)

// Returns the time after this many phases.
pub spec fn reached(phases: [Phase], count: Int, start: Int) -> Int {
  phases.get(count - 1)?.span.end else start
}

pub spec fn Phase.follows(self, trace: Trace) -> Bool {
  states = states_at(trace, @span.start)
  @span.start < @span.end
    and (every tick in @span.start..@span.end { states_at(trace, tick) == states })
    and is_running_task(@running, states)
    and is_difference(@changes, states_at(trace, @span.start - 1), states)
}

pub spec fn is_running_task(running: Size?, states: [State]) -> Bool {
  (if running is some(task) { task < states.size and states[task] is :running })
    and every task, state in states { (state is :running) == (running == task) }
}

// Returns true if these changes, made one by one, turn `before` into `after`.
pub spec fn is_difference(changes: [Change], before: [State], after: [State]) -> Bool {
  changed(before, changes) == after and every i, change in changes {
    change.from != change.to
      and changed(before, changes[..i]).get(change.task) == change.from
      and before.get(change.task) == change.from
      and after.get(change.task) == change.to
  }
}

pub spec fn changed(states: [State], changes: [Change]) -> [State] {
  claim result.size == states.size

  last = changes.last() else return states
  before = changed(states, changes[..changes.size - 1])
  if last.task < before.size { before.with_item_at(last.task, last.to) } else { before }
}

pub fn Schedule.new(trace: Trace) -> Schedule {
  claim if succeeds { is_well_formed(trace) and result.trace == trace }
  claim if fails problem { has_problem(trace, problem) and is_earliest(trace, problem) }

  roster = Roster(trace.clients, trace.tasks)
  span = span_of(trace)

  var worker = Worker(roster.jobs.size), phases = List<Phase>(), now = span.start
  proof states_between(trace, 0, span.start - 1, span.start)
  for index, event in trace.events {
    // No event so far was refused, and the worker has the states that those events lead to.
    invariant every i in 0..index { is_possible(trace, i) }
    invariant worker.states.size == trace.tasks.size
    invariant every task, state in worker.states {
      state == state_after(trace.events[..index], trace.tasks[task].name)
    }

    invariant now == (trace.events.get(index - 1)?.at else span.start)
    invariant worker.settled == states_at(trace, now - 1)
    invariant are_phases_until(trace, phases, now)

    if event.at > now {
      proof states_between(trace, index, now, event.at)
      add_phase(
        edit phases,
        worker.close_phase(Span { start: now, end: event.at }),
        proof_only(trace),
      )
      now = event.at
    }

    task = roster.find_job(event.task) else fail Problem.unknown_task(index)
    proof state_after_event(trace, index, task)
    if refusal(worker.states[task], event.state, index) is some(problem) { fail problem }
    worker.apply(task, event.state)
  }

  proof states_between(trace, trace.events.size, now, span.end + 1)
  if span.end > now {
    add_phase(
      edit phases,
      worker.close_phase(Span { start: now, end: span.end }),
      proof_only(trace),
    )
  }

  Schedule { trace: proof_only(trace), roster, span, phases, final_states: worker.states }
}

fn add_phase(edit phases: List<Phase>, take phase: Phase, trace: ProofOnly<Trace>) {
  proved require are_phases_until(trace, phases, phase.span.start) and phase.follows(trace)
  claim are_phases_until(trace, phases, (old phase).span.end)

  phases.push(phase)
}

pub fn Schedule.job(self, task: Size) -> read Job { @roster.jobs[task] }

// Returns true if a task in this state could use the worker.
pub fn has_work(state: State) -> Bool { state is :ready | :running }

// Returns the time that the trace covers, after checking that its times are in order.
fn span_of(trace: Trace) -> Span {
  claim if succeeds {
    has_valid_times(trace) and result.start == start_of(trace) and result.end == end_of(trace)
  }

  claim if fails problem { has_problem(trace, problem) and is_earliest(trace, problem) }

  start = trace.events.first()?.at else trace.end else 0
  var last = start
  for index, event in trace.events {
    if event.at < last { fail Problem.out_of_order(index) }
    last = event.at
  }

  end = trace.end else last
  if end < last { fail Problem.ends_before_last_event }
  if end.checked_sub(start) is none { fail Problem.too_long }
  Span { start, end }
}

// A task that runs straight from `blocked` is refused, since the missing event could hide any wait.
table refusal(from: State, to: State, event: Int) -> Problem? {
  :finished | _        | _ => :after_finish(event)
  :blocked  | :running | _ => :ran_while_blocked(event)
  _         | _        | _ => none
}

// `settled` has the states of the last phase, and `touched` has every task that may differ from it.
type Worker { states: List<State>, running: Size?, settled: List<State>, touched: List<Size> }
  claim is_running_task(@running, @states)
  claim @settled.size == @states.size
  claim every task, state in @states { state == @settled[task] or @touched.has(task) }

fn Worker.new(task_count: Size) -> Worker {
  states = List.filled(task_count, State.blocked)
  Worker { states, running: none, settled: states, touched: [] }
}

// There's only one worker, so a task that starts running preempts any other.
fn Worker.apply(edit self, task: Size, state: State) {
  claim @states.size == old @states.size and @settled == old @settled
  claim every other, before in old @states {
    is_preempted = before is :running and state is :running
    @states[other] == if other == task { state } else if is_preempted { :ready } else { before }
  }

  if state is :running and @running is some(preempted) { @set_state(preempted, :ready) }
  @set_state(task, state)
}

fn Worker.set_state(edit self, task: Size, state: State) {
  proved require state is not :running or @running is none

  if state is :running { @running = task } else if @running == task { @running = none }
  @states[task] = state
  @touched.push(task)
}

fn Worker.close_phase(edit self, span: Span) -> Phase {
  claim @states == old @states and @settled == @states
  claim result.span == span and result.running == @running
  claim is_difference(result.changes, old @settled, @states)

  var changes = List<Change>()
  for at, task in @touched {
    invariant @settled == changed(old @settled, changes)
    invariant every other, state in @states {
      @settled[other] == state
        or (@settled[other] == (old @settled)[other] and @touched[at..].has(other))
    }

    if @settled[task] == @states[task] { continue }
    changes.push(Change { task, from: @settled[task], to: @states[task] })
    @settled[task] = @states[task]
  }

  @touched.clear()
  Phase { span, changes, running: @running }
}
