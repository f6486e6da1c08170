// Keeps who ran when, so that a wait can be explained in detail. Doing that for every wait in
// advance could take memory in proportion to the square of the trace's size.

part proofs/timeline

import ./causes { Cause, ticks_of }
import ./meaning {
  cause_at, end_of, is_valid_roster, is_waiting, running_at, start_of, task_named, ticks_lost,
}
import ./roster { Job, Roster }
import ./schedule { Schedule, reached }
import ./span { Span }
import ./trace { Trace }
import ./waits { Wait, lost_to_one_cause }

// A piece of a wait. `behind` is the task that ran instead, or none if the worker was idle.
pub data Delay { span: Span, cause: Cause, behind: Text? }

// Returns true if the pieces lead from `start` to `end`, with no gap and no overlap.
pub spec fn covers(delays: [Delay], start: Int, end: Int) -> Bool {
  last = delays.last() else return start == end
  delays[0].span.start == start
    and last.span.end == end
    and every i in 1..delays.size { delays[i].span.start == delays[i - 1].span.end }
}

// Returns true if the trace has this cause, and this task running, in each tick of the piece.
pub spec fn Delay.is_true_of(self, trace: Trace, wait: Wait) -> Bool {
  @span.start < @span.end and every tick in @span.start..@span.end {
    cause_at(trace, task_named(trace.tasks, wait.task), tick) == @cause
      and trace.tasks.get(running_at(trace, tick) else -1)?.name == @behind
  }
}

// Returns the time that these pieces blame on a cause.
pub spec fn ticks_blamed(delays: [Delay], cause: Cause) -> Int {
  delays.sum(delay => if delay.cause == cause { delay.span.end - delay.span.start } else { 0 })
}

// A stretch in which one task ran, or none did. It begins where the one before it ends.
type Turn { end: Int, task: Size? }

pub type Timeline {
  pub readonly trace: ProofOnly<Trace>,
  pub readonly roster: Roster,
  turns: List<Turn>,
}
  claim is_valid_roster(@trace.clients, @trace.tasks)
  claim @roster.lists(@trace.clients, @trace.tasks)
  claim are_turns_until(@trace, @turns, end_of(@trace))
  claim every i in 1..@turns.size { @turns[i - 1].task != @turns[i].task }

pub fn Timeline.new(schedule: Schedule) -> Timeline {
  claim result.trace == schedule.trace

  var turns = List<Turn>()
  for at, phase in schedule.phases {
    invariant are_turns_until(
      schedule.trace,
      turns,
      reached(schedule.phases, at, schedule.span.start),
    )

    if turns.last() is some(turn) and turn.task == phase.running { _ = turns.pop() }
    turns.push(Turn { end: phase.span.end, task: phase.running })
  }

  Timeline { trace: schedule.trace, roster: schedule.roster, turns }
}

// Cuts one of this schedule's waits at each point where the worker switched.
pub fn Timeline.explain(self, wait: Wait) -> List<Delay> {
  proved require wait.is_true_of(@trace)
  claim covers(result, wait.span.start, wait.span.end)
  claim every delay in result { delay.is_true_of(@trace, wait) and delay.behind != wait.task }
  claim every i in 1..result.size { result[i - 1].behind != result[i].behind }
  claim every cause: Cause { ticks_blamed(result, cause) == ticks_of(wait.causes, cause) }

  spec task = task_named(@trace.tasks, wait.task)
  prove is_waiting(@trace, task, wait.span.start) and is_waiting(@trace, task, wait.span.end - 1)
  var delays = List<Delay>(), now = wait.span.start
  var next = @turns.partition_point(turn => turn.end <= wait.span.start)
  while now < wait.span.end {
    decreases @turns.size - next
    invariant now == wait.span.end
      or (0 <= next < @turns.size and turn_start(@trace, @turns, next) <= now < @turns[next].end)
    invariant if delays.last() is some(last) { last.behind == @name_in_turn(next - 1) }
    invariant every cause: Cause {
      ticks_blamed(delays, cause) == ticks_lost(@trace, task, cause, wait.span.start, now)
    }

    turn = @turns[next]
    proof turns_differ(self, next)
    end = min(turn.end, wait.span.end)
    delays.push(@delay(wait, Span { start: now, end }, turn.task))
    prove delays[delays.size - 1].behind == @name_in_turn(next)
    proof lost_to_one_cause(@trace, task, delays[delays.size - 1].cause, wait.span.start, now, end)
    now = end
    next += 1
  }

  delays
}

fn Timeline.delay(self, wait: Wait, span: Span, running: Size?) -> Delay {
  proved require wait.is_true_of(@trace)
  proved require wait.span.start <= span.start < span.end <= wait.span.end
  proved require every tick in span.start..span.end { running_at(@trace, tick) == running }
  claim result.span == span and result.is_true_of(@trace, wait) and result.behind != wait.task

  prove is_waiting(@trace, task_named(@trace.tasks, wait.task), span.start)
  task = running else return Delay { span, cause: :idle, behind: none }
  job = @roster.jobs[task]
  Delay { span, cause: @cause(wait, job), behind: job.name }
}

fn Timeline.cause(self, wait: Wait, running: Job) -> Cause {
  if running.priority < wait.priority { return :lower_priority }
  if running.priority > wait.priority { return :higher_priority }
  if @roster.client_names[running.client] == wait.client { :own_client } else { :other_client }
}
