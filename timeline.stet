// Keeps who ran when, so that a wait can be explained in detail. Doing that for every wait in
// advance could take memory in proportion to the square of the trace's size.

import ./causes { Cause }
import ./roster { Job, Roster }
import ./schedule { Schedule }
import ./span { Span }
import ./waits { Wait }

// A piece of a wait. `behind` is the task that ran instead, or none if the worker was idle.
pub data Delay { span: Span, cause: Cause, behind: Text? }

// Returns true if the pieces lead from `start` to `end`, with no gap and no overlap.
pub spec fn covers(delays: [Delay], start: Int, end: Int) -> Bool {
  last = delays.last() else return start == end
  delays[0].span.start == start
    and last.span.end == end
    and every i in 1..delays.size { delays[i].span.start == delays[i - 1].span.end }
}

// A stretch in which one task ran, or none did. It begins where the one before it ends.
type Turn { end: Int, task: Size? }

pub type Timeline { turns: List<Turn>, pub readonly roster: Roster }

pub fn Timeline.new(schedule: Schedule) -> Timeline {
  var turns = List<Turn>()
  for phase in schedule.phases {
    if turns.last() is some(turn) and turn.task == phase.running { _ = turns.pop() }
    turns.push(Turn { end: phase.span.end, task: phase.running })
  }

  Timeline { turns, roster: schedule.roster }
}

// Cuts one of this schedule's waits at each point where the worker switched.
pub fn Timeline.explain(self, wait: Wait) -> List<Delay> {
  claim covers(result, wait.span.start, wait.span.end)

  var delays = List<Delay>(), now = wait.span.start
  var next = @turns.partition_point(turn => turn.end <= wait.span.start)
  while now < wait.span.end {
    decreases @turns.size - next

    turn = @turns.get(next) else panic("a wait is explained by the report that it came from")
    end = min(turn.end, wait.span.end)
    delays.push(@delay(wait, Span { start: now, end }, turn.task))
    now = end
    next += 1
  }

  delays
}

fn Timeline.delay(self, wait: Wait, span: Span, running: Size?) -> Delay {
  task = running else return Delay { span, cause: :idle, behind: none }
  job = @roster.jobs[task]
  Delay { span, cause: @cause(wait, job), behind: job.name }
}

fn Timeline.cause(self, wait: Wait, running: Job) -> Cause {
  if running.priority < wait.priority { return :lower_priority }
  if running.priority > wait.priority { return :higher_priority }
  if @roster.client_names[running.client] == wait.client { :own_client } else { :other_client }
}
