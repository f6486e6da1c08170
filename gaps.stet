// Finds the stretches in which work was ready and wasn't served.

part proofs/gaps

import ./meaning { are_idle_gaps, end_of, is_idle_gap, is_idling, start_of, states_at }
import ./schedule {
  Change, Phase, Schedule, changed, has_work, is_difference, phase_is_inside, reached,
}
import ./span { Span }
import ./trace { State, Trace }

// Returns the stretches in which the worker was idle while a task was ready, in order of time.
pub fn find_idle_gaps(schedule: Schedule) -> List<Span> {
  claim are_idle_gaps(schedule.trace, result)

  spec trace = schedule.trace
  var gaps = List<Span>(), stopwatch = Stopwatch {}, with_work = 0
  for at, phase in schedule.phases {
    spec now = reached(schedule.phases, at, schedule.span.start)

    invariant with_work == count_with_work(states_at(trace, now - 1))
    invariant has_gaps_until(trace, gaps, stopwatch.since, now)

    proof phase_is_inside(schedule, at)
    proof work_adds_up(phase.changes, states_at(trace, now - 1), phase.changes.size)
    with_work += phase.changes.sum(work_added)
    is_needless = with_work > 0 and phase.running is none
    proof idles_throughout(trace, phase)
    if stopwatch.set(is_needless, phase.span.start) is some(gap) { gaps.push(gap) }
  }

  if stopwatch.set(false, schedule.span.end) is some(gap) { gaps.push(gap) }
  gaps
}

// Returns, for each client, the longest stretch in which it had a task ready and got no service.
pub fn find_starvation(schedule: Schedule) -> List<Span?> {
  var clients = List.filled(schedule.roster.weights.size, Hunger {})
  for phase in schedule.phases {
    for change in phase.changes {
      clients[schedule.job(change.task).client].with_work += work_added(change)
    }

    // This needs all of the phase's changes, since one task may take over from another.
    served = phase.running.map(task => schedule.job(task).client)
    for change in phase.changes {
      client = schedule.job(change.task).client
      edit hunger = clients[client]
      hunger.set(hunger.with_work > 0 and served != client, phase.span.start)
    }
  }

  for edit hunger in clients { hunger.set(false, schedule.span.end) }
  clients.map(hunger => hunger.longest)
}

fn work_added(change: Change) -> Int { Int(has_work(change.to)) - Int(has_work(change.from)) }

// Times a condition that comes and goes.
type Stopwatch { since: Int? = none }

// Records whether the condition holds from `now` on, and returns its span if that ends it.
fn Stopwatch.set(edit self, holds: Bool, now: Int) -> Span? {
  if holds {
    @since = @since else now
    return none
  }

  Span { start: try @since.take(), end: now }
}

// `with_work` counts the client's tasks that are ready or running.
type Hunger { with_work: Int = 0, stopwatch: Stopwatch = Stopwatch {}, longest: Span? = none }

fn Hunger.set(edit self, is_starved: Bool, now: Int) {
  ended = @stopwatch.set(is_starved, now) else return
  if @longest is some(longest) and longest.length() >= ended.length() { return }
  @longest = ended
}
