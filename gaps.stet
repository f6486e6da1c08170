// Finds the stretches in which work was ready and wasn't served.

part proofs/gaps

import ./meaning {
  are_idle_gaps, end_of, has_work_in, is_idle_gap, is_idling, is_longest_starvation, is_starved_in,
  owner_of, starved_for, start_of, states_at,
}
import ./schedule {
  Change, Phase, Schedule, changed, has_work, is_difference, job_is_task, phase_is_inside, reached,
}
import ./span { Span }
import ./trace { State, Trace }

// Returns the stretches in which the worker was idle while a task was ready, in order of time.
pub fn find_idle_gaps(schedule: Schedule) -> List<Span> {
  claim are_idle_gaps(schedule.trace, result)

  spec trace = schedule.trace
  var gaps = List<Span>(), stopwatch = Stopwatch {}, with_work = 0
  for at, phase in schedule.phases {
    spec now = reached(schedule.phases, at, schedule.span.start)

    invariant with_work == count_with_work(states_at(trace, now - 1))
    invariant has_gaps_until(trace, gaps, stopwatch.since, now)

    proof phase_is_inside(schedule, at)
    proof work_adds_up(phase.changes, states_at(trace, now - 1), phase.changes.size)
    with_work += phase.changes.sum(work_added)
    is_needless = with_work > 0 and phase.running is none
    proof idles_throughout(trace, phase)
    if stopwatch.set(is_needless, phase.span.start) is some(gap) { gaps.push(gap) }
  }

  if stopwatch.set(false, schedule.span.end) is some(gap) { gaps.push(gap) }
  gaps
}

// Returns, for each client, the longest stretch in which it had a task ready and got no service.
pub fn find_starvation(schedule: Schedule) -> List<Span?> {
  spec trace = schedule.trace
  claim result.size == trace.clients.size
  claim every client, longest in result {
    is_longest_starvation(trace, client, longest, end_of(trace))
  }

  var clients = List.filled(schedule.roster.weights.size, Hunger {})
  for at, phase in schedule.phases {
    spec now = reached(schedule.phases, at, schedule.span.start)
    spec before = states_at(trace, now - 1)

    // Each client has the count of its work, and its starvation, up to this phase.
    invariant counts_work(trace, before, clients) and are_timed(trace, before, clients, now)

    proof phase_is_inside(schedule, at)
    prove phase.follows(trace)
    for done, change in phase.changes {
      spec states = changed(before, phase.changes[..done])

      invariant counts_work(trace, states, clients) and are_timed(trace, before, clients, now)

      proof job_is_task(schedule, change.task)
      proof work_after_change(trace, states, change)
      clients[schedule.job(change.task).client].with_work += work_added(change)
    }

    // This needs all of the phase's changes, since one task may take over from another.
    served = phase.running.map(task => schedule.job(task).client)
    for done, change in phase.changes {
      invariant counts_work(trace, states_at(trace, now), clients)
      invariant are_told(trace, phase.changes[..done], clients, now)

      proof job_is_task(schedule, change.task)
      client = schedule.job(change.task).client
      proof starved_by_count(schedule, phase, client)
      edit hunger = clients[client]
      is_starved = hunger.with_work > 0 and served != client
      hunger.set(is_starved, phase.span.start, proof_only(trace), proof_only(client))
    }

    proof timed_after_phase(trace, phase, clients)
  }

  for client, edit hunger in clients {
    hunger.set(false, schedule.span.end, proof_only(trace), proof_only(client))
  }

  clients.map(hunger => hunger.longest)
}

fn work_added(change: Change) -> Int { Int(has_work(change.to)) - Int(has_work(change.from)) }

// Times a condition that comes and goes.
type Stopwatch { since: Int? = none }

// Records whether the condition holds from `now` on, and returns its span if that ends it.
fn Stopwatch.set(edit self, holds: Bool, now: Int) -> Span? {
  if holds {
    @since = @since else now
    return none
  }

  Span { start: try @since.take(), end: now }
}

// `with_work` counts the client's tasks that are ready or running.
type Hunger { with_work: Int = 0, stopwatch: Stopwatch = Stopwatch {}, longest: Span? = none }

fn Hunger.set(
  edit self,
  is_starved: Bool,
  now: Int,
  trace: ProofOnly<Trace>,
  client: ProofOnly<Int>,
) {
  proved require @is_timed(trace, client, now, starved_for(trace, client, now) > 0)
    or @is_timed(trace, client, now, is_starved)
  claim @is_timed(trace, client, now, is_starved) and @with_work == old @with_work

  proof starvation_rises(trace, client, now)
  ended = @stopwatch.set(is_starved, now) else return
  if @longest is some(longest) and longest.length() >= ended.length() { return }
  @longest = ended
}
