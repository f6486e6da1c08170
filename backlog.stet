// Finds the priority that each client competes at, as its tasks come and go.

part proofs/backlog

import sorted { SortedMap }
import ./ideal { priority_at }
import ./meaning { has_work_in, owner_of, priority_of, states_at }
import ./moves { Move, are_moves_at, priority_after }
import ./schedule { Change, Phase, Schedule, changed, has_work, job_is_task }
import ./trace { State, Trace }

// Each client's backlog, as a schedule is replayed from its start.
pub type Backlogs { of_client: List<Backlog> }

// Returns true if these count the work in this tick.
pub spec fn Backlogs.are_at(self, trace: Trace, tick: Int) -> Bool {
  counts_work(trace, states_at(trace, tick), @of_client)
}

pub fn Backlogs.new(schedule: Schedule) -> Backlogs {
  claim result.are_at(schedule.trace, schedule.span.start - 1)

  Backlogs { of_client: List.filled_by(schedule.roster.weights.size, _ => Backlog()) }
}

// Counts the next phase's changes, and replaces `moves` with its moves.
pub fn Backlogs.enter(edit self, schedule: Schedule, phase: Phase, edit moves: List<Move>) {
  spec trace = schedule.trace
  spec now = phase.span.start
  proved require phase.follows(trace) and @are_at(trace, now - 1)
  claim @are_at(trace, phase.span.end - 1) and are_moves_at(moves, trace, now, among: none)

  proof tops_are_priorities(trace, now - 1, @of_client)
  moves.clear()
  for done, change in phase.changes {
    spec states = changed(states_at(trace, now - 1), phase.changes[..done])

    invariant counts_work(trace, states, @of_client)
    invariant every move in moves { move.client < trace.clients.size }
    invariant every client, backlog in @of_client {
      backlog.has_top(priority_after(moves, client, priority_at(trace, client, now - 1)))
    }

    proof job_is_task(schedule, change.task)
    proof backlogs_after_change(trace, states, change)
    if has_work(change.from) == has_work(change.to) { continue }
    job = schedule.job(change.task)
    edit backlog = @of_client[job.client]
    if has_work(change.to) { backlog.add(job.priority) } else { backlog.remove(job.priority) }
    moves.push(Move { client: job.client, priority: backlog.top_priority() })
  }

  proof tops_are_priorities(trace, now, @of_client)
}

// How many of one client's tasks have work, at each priority.
type Backlog { counts: SortedMap<Int, Int> }
  claim @counts.is_valid()
  claim every priority: Int {
    if @counts.get(priority) is some(count) { count > 0 }
  }

spec fn Backlog.count(self, priority: Int) -> Int { @counts.get(priority) else 0 }

fn Backlog.new() -> Backlog {
  claim every priority: Int { result.count(priority) == 0 }

  Backlog { counts: SortedMap.new() }
}

fn Backlog.add(edit self, priority: Int) {
  claim every other: Int {
    @count(other) == (old self).count(other) + Int(other == priority)
  }

  @counts.get_or_insert(priority, 0) += 1
}

fn Backlog.remove(edit self, priority: Int) {
  claim every other: Int {
    @count(other) == (old self).count(other) - Int(other == priority)
  }

  edit count = @counts.get(priority) else panic("a task is added before it's removed")
  count -= 1
  if count == 0 { _ = @counts.remove(priority) }
}

fn Backlog.top_priority(self) -> Int? {
  claim @has_top(result)

  @counts.last()?.key
}
