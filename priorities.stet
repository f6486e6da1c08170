// Keeps the priority that each client competed at, so that a replay can start at any time.

import ./backlog { Backlog }
import ./ledger { Ledger }
import ./schedule { Phase, Schedule, has_work }

// From the time `at`, a client competes at this priority, or has no work if that's none.
type Move { at: Int, priority: Int? }

// Each client's moves are in order of time. Of several at one instant, only the last counts.
pub type Priorities { moves: List<List<Move>> }

pub fn Priorities.new(schedule: Schedule) -> Priorities {
  var backlogs = List.filled_by(schedule.roster.weights.size, _ => Backlog())
  var moves = List.filled(backlogs.size, List<Move>())
  for phase in schedule.phases {
    for change in phase.changes {
      if has_work(change.from) == has_work(change.to) { continue }
      job = schedule.job(change.task)
      edit backlog = backlogs[job.client]
      if has_work(change.to) { backlog.add(job.priority) } else { backlog.remove(job.priority) }
      moves[job.client].push(Move { at: phase.span.start, priority: backlog.top_priority() })
    }
  }

  Priorities { moves }
}

// Returns the priority of the client's most urgent task that has work in this tick, if any has.
pub fn Priorities.of(self, client: Size, tick: Int) -> Int? {
  moves = @moves[client]
  moves.get(moves.partition_point(move => move.at <= tick) - 1)?.priority
}

// Moves a ledger's clients from their priorities before a phase to those in it.
pub fn Priorities.enter(self, schedule: Schedule, phase: Phase, edit ledger: Ledger) {
  for change in phase.changes {
    client = schedule.job(change.task).client
    ledger.set_priority(client, @of(client, phase.span.start))
  }
}
