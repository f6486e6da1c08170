// Keeps the priority that each client competed at, so that a replay can start at any time.

part proofs/priorities

import ./backlog { Backlog, backlog_size, backlogs_after_change }
import ./ideal {
  earned, is_served, is_sharing, parts_per_tick, stake, tick_divides, top_of, total_stake,
}
import ./meaning {
  end_of, has_work_in, is_valid_roster, owner_of, priority_of, running_at, start_of, states_at,
}
import ./shortfall { is_busy, owed }
import ./span { Span }
import ./trace { State, Trace }
import ./ledger { Ledger, weight_of_first }
import ./schedule {
  Change, Phase, Schedule, changed, has_work, job_is_task, phase_is_inside, reached,
  runs_throughout,
}

// From the time `at`, a client competes at this priority, or has no work if that's none.
type Move { at: Int, priority: Int? }

// Each client's moves are in order of time. Of several at one instant, only the last counts.
pub type Priorities { moves: List<List<Move>> }
  claim every moves in @moves { are_in_order(moves) }

// What `of` returns.
pub spec fn Priorities.at(self, client: Int, tick: Int) -> Int? {
  if 0 <= client < @moves.size { latest(@moves[client], tick) } else { none }
}

// Returns true if these are the priorities of the trace's clients, in each of its ticks.
pub spec fn Priorities.are_of(self, trace: Trace) -> Bool {
  every client in 0..trace.clients.size {
    every tick in start_of(trace)..end_of(trace) {
      @at(client, tick) == priority_at(trace, client, tick)
    }
  }
}

pub fn Priorities.new(schedule: Schedule) -> Priorities {
  spec trace = schedule.trace
  claim result.are_of(trace)

  var backlogs = List.filled_by(schedule.roster.weights.size, _ => Backlog())
  var moves = List.filled(backlogs.size, List<Move>())
  for at, phase in schedule.phases {
    spec now = reached(schedule.phases, at, schedule.span.start)
    spec before = states_at(trace, now - 1)

    invariant counts_work(trace, before, backlogs, moves) and are_right_until(trace, moves, now)

    proof phase_is_inside(schedule, at)
    prove phase.follows(trace)
    for done, change in phase.changes {
      spec states = changed(before, phase.changes[..done])

      invariant counts_work(trace, states, backlogs, moves) and are_right_until(trace, moves, now)

      proof job_is_task(schedule, change.task)
      proof backlogs_after_change(trace, states, change)
      if has_work(change.from) == has_work(change.to) { continue }
      job = schedule.job(change.task)
      edit backlog = backlogs[job.client]
      if has_work(change.to) { backlog.add(job.priority) } else { backlog.remove(job.priority) }
      move = Move { at: phase.span.start, priority: backlog.top_priority() }
      proof right_after_move(trace, job.client, moves[job.client], move)
      moves[job.client].push(move)
    }

    proof right_after_phase(trace, phase, backlogs, moves)
  }

  Priorities { moves }
}

// Returns the priority of the client's most urgent task that has work in this tick, if any has.
pub fn Priorities.of(self, client: Size, tick: Int) -> Int? {
  require client < @moves.size
  claim result == @at(client, tick)

  moves = @moves[client]
  moves.get(moves.partition_point(move => move.at <= tick) - 1)?.priority
}

// Moves a ledger's clients from their priorities before a phase to those in it.
pub fn Priorities.enter(self, schedule: Schedule, phase: Phase, edit ledger: Ledger) {
  spec trace = schedule.trace
  spec now = phase.span.start
  proved require @are_of(trace) and phase.follows(trace) and start_of(trace) <= now < end_of(trace)
  proved require has_priorities(ledger, trace, now - 1)
  claim has_priorities(ledger, trace, now) and ledger.stands_as(old ledger)

  proof changes_name_movers(trace, phase)
  for done, change in phase.changes {
    invariant every client in 0..ledger.size() {
      ledger.priority(client) == priority_at(trace, client, now)
        or concerns(trace, phase.changes[done..], client)
    }

    proof job_is_task(schedule, change.task)
    client = schedule.job(change.task).client
    ledger.set_priority(client, @of(client, phase.span.start))
  }
}
