// Keeps the priority that each client competed at, so that a replay can start at any time.

part proofs/priorities

import ./backlog { Backlogs }
import ./ideal { is_sharing, priority_at, top_of }
import ./meaning {
  end_of, has_work_in, is_valid_roster, owner_of, priority_of, running_at, start_of, states_at,
}
import ./moves { Move, are_moves_at, priority_after }
import ./places { are_in_order, client_at, place_count, place_of }
import ./schedule { Change, Phase, Schedule, changed, phase_is_inside, reached }
import ./shortfall { is_busy }
import ./trace { State, Trace }

// From the time `at`, a client competes at this priority, or has no work if that's none.
type Entry { at: Int, priority: Int? }

// Each client's entries are in order of time. Of several at one instant, only the last counts.
pub type Priorities { entries: List<List<Entry>> }
  claim every own in @entries { are_by_time(own) }

// What `of` returns.
pub spec fn Priorities.at(self, client: Int, tick: Int) -> Int? {
  if 0 <= client < @entries.size { latest(@entries[client], tick) } else { none }
}

// Returns true if these are the priorities of the trace's clients, in each of its ticks.
pub spec fn Priorities.are_of(self, trace: Trace) -> Bool {
  every client in 0..trace.clients.size {
    every tick in start_of(trace)..end_of(trace) {
      @at(client, tick) == priority_at(trace, client, tick)
    }
  }
}

pub fn Priorities.new(schedule: Schedule) -> Priorities {
  spec trace = schedule.trace
  claim result.are_of(trace)

  var backlogs = Backlogs(schedule), moves = List<Move>()
  var entries = List.filled(schedule.roster.weights.size, List<Entry>())
  for at, phase in schedule.phases {
    spec now = reached(schedule.phases, at, schedule.span.start)

    invariant backlogs.are_at(trace, now - 1)
    invariant are_right_until(trace, entries, now) and are_current(trace, entries, now - 1)

    proof phase_is_inside(schedule, at)
    prove phase.follows(trace)
    backlogs.enter(schedule, phase, edit moves)
    for done, move in moves {
      invariant are_right_until(trace, entries, now)
      invariant every client, own in entries {
        own.last()?.priority
          == priority_after(moves[..done], client, priority_at(trace, client, now - 1))
      }

      entry = Entry { at: phase.span.start, priority: move.priority }
      proof right_after_entry(trace, move.client, entries[move.client], entry)
      entries[move.client].push(entry)
    }

    proof right_after_phase(trace, phase, entries)
  }

  Priorities { entries }
}

// Returns the priority of the client's most urgent task that has work in this tick, if any has.
pub fn Priorities.of(self, client: Size, tick: Int) -> Int? {
  require client < @entries.size
  claim result == @at(client, tick)

  entries = @entries[client]
  entries.get(entries.partition_point(entry => entry.at <= tick) - 1)?.priority
}

// Replaces `moves` with a phase's moves, for all clients or for just some.
pub fn Priorities.look_up_moves(
  self,
  schedule: Schedule,
  phase: Phase,
  edit moves: List<Move>,
  among: [Size]? = none,
) {
  spec trace = schedule.trace
  spec now = phase.span.start
  proved require @are_of(trace) and phase.follows(trace) and start_of(trace) <= now < end_of(trace)
  proved require if among is some(clients) { are_in_order(clients, trace) }
  claim are_moves_at(moves, trace, now, among)

  // A client may have several, but each has the priority that it ends up at.
  claim every move in moves {
    move.priority == priority_at(trace, client_at(move.client, among), now)
  }

  proof changes_name_movers(trace, phase)
  moves.clear()
  for done, change in phase.changes {
    invariant every move in moves {
      move.client < place_count(trace, among)
        and move.priority == priority_at(trace, client_at(move.client, among), now)
    }

    invariant every place in 0..place_count(trace, among) {
      other = client_at(place, among)
      priority_after(moves, place, priority_at(trace, other, now - 1))
          == priority_at(trace, other, now)
        or concerns(trace, phase.changes[done..], other)
    }

    client = schedule.job(change.task).client
    place = place_of(client, among) else continue
    moves.push(Move { client: place, priority: @of(client, phase.span.start) })
  }
}
