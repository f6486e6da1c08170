// How clients' priorities change at the start of a phase.
//
// Whatever follows the clients through a schedule does so by making each phase's moves, in order.

import ./ideal { priority_at }
import ./trace { Trace }

// A client now competes at this priority, or has no work if that's none.
pub data Move { client: Size, priority: Int? }

// Returns the priority that these moves leave a client at. Only its last one counts.
pub spec fn priority_after(moves: [Move], client: Int, before: Int?) -> Int? {
  last = moves.last() else return before
  if last.client == client { return last.priority }
  priority_after(moves[..moves.size - 1], client, before)
}

// Returns true if these moves take each client from its priority before `now` to its priority then.
pub spec fn are_moves_at(moves: [Move], trace: Trace, now: Int) -> Bool {
  (every move in moves { move.client < trace.clients.size })
    and every client in 0..trace.clients.size {
      priority_after(moves, client, priority_at(trace, client, now - 1))
        == priority_at(trace, client, now)
    }
}
