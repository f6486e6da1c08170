// How clients' priorities change at the start of a phase.
//
// Whatever follows the clients through a schedule does so by making each phase's moves, in order.
// `Backlogs.enter` works those out, and has to begin at the first phase. `Priorities.look_up_moves`
// finds them for any phase, in a history that takes time and memory to keep. An audit goes through
// the schedule just once, so it uses the first. A check and its explanations share the second.
//
// Both refill their caller's list, since a new one for each phase makes a replay slower.

import ./ideal { priority_at }
import ./places { client_at, place_count }
import ./trace { Trace }

// A client now competes at this priority, or has no work if that's none. Among just some
// clients, `client` is its place (places.stet).
pub data Move { client: Size, priority: Int? }

// Returns the priority that these moves leave a client at. Only its last one counts.
pub spec fn priority_after(moves: [Move], client: Int, before: Int?) -> Int? {
  claim result == before or any move in moves { move.client == client }

  last = moves.last() else return before
  if last.client == client { return last.priority }
  priority_after(moves[..moves.size - 1], client, before)
}

// Returns true if these moves take each client from its priority before `now` to its priority then.
pub spec fn are_moves_at(moves: [Move], trace: Trace, now: Int, among: [Size]?) -> Bool {
  count = place_count(trace, among)
  (every move in moves { move.client < count }) and every place in 0..count {
    client = client_at(place, among)
    priority_after(moves, place, priority_at(trace, client, now - 1))
      == priority_at(trace, client, now)
  }
}
