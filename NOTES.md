# Notes

## Rules that must always hold
1. Only the clients of the top priority that have a task ready or running earn any entitlement, and
   they earn it in exact proportion to their weights.
2. The clients' shares add up to exactly the service that was given. That holds of their exact
   entitlements, and of the whole shares in a statement.
3. A statement's line has a share that's less than one tick from its client's exact entitlement,
   that client's true service, and a balance of exactly the share less the service.
4. A client's worst lag is the furthest that it ever fell behind, even if it caught up later.
5. Every wait and every needless idle gap is reported, including one that the trace ends in.
6. Every wait is divided among its causes, with no time missing or counted twice.
7. A trace that contradicts itself is refused, with the place, and never audited on a guess.
8. A client's worst shortfall is exactly the most by which its entitlement exceeded its service,
   over any stretch throughout which it had work, or 0. Being ahead earlier excuses nothing.
9. A promise is kept just if nothing in the trace breaks it, and everything that does is listed
   once.
10. A breach's explanation adds up to exactly its peak.

## Other rules
- A trace starts at its first event. A task that was already running then needs a `ready` event
  before its `running` one.
- Only the states after the last event of an instant count. A run that takes no time doesn't end a
  wait, an idle gap or starvation, and a wait that takes no time isn't reported. Nor is a shortfall
  cleared if one of a client's tasks finishes just as another becomes ready.
- An event that repeats a task's state changes nothing, except that a task can't finish twice.
- A waiting task may block, or finish without running, as a canceled one does.
- A trace or a promise with several faults is refused for just one.
- Ready means ready in the trace. The ideal doesn't replay the tasks and finish them at other times,
  so a client that waits 100 ticks behind an equal, to run for 1, is entitled to 51.
- A client that service brings back to 0 has caught up, even if its work or the trace ends just
  then.
- A verdict explains a breach even if another promise found it. The client, stretch, peak and time
  of catching up all have to match a spell in the verdict's trace.
- The summary and a verdict's text show five rows of each table, unless they're given another
  number, and amounts to two places. The summary rounds to the nearest, so a client that was behind
  by a tiny amount is listed with a worst lag of 0.00.
- A verdict's text ranks the worst shortfalls, and the summary ranks the longest starvations, as a
  report ranks the worst lags: worst first, with ties in the trace's order, and without the clients
  that had none.
