# Notes

## Open questions about the spec
None.

## Rules that must always hold
1. A client earns no entitlement while it has nothing ready to run, or while a more urgent client
   has.
2. Ready clients of the top priority earn in exact proportion to their weights.
3. The clients' shares add up to exactly the service that was given. That holds of their exact
   entitlements, and of the whole shares in a statement.
4. A client's worst lag is the furthest that it ever fell behind, even if it caught up later.
5. Every wait is divided among its causes, with no time missing or counted twice.
6. Every wait and every needless idle gap is reported, including one that the trace ends in.
7. A trace that contradicts itself is refused, with the place, and never audited on a guess.
8. A client's worst shortfall is exactly the most by which its entitlement exceeded its service,
   over any stretch throughout which it had work, or 0. Being ahead earlier excuses nothing.
9. A promise is kept just if nothing in the trace breaks it, and everything that does is listed
   once.
10. A breach's explanation adds up to exactly its peak.
11. A share in a statement is less than one tick from the client's exact entitlement, so an
    entitlement that's already whole is unchanged.
12. A statement's line has its client's true service, and a balance of exactly its share less that.

## Other rules
- A task may override its client's priority. A client competes at the priority of its most urgent
  task that's ready or running.
- Nobody earns while the worker idles. So needless idling shows as idle gaps and in waits, and never
  as a lag or a shortfall.
- Ready means ready in the trace. The ideal doesn't replay the tasks and finish them at other times,
  so a client that waits 100 ticks behind an equal, to run for 1, is entitled to 51.
- A lag is never forgiven, and nor is a lead. Only a shortfall is, in a tick in which its client has
  no task ready or running. So it isn't cleared if one task finishes just as another becomes ready.
- Entitlements stay exact at any size, whatever that costs.
- Only the states after the last event of an instant count. A run that takes no time doesn't end a
  wait, an idle gap or starvation, and a wait that takes no time isn't reported.
- An event that repeats a task's state changes nothing, except that a task can't finish twice.
- A waiting task may block, or finish without running, as a canceled one does.
- A trace starts at its first event. A task that was already running then needs a `ready` event
  before its `running` one.
- A trace with several faults is refused for just one. Of two impossible events, or two that are
  out of order, that's the earlier.
- Weights and priorities are fixed for the whole trace. The trace doesn't record locks, so a wait
  behind lower-priority work means a task that was ready, and not one that was blocked on a lock.
- A client's starvation is any stretch in which it had a task ready and none running, even if the
  worker was idle or had more urgent work.
- Of equal worst lags, leads or starvations, a client's earliest is reported. Rankings keep ties in
  the order of the report's own lists.
- The summary shows five rows of each table unless it's given another number, and rounds to two
  places. So a client that was behind by a tiny amount is listed with a worst lag of 0.00.
- A client that service brings back to 0 has caught up, even if its work or the trace ends just
  then.
- A promise with several faults is refused for just one.
- A verdict explains any breach that its trace has, even one that another promise found. The client,
  stretch, peak and time of catching up all have to match.
- A verdict's text ranks the worst shortfalls as the summary ranks the worst lags: worst first, with
  ties in the trace's order, and without the clients that had none. It rounds them up to two places.
- A statement's shares are the entitlements rounded to the nearest tick, with a half going to the
  even number, whenever those add up to the service. If they don't, as few as possible are rounded
  the other way: those nearest to a half, and of equals the first in the trace's order, whether that
  gains it a tick or loses it one.
