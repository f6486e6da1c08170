# Notes

## Open questions about the spec
- **Does a priority belong to a client or to a task?** The spec speaks of "clients of the top
  priority" and of "urgent tasks". Both work here. A task has its client's priority unless it names
  its own, and a client competes at the priority of its most urgent task that's ready or running.
- **Does anyone earn while the worker idles?** No, since shares have to add up to the service
  actually given. So needless idling shows as idle gaps and in waits, and never as lag.
- **Does "ready" mean ready in the trace, or in the ideal?** In the trace. The ideal divides the
  service that was given among the clients that really had work. It doesn't replay the tasks and
  finish them at other times. So a client that waits 100 ticks behind an equal, to run for 1, is
  entitled to 51. An ideal that replayed the tasks would owe it 1, and would finish it after 2.
- **Is a lag ever forgiven?** No. A client keeps its lag or its lead while it has nothing ready.
  So if two equals each need 1 tick in each of 100 bursts, and the same one always goes first, the
  other ends 50 ticks behind, though both got 100 and it never waited for more than 1. If lags were
  cleared whenever no work was left, its worst would be 1/2.

## Rules that must always hold
1. A client earns no entitlement while it has nothing ready to run, or while a more urgent client
   has.
2. Ready clients of the top priority earn in exact proportion to their weights.
3. The clients' shares add up to exactly the service that was given.
4. A client's worst lag is the furthest that it ever fell behind, even if it caught up later.
5. Every wait is divided among its causes, with no time missing or counted twice.
6. Every wait and every needless idle gap is reported, including one that the trace ends in.
7. A trace that contradicts itself is refused, with the place, and never audited on a guess.

## Other rules
- Only the states after the last event of an instant count. A run that takes no time doesn't end a
  wait, an idle gap or starvation, and a wait that takes no time isn't reported.
- An event that repeats a task's state changes nothing, except that a task can't finish twice.
- A waiting task may block, or finish without running, as a canceled one does.
- A trace starts at its first event. A task that was already running then needs a `ready` event
  before its `running` one.
- A trace with several faults is refused for just one. Of two impossible events, or two that are
  out of order, that's the earlier.
- Weights and priorities are fixed for the whole trace. The trace doesn't record locks, so a wait
  behind lower-priority work means a task that was ready, and not one that was blocked on a lock.
- A client's starvation is any stretch in which it had a task ready and none running, even if the
  worker was idle or had more urgent work.
- Of equal worst lags, leads or starvations, a client's earliest is reported. Rankings keep ties in
  the order of the report's own lists.
- The summary shows five rows of each table unless it's given another number, and rounds to two
  places. So a client that was behind by a tiny amount is listed with a worst lag of 0.00.
