# fairness

Was the scheduler fair? This package audits a recorded schedule on one worker against an ideal
weighted sharing of the same work. It reports how far each client fell behind, who starved, when the
worker idled needlessly, and which urgent tasks were stuck behind unimportant ones. It can then say
whether the schedule kept a promise of fairness.

Add it to a project with `stet add DIR audit/fairness`, where DIR is this folder.

```stet
import audit/fairness { Client, Event, Promise, Task, Trace }

fn main() {
  report = fairness.audit(Trace {
    clients: [Client { name: "shop", weight: 2 }, Client { name: "blog", weight: 1 }],
    tasks: [Task { name: "invoices", client: "shop" }, Task { name: "resize", client: "blog" }],
    events: [
      Event { at: 0, task: "invoices", state: :ready },
      Event { at: 0, task: "resize", state: :ready },
      Event { at: 0, task: "resize", state: :running },
      Event { at: 10, task: "resize", state: :finished },
      Event { at: 12, task: "invoices", state: :running },
      Event { at: 20, task: "invoices", state: :finished },
    ],
  })

  // This prints "shop was owed 15 and got 8", and then "blog was owed 3 and got 10".
  for line in report.statement() {
    Console.print("{line.name} was owed {line.share} and got {line.service}")
  }

  // The promise is that no client with work falls more than 6 ticks behind, and that the worker
  // never idles needlessly for more than 2.
  verdict = fairness.check(report, Promise { shortfall: 6, idle_gap: 2 })
  Console.print(if verdict.is_kept() { "kept" } else { "broken" })

  // This prints "shop fell 20/3 ticks behind in 0..10", and then "blog gained 20/3".
  for breach in verdict.breaches {
    Console.print("{breach.client} fell {breach.peak} ticks behind in {breach.span}")
    for gain in verdict.explain(breach) { Console.print("{gain.client} gained {gain.amount}") }
  }

  Console.print(fairness.summarize_verdict(verdict))
  Console.print(fairness.summarize(report))
}
```

demo/main.stet is a longer example with priorities, and demo/main.tests has what it prints.

## The trace
- A **client** has a weight of 1 or more, and a priority. A larger priority is more urgent.
- A **task** belongs to a client, and has that client's priority unless it gives its own.
- An **event** says that a task is now `ready`, `running`, `blocked` or `finished`. Times are whole
  ticks of any unit, and never go backward. A task that starts running preempts the one before it,
  which is then `ready`.
- The trace stops at its last event. If the recording went on longer, set `end`, so that a task
  that was still waiting is counted for all of that time.

`audit` fails with a `Problem` if the trace is malformed: a name is unknown or used twice, a weight
is below 1, the times are out of order, a task runs without having become ready, a task has an event
after it finished, or the total weight or the trace's length doesn't fit an Int.

## The ideal
Each tick in which the worker ran something is owed to the clients of the top priority that had a
task ready or running, in proportion to their weights. A client's **entitlement** is all that it was
owed, and its **lag** is that less the service that it got. Both are exact `Fraction`s.

## The report
| In a `Report` | What it has |
|-|-|
| `clients`, `client(name)` | Each client's service, entitlement, final lag, worst lag, worst lead and longest starvation |
| `statement()` | Each client's share, service and balance, in whole ticks |
| `worst_lags()` | The clients that ever fell behind, worst first |
| `idle_gaps`, `worst_idle_gaps()` | When the worker was idle while a task was ready, by time or by length |
| `waits` | Every stretch in which a task was ready and didn't run, with its `causes` |
| `worst_inversions()` | The waits in which lower-priority work ran, by the time lost to it |
| `explain(wait)` | One wait, piece by piece, with the task that ran instead |

Each tick of a wait has one cause, which is what the worker did in it: it was `idle`, or it ran a
task of `lower_priority` or `higher_priority`, or one of the same priority from an `other_client` or
the task's `own_client`. `summarize(report)` returns the worst findings as text.

Ask the report that a wait came from to explain it. `explain` fails with `UnknownWait` if the wait
isn't equal to one of that report's own.

## The statement
`report.statement()` gives what each client was owed and what it got as ordinary Ints. It never
fails, and has a line for each client in the trace's order, even one that never had work.

| In a `StatementLine` | What it is |
|-|-|
| `name` | The client's name |
| `share` | Its entitlement for the whole trace, rounded to the nearest tick, with a half going to the even number. There's one exception, below |
| `service` | Its service, as in the report |
| `balance` | Its share less its service, which is negative if it got more than its share |

**The shares always add up to the service that was given,** so the balances add up to 0. Where the
nearest ticks wouldn't, as few shares as possible are rounded the other way: those whose
entitlements are nearest to a half, and of equals the first in the trace. So three equals who share
10 ticks are owed 4, 3 and 3, and if they share 11, they're owed 3, 4 and 4. A share is always less
than one tick from its entitlement.

Promises are checked against the exact amounts, so a client with a balance of 0 can have a breach.

## Checking a promise
A lag is never forgiven, so even a fair queue's worst lag grows with the trace. A promise is about a
client's **shortfall** instead. That starts at 0, and each tick adds what the client earned and
takes off the service that it got, stopping at 0. It's cleared for any tick in which the client has
no task ready or running, but not by idling or more urgent work.

A **spell** starts with the tick that lifts a shortfall above 0. It lasts until service brings that
back to 0 (the client has **caught up**), it's cleared, or the trace ends. Its **peak** is its
largest shortfall.

| In a `Promise` | What it limits, in whole ticks |
|-|-|
| `shortfall` | Any client's shortfall |
| `clients` | A named client's, in place of that limit or without it, as in `[ClientLimit { client: "shop", shortfall: 9 }]` |
| `idle_gap` | The length of an idle gap |
| `lower_priority` | The time that one wait loses to lower-priority work |

Each is optional, and only a greater amount breaks it, compared exactly. `check(report, promise)`
fails with a `BadPromise` that says which limit is negative, is for an unlisted client, or is a
client's second. One report can be checked against many promises.

| In a `Verdict` | What it has |
|-|-|
| `is_kept()` | Whether nothing broke the promise |
| `worst_shortfalls` | Each client's, in the trace's order, whatever the limits |
| `breaches` | Each spell whose `peak` broke its client's `limit`, with the `span` from its start to the first time of its peak, and when it had `caught_up`, if it did. The furthest over its limit is first, then the earliest, then the trace's order of clients |
| `idle_gaps`, `inversions` | The idle gaps and waits that broke their limits, ranked as a report ranks them |
| `explain(breach)` | Who got the time: each other client's service less its entitlement in that span, largest first, without zeros. These add up to the peak |

`explain` fails with `UnknownBreach` if the verdict's trace doesn't have the breach.
`summarize_verdict(verdict)` returns a verdict as text, with shortfalls rounded up.

## What's proved
meaning.stet says what a trace means, ideal.stet what each client is owed, and shortfall.stet what a
shortfall and a spell are, all one tick at a time and without the audit's code. These are proved
against those files, for every trace, of what a caller gets back. They don't say that a call will
finish without a panic, or how much time or memory it will need.

Of `audit`:
- It refuses every malformed trace, and no other. What the `Problem` says is true of the client,
  task or event that it names. Of several impossible events, or several that are out of order, it
  names the first.
- The report has the trace's clients, in order, with their names and weights. Each one's service,
  entitlement and final lag are exactly the ideal's. In that ideal, a client earns nothing while it
  has no work or a more urgent client has some, and those at the top earn in proportion to weight.
- The entitlements add up to exactly the clients' service.
- A worst lag is the largest lag that the client had at any time, even if it caught up, with the
  first time that it had it. A worst lead is the same for being ahead.
- A client's longest starvation is the longest stretch, if any, in which it had a task ready and
  none running. Of equal stretches, it's the first.
- Every wait and every needless idle gap is reported once, in order, and from its true start to its
  true end, including one that the trace ends in. Nothing else is reported as one.
- A wait has its task's client, priority and outcome. Each of its five causes is exactly the number
  of its ticks that had that cause, and they add up to its length.

Of a report:
- `client` finds the client with a name if there is one, and `service` is the clients' total.
- `explain` answers for each of the report's own waits, and fails for any other. Its pieces cover
  the wait with no gap or overlap, end only where the worker switched, have each tick's true cause
  and running task, add up to each of the wait's `causes`, and never blame the waiting task itself.
- `worst_lags`, `worst_idle_gaps` and `worst_inversions` have every finding of their kind and no
  other, worst first, with ties in the report's order.

Of a report's `statement`:
- It has a line for each client, in order, with its name, its true service, and a balance of exactly
  its share less that.
- Each share is less than one tick from the client's exact entitlement.
- The shares add up to exactly the service, and the balances to 0.
- Each share is its entitlement's nearest tick, with a half going to the even number, unless those
  wouldn't add up to the service. Then as few shares as possible are rounded the other way.

Of `check`:
- It refuses every malformed promise, and no other. What the `BadPromise` says is true of it.
- A client's worst shortfall is exactly the most by which its entitlement exceeded its service, over
  any stretch throughout which it had work, or 0.
- A promise is broken if a client's worst shortfall, an idle gap or a wait's time lost to
  lower-priority work is greater than its limit. Otherwise it's kept.
- Each spell that breaks its client's limit is listed once, with its true limit, peak, span and time
  of catching up. So is each idle gap and wait that breaks its limit. Nothing else is listed.
- The breaches are in the order given above.

Of a verdict's `explain`:
- It answers for each breach that the trace has, and fails for any other.
- It lists each other client whose service differed from its entitlement in the span, once, with
  that difference, largest first and with ties in the trace's order. These add up to exactly the
  peak.

A `Fraction`'s `add`, `sub` and `compare` are exact. Comparing with `==` is only tested.

The proofs rely on the claims of Stet's `big` and `sorted` packages. Those about the order of lags,
breaches and gains assume that no two fractions are too large to compare in memory.

## What's checked as it runs
Indexes, overflow and the ranges of `Ticks` and `Span` are guarded where the compiler can't rule a
fault out, and changing a fraction's denominator is checked on every call to lose nothing. A failed
check would panic. That no trace makes one fail is only tested.

## What's only tested
- The summary and a verdict's text: each row, column and count is compared with a plain version
  (tests/rankings.tests).
- The order of a verdict's idle gaps and waits (tests/model.tests).
- Which shares a statement rounds the other way (rounding.tests, tests/model.tests).
- The messages of refusals, by examples.
- That a `Fraction` is in lowest terms, which `==` relies on, and its text, including `to_fixed`.
- Every cost: of an audit, a statement and asking a report about each finding (test/queues.stet,
  test/questions.stet), of
  workloads that share a trace (test/mixtures.stet, test/bystanders.stet), of checking a promise
  (test/promises.stet, test/repeats.stet) and of explaining its breaches (test/explanations.stet).

The proved parts of a report and a verdict are also compared with a slow model that walks through
generated traces of up to 7 clients and 20 tasks, one tick at a time (tests/model.tests). Shares and
spells with large weights are compared with plain fractions (ledger.tests, spells.tests).

## Size
A report's `client`, `service` and `explain` don't go through all of it, so they can be called for
each finding.

A client's exact fractions grow with the number of different total weights that it competed among.
Each event costs time in proportion to the largest fractions among the clients that are then earning
or running, and reducing a client's at the end costs the square of their size. So many clients are
cheap if each meets few others, even after a costly workload or beside less urgent ones that wait.

In a short queue, four clients have work at a time, and each runs once. In each round of a batch,
all the clients become ready at once, and then run one by one. These times are from one machine.

| Trace | Audit | Check |
|-|-|-|
| A million events among 100 clients | 1 s | 1.5 s, or 3 s with limits of 0 |
| 300,000 clients with weights up to a billion, passing through a short queue | 2 s | 2 s |
| The same, while 10,000 less urgent clients wait | 2.5 s | 2.5 s |
| A queue of 50,000 such clients, while one of their own priority waits throughout | 4 s | 3.5 s |
| 200,000 events among 10,000 clients that all meet | 4 s | 5 s with limits of 0 |
| 50,000 events among 30 clients with weights up to 10,000 | 1 s | 0.4 s |
| The same, before or after 300,000 clients that each come alone | 1.5 s | 0.7 s |
| 100,000 events among 100 such clients | 10 s | 2 s |
| 300 rounds of a batch of 1,000 such clients | 1.5 s | 3 s, or 4 s with limits of 0 |
| 60 rounds of a batch of 5,000 equals | 2 s | 3 s, or 4.5 s with limits of 0 |
| 10,000 clients that are all ready at the start, and finish one by one | 5 s | 2.5 s |
| 20,000 such clients | 27 s | 12 s |

None needs over 1 GB for both. A check replays the trace, which a report keeps for that. It took up
to five times as long as the audit on the traces that were timed, unless it listed many large peaks.

A statement is worked out each time it's asked for, and adds nothing to an audit. It takes 0.3 s for
the queue of 300,000, and 2 s for the last 20,000.

An explanation costs about as much as auditing just the breach's span, with the clients that earned
or ran in it. Explaining all 299,999 breaches of that queue takes 4 s.

These are still costly:
- **A client that waits through very many different totals.** One that stays throughout the queue of
  300,000 has fractions of about 600 KB, and makes an audit and a check take 70 s each, though
  hardly more memory. A hundred that stay throughout a queue of 20,000 make its audit take 24 s.
- **Many breaches with large peaks.** Each holds its own, so the two batches above need 0.8 GB with
  limits of 0, and otherwise 0.2 GB. Each peak is also reduced, unless it repeats its client's worst
  so far. If the 5,000 equals run in a new order in each round, that check takes 22 s and 1.2 GB.
- **Explanations that list many clients with large fractions.** Explaining all 999 breaches in one
  round of the batch of 1,000 gives a million such gains, and takes two minutes.
- **Many clients that come back with different pasts.** If 10,000 clients with weights up to a
  billion pass through a short queue, and then all take turns, the audit takes 16 s and 1 GB. If
  2,000 with weights up to 10,000 pass through it 60 times, in a new order each time, it takes 15 s.

There's no limit on any of this, so audit and check a trace that you don't trust inside
`tasks.isolated`, and give that `tasks.Limits` on CPU time and memory.
