# fairness

Was the scheduler fair? This package is for the author of a job queue who wants to know whether its
clients really get service in proportion to their weights. You give it a trace of when tasks became
ready, ran, blocked and finished on one worker, and it compares that with an ideal sharing of the
same work. Its report says how far each client fell behind, who starved, when the worker idled
needlessly, and which urgent tasks were stuck behind unimportant ones. It can then say whether the
schedule kept a promise of fairness.

## Getting started
In your project, run `stet add DIR audit/fairness`, where DIR is this folder. Then describe what
your scheduler did as a `Trace`, and pass that to `audit`.

In this example the shop has twice the blog's weight, but the blog runs first.

```stet
import audit/fairness { Client, Event, Promise, Task, Trace }

fn main() {
  report = fairness.audit(Trace {
    clients: [Client { name: "shop", weight: 2 }, Client { name: "blog", weight: 1 }],
    tasks: [Task { name: "invoices", client: "shop" }, Task { name: "resize", client: "blog" }],
    events: [
      Event { at: 0, task: "invoices", state: :ready },
      Event { at: 0, task: "resize", state: :ready },
      Event { at: 0, task: "resize", state: :running },
      Event { at: 10, task: "resize", state: :finished },
      Event { at: 12, task: "invoices", state: :running },
      Event { at: 20, task: "invoices", state: :finished },
    ],
  })

  // A statement gives what each client was owed and what it got, in whole ticks.
  for line in report.statement() {
    Console.print("{line.name} was owed {line.share} and got {line.service}")
  }

  // The promise is that no client with work falls more than 6 ticks behind, and that the worker
  // never idles needlessly for more than 2.
  verdict = fairness.check(report, Promise { shortfall: 6, idle_gap: 2 })
  Console.print(if verdict.is_kept() { "The promise was kept" } else { "The promise was broken" })

  // A breach is a time when a client fell too far behind. Its explanation says who gained by that.
  for breach in verdict.breaches {
    Console.print("{breach.client} fell {breach.peak} ticks behind in {breach.span}")
    for gain in verdict.explain(breach) { Console.print("{gain.client} gained {gain.amount}") }
  }
}
```

It prints:

```text
shop was owed 15 and got 8
blog was owed 3 and got 10
The promise was broken
shop fell 20/3 ticks behind in 0..10
blog gained 20/3
```

For tables of the worst findings, print `fairness.summarize(report)` or
`fairness.summarize_verdict(verdict)`. demo/main.stet is a longer example with priorities and a
summary, and demo/main.tests has what it prints. Before you rely on a verdict or a statement, read
[What's easy to misread](#whats-easy-to-misread).

## The trace
- A **client** has a weight of 1 or more, and a priority, which are fixed for the whole trace. A
  larger priority is more urgent.
- A **task** belongs to a client, and has that client's priority unless it gives its own.
- An **event** says that a task is now `ready`, `running`, `blocked` or `finished`. Times are whole
  ticks of any unit, and never go backward. A task that starts running preempts the one before it,
  which is then `ready`.
- The trace stops at its last event. If the recording went on longer, set `end`, so that a task
  that was still waiting is counted for all of that time.

`audit` fails with a `Problem` if the trace is malformed: a name is unknown or used twice, a weight
is below 1, the times are out of order, a task runs without having become ready, a task has an event
after it finished, or the total weight or the trace's length doesn't fit an Int.

## The ideal
A client has work while one of its tasks is ready or running, and it competes at the priority of the
most urgent of those. Each tick in which the worker ran something is owed to the clients with work
at the top priority, in proportion to their weights. Nobody earns anything while the worker idles.

A client's **entitlement** is all that it was owed, and its **lag** is that less the service that it
got. A negative lag is a **lead**. These are exact `Fraction`s, however large that makes them.

## The report
A client is **starving** whenever it has a task ready and none running, even if the worker is idle
or has more urgent work. An **inversion** is a wait in which lower-priority work ran.

| In a `Report` | What it has |
|-|-|
| `clients`, `client(name)` | Each client's service, entitlement, final lag, worst lag, worst lead and longest starvation |
| `statement()` | Each client's share, service and balance, in whole ticks |
| `worst_lags()` | The clients that ever fell behind, worst first |
| `idle_gaps`, `worst_idle_gaps()` | When the worker was idle while a task was ready, by time or by length |
| `waits` | Every stretch in which a task was ready and didn't run, with its `causes` |
| `worst_inversions()` | The waits in which lower-priority work ran, by the time lost to it |
| `explain(wait)` | One wait, piece by piece, with the task that ran instead |

Each tick of a wait has one cause, which is what the worker did in it: it was `idle`, or it ran a
task of `lower_priority` or `higher_priority`, or one of the same priority from an `other_client` or
the task's `own_client`. `summarize(report)` returns the worst findings as text.

Ask the report that a wait came from to explain it. `explain` fails with `UnknownWait` if the wait
isn't equal to one of that report's own.

## The statement
`report.statement()` gives what each client was owed and what it got as ordinary Ints. It never
fails, and has a line for each client in the trace's order, even one that never had work.

| In a `StatementLine` | What it is |
|-|-|
| `name` | The client's name |
| `share` | Its entitlement for the whole trace, rounded to the nearest tick, with a half going to the even number. There's one exception, below |
| `service` | Its service, as in the report |
| `balance` | Its share less its service, which is negative if it got more than its share |

**The shares always add up to the service that was given,** so the balances add up to 0. Where the
nearest ticks wouldn't, as few shares as possible are rounded the other way: those whose
entitlements are nearest to a half, and of equals the first in the trace. So three equals who share
10 ticks are owed 4, 3 and 3, and if they share 11, they're owed 3, 4 and 4. A share is always less
than one tick from its entitlement.

Promises are checked against the exact amounts, so a client with a balance of 0 can have a breach.

## Checking a promise
A lag is never forgiven, so even a fair queue's worst lag grows with the trace. A promise is about a
client's **shortfall** instead. That starts at 0, and each tick adds what the client earned and
takes off the service that it got, stopping at 0. It's cleared for any tick in which the client has
no task ready or running, but not by idling or more urgent work.

A **spell** starts with the tick that lifts a shortfall above 0. It lasts until service brings that
back to 0 (the client has **caught up**), it's cleared, or the trace ends. Its **peak** is its
largest shortfall.

| In a `Promise` | What it limits, in whole ticks |
|-|-|
| `shortfall` | Any client's shortfall |
| `clients` | A named client's, in place of that limit or without it, as in `[ClientLimit { client: "shop", shortfall: 9 }]` |
| `idle_gap` | The length of an idle gap |
| `lower_priority` | The time that one wait loses to lower-priority work |

Each is optional, and only a greater amount breaks it, compared exactly. `check(report, promise)`
fails with a `BadPromise` that says which limit is negative, is for an unlisted client, or is a
client's second. One report can be checked against many promises.

| In a `Verdict` | What it has |
|-|-|
| `is_kept()` | Whether nothing broke the promise |
| `worst_shortfalls` | Each client's, in the trace's order, whatever the limits |
| `breaches` | Each spell whose `peak` broke its client's `limit`, with the `span` from its start to the first time of its peak, and when it had `caught_up`, if it did. The furthest over its limit is first, then the earliest, then the trace's order of clients |
| `idle_gaps`, `inversions` | The idle gaps and waits that broke their limits, ranked as a report ranks them |
| `explain(breach)` | Who got the time: each other client's service less its entitlement in that span, largest first, without zeros. These add up to the peak |

`explain` fails with `UnknownBreach` if the verdict's trace doesn't have the breach.
`summarize_verdict(verdict)` returns a verdict as text, with shortfalls rounded up.

## What's easy to misread
**A kept promise doesn't rule out starvation.** A promise limits how far a client falls behind what
it earns while it has work, and that misses three ways of getting nothing. The report shows each.
- More urgent work can shut a client out. It earns nothing meanwhile, so it can wait for 1,000 ticks
  under a promise whose limits are all 0. Its `longest_starvation` shows this.
- A client can give up and retry, as one with a timeout does, and each tick without work clears its
  shortfall. One that waits behind an equal for 10 ticks at a time, 100 times over, is owed 500 and
  gets 0. Yet a shortfall limit of 5 is kept, and its longest starvation is only 10 ticks. Its
  `worst_lag` and its `balance` in the statement show this, since both are 500.
- The worker can sit idle while tasks are ready. Nobody earns, so even a shortfall limit of 0 is
  kept. The report's `idle_gaps` show this, and a promise only catches it with an `idle_gap` limit.

**A wait on a lock isn't an inversion.** Only a task that's `ready` is waiting, and a trace doesn't
say why a task is `blocked`. So if an urgent task is blocked while an unimportant one runs, it has
no wait, starvation or shortfall for that time. Had it only been preempted, it would have all three.

**Don't subtract one statement from another.** Each is rounded afresh, so a share can fall as a
trace goes on. Three equals' shares are 1, 0 and 0 after one tick, and 0, 1 and 1 after two. To find
what a client earned between two times, subtract its exact entitlements instead.

## What's proved
For every trace, the amounts and findings in a report or a verdict are proved to be the ones that
this page describes, with none left out or made up. Their text, their cost and a few other things
are [only tested](#whats-only-tested). The proofs cover the calls that return, so they don't say
that a call will finish without a panic.

### An audit
- `audit` refuses every malformed trace, and no other. What the `Problem` says is true. Of several
  impossible events, or several that are out of order, it names the first.
- The report has the trace's clients in order, and each one's service, entitlement and final lag are
  exactly the ideal's.
- In that ideal, a client earns nothing while it has no work or a more urgent client has some. The
  others earn in proportion to their weights, and the entitlements add up to exactly the service.
- A client's worst lag, worst lead and longest starvation are the largest that it ever had, even if
  it caught up later. Of equal ones, the first is reported.
- Every wait and every needless idle gap is reported once, in order, with its true start and end.
  That includes one that the trace ends in. Nothing else is reported as one.
- A wait has its task's client, priority and outcome. Each of its ticks is counted under its true
  cause, so the five causes add up to its length.

### A report's methods
- `client` finds the client with a name if there is one, and `service` is the clients' total.
- `explain` answers for each of the report's own waits, and fails for any other. Its pieces cover
  the wait with no gap or overlap, and end only where the worker switched.
- Each piece has the true cause and the task that ran, which is never the waiting task. The pieces
  add up to each of the wait's `causes`.
- `worst_lags`, `worst_idle_gaps` and `worst_inversions` list every finding of their kind and no
  other. The worst is first, and ties are in the report's order.

### A statement
- Each client has a line, in order, with its true service and a balance of its share less that.
- Each share is less than one tick from the client's exact entitlement.
- The shares add up to exactly the service, and the balances to 0.
- Each share is its entitlement's nearest tick, with a half going to the even number, unless those
  wouldn't add up to the service. Then as few shares as possible are rounded the other way.

### A verdict
- `check` refuses every malformed promise, and no other. What the `BadPromise` says is true.
- A client's worst shortfall is exactly the most by which its entitlement exceeded its service, over
  any stretch throughout which it had work, or 0.
- A promise is broken if a client's worst shortfall, an idle gap or a wait's time lost to
  lower-priority work is greater than its limit. Otherwise it's kept.
- Each spell, idle gap and wait that breaks its limit is listed once, and nothing else is.
- Each breach has its true limit, peak, span and time of catching up, and the breaches are in the
  order given above.
- `explain` answers for each breach that the trace has, and fails for any other.
- An explanation lists each other client's true gain or loss once, unless that's 0, and these add up
  to exactly the peak. The largest is first, and ties are in the trace's order.

### What the proofs rest on
The code is proved against meaning.stet, ideal.stet and shortfall.stet. Those define the terms on
this page one tick at a time, and use none of the audit's code.

The proofs rely on the claims of Stet's `big` and `sorted` packages. Those about the order of lags,
breaches and gains assume that no two fractions are too large to compare in memory.

## What's only tested
- No trace should cause a panic. Indexes, overflow and the ranges of `Ticks` and `Span` are guarded
  where the compiler can't rule a fault out, and changing a fraction's denominator is checked on
  every call to lose nothing. That none of those checks fails is only tested.
- Each row, column and count of the summary and of a verdict's text is compared with a plain version
  (tests/rankings.tests).
- The order of a verdict's idle gaps and waits, and which shares a statement rounds the other way,
  are compared with a slow model (tests/model.tests).
- The messages of refusals are tested by examples.
- A `Fraction`'s `add`, `sub` and `compare` are proved to be exact. But its text, `to_fixed`,
  `to_float`, and that it's in lowest terms, which `==` relies on, are only tested.
- Time and memory are tested on large traces, by the scripts in test/.

The slow model also checks the proved answers, on generated traces of up to 7 clients and 20 tasks.
Shares and spells with large weights are compared with plain fractions (ledger.tests, spells.tests).

## Size
A trace of a million events usually takes a few seconds to audit or check, and under 1 GB. But the
fractions are exact, so a few shapes of trace cost far more, and the package sets no limit of its
own. **Audit and check a trace that you don't trust inside `tasks.isolated`, and give that
`tasks.Limits` on CPU time and memory,** since it has none by default.

What matters most is how many different total weights a client competed among, because its fractions
grow with that. Each event costs time in proportion to the largest fractions among the clients that
are then earning or running, and reducing a client's at the end costs the square of their size. So
many clients are cheap if each meets few others.

### Typical costs
In a short queue, four clients have work at a time, and each runs once. In each round of a batch,
all the clients become ready at once, and then run one by one. These times are from one machine.

| Trace | Audit | Check |
|-|-|-|
| A million events among 100 clients | 1 s | 1.5 s, or 3 s with limits of 0 |
| 300,000 clients with weights up to a billion, passing through a short queue | 2 s | 2 s |
| The same, while 10,000 less urgent clients wait | 2.5 s | 2.5 s |
| A queue of 50,000 such clients, while one of their own priority waits throughout | 4 s | 3.5 s |
| 200,000 events among 10,000 clients that all meet | 4 s | 5 s with limits of 0 |
| 50,000 events among 30 clients with weights up to 10,000 | 1 s | 0.4 s |
| The same, before or after 300,000 clients that each come alone | 1.5 s | 0.7 s |
| 100,000 events among 100 such clients | 10 s | 2 s |
| 300 rounds of a batch of 1,000 such clients | 1.5 s | 3 s, or 4 s with limits of 0 |
| 60 rounds of a batch of 5,000 equals | 2 s | 3 s, or 4.5 s with limits of 0 |
| 10,000 clients that are all ready at the start, and finish one by one | 5 s | 2.5 s |
| 20,000 such clients | 27 s | 12 s |

None needs over 1 GB for both. A check replays the trace, which a report keeps for that. It took up
to five times as long as the audit on the traces that were timed, unless it listed many large peaks.

A statement is worked out each time it's asked for, and adds nothing to an audit. It takes 0.3 s for
the queue of 300,000, and 2 s for the last 20,000.

An explanation costs about as much as auditing just the breach's span, with the clients that earned
or ran in it. Explaining all 299,999 breaches of that queue takes 4 s. A report's `client`,
`service` and `explain` don't go through the whole report, so they can be called for each finding.

### Costly shapes
- **A client that waits through very many different totals.** One that stays throughout the queue of
  300,000 has fractions of about 600 KB, and makes an audit and a check take 70 s each, though
  hardly more memory. A hundred that stay throughout a queue of 20,000 make its audit take 24 s.
- **Many breaches with large peaks.** Each holds its own, so the two batches above need 0.8 GB with
  limits of 0, and otherwise 0.2 GB. Each peak is also reduced, unless it repeats its client's worst
  so far. If the 5,000 equals run in a new order in each round, that check takes 22 s and 1.2 GB.
- **Explanations that list many clients with large fractions.** Explaining all 999 breaches in one
  round of the batch of 1,000 gives a million such gains, and takes two minutes.
- **Many clients that come back with different pasts.** If 10,000 clients with weights up to a
  billion pass through a short queue, and then all take turns, the audit takes 16 s and 1 GB. If
  2,000 with weights up to 10,000 pass through it 60 times, in a new order each time, it takes 15 s.

## A map of the source
| Files | What they do |
|-|-|
| fairness.stet | It has all that a caller can use, and the main claims. Start here. |
| trace.stet, promise.stet, span.stet | They define what a caller supplies. |
| roster.stet, schedule.stet | They check a trace, and cut it into phases in which nothing changes. |
| moves.stet, backlog.stet, priorities.stet | They follow each client's priority from phase to phase. |
| ledger.stet, balance.stet, tiers.stet | They do the ideal's accounting, and tiers.stet keeps its numbers small. |
| fraction.stet, quotients.stet, peak.stet | They hold and compare exact amounts. |
| report.stet, shares.stet, gaps.stet, rounding.stet | They build a report, with its shares, idle gaps, starvation and statement. |
| waits.stet, causes.stet, tally.stet, timeline.stet | They find each wait, and what caused it. |
| verdict.stet, spells.stet, gauge.stet, breaches.stet | They check a promise. |
| explanation.stet, stretch.stet, sharers.stet, places.stet | They explain a breach, by replaying its span with just the clients that took part. |
| summary.stet | It writes a report or a verdict as text. |
| meaning.stet, ideal.stet, shortfall.stet, standing.stet | They define the terms that claims use, and never run. |
| payout.stet, proofs/ | They have the lemmas. |

`stet test` runs the small tests. Those of one module are beside it, in NAME.tests, and **tests/**
has those of the whole package, with their shared helpers and traces. **test/** has scripts, which
are programs that check the cost and the answers of large traces. They take a few minutes, and only
`stet test --scripts` runs them. `stet prove` proves the claims, and NOTES.md has the finer rules.
