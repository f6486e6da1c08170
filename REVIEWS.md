# Reviews

## 2027-01-08, of 3d49399
I found no wrong answer and no panic, and two bugs of cost.

### What I tried
All of it went through a separate project that imports the package. Times are from `stet build`.
- 6,000 random traces of up to 40 clients and 700 events, with many ties, and with weights, times,
  priorities and limits up to the ends of an Int. The reports, statements, verdicts, explanations
  and both texts agreed with a model in Python's exact fractions. In 1,018 of them, a statement had
  to round a share the other way.
- README's example, malformed traces and promises, another trace's wait and breach, names that are
  empty, wide or have a newline, and texts of 0 and 2^56 rows. All were right.
- About 30 large traces: short queues, bursts, round robins and mixtures of them. No statement took
  more than 1.3 s.

### Bugs
Both use README's "short queue". In **a queue of N**, each of N clients has priority 0, one task and
a random weight from 1 to a billion, unless another limit is given. The first four tasks are ready
at 0. In each tick the oldest one runs and finishes, and then the next becomes ready. The trace ends
with the last three still waiting.

**1. Less urgent clients that only wait make an audit and a check take minutes, or 14 GB.**

Input: a queue, and other clients of weight 1 and priority -1. Each of those has one task, which is
ready at 0 and never runs. That's starvation, which SPEC.md says that the package is for.

Right: a few seconds, and about the memory of the queue alone. The waiting clients earn nothing, and
change nobody's fractions. No entitlement's denominator is over 128 bits, and README says that an
event costs time in proportion to the size of the fractions.

| Queue | Waiting clients | `audit` | `check`, limits of 0 | Peak memory |
|-|-|-|-|-|
| 300,000 | none | 1.9 s | 1.6 s | 0.75 GB |
| 300,000 | 10,000 | 40 s | 41 s | 1 GB |
| 300,000 | 20,000 | **102 s** | **87 s** | 5.5 GB |
| 20,000 | 100,000, ready only after the queue's last run | 0.3 s | 0.2 s | 0.25 GB |
| 20,000 | 100,000 | 28 s | 3.4 s | **14.6 GB** |
| 200,000, weights up to 10,000 | 100,000 | 13 s | 6 s | 6.4 GB |

**2. One client that has work throughout a short queue makes an audit take over 16 GB.**

Input: a queue, and one more client of weight 1 and priority 0, whose task is ready at 0 and never
runs.

Right: about the memory of the queue alone. Only that one client has large fractions. Its
entitlement's denominator takes 104 KB with the queue of 50,000, and 6 KB with weights up to 10,000.
In both, all the entitlements' denominators together take under 3 MB. README's warning about large
fractions may excuse the time, but not the memory.

| Queue | With that client | `audit` | Peak memory |
|-|-|-|-|
| 50,000 | no | 0.3 s | 0.14 GB |
| 25,000 | yes | 9 s | 2 GB |
| 50,000 | yes | 33 s | **6 GB** |
| 300,000 | yes | I stopped it after 50 s | **over 16 GB** |
| 300,000, weights up to 10,000 | no | 1.9 s | 0.75 GB |
| 300,000, weights up to 10,000 | yes | 22 s | **7.1 GB** |

### For the owner to decide
These follow README.md and NOTES.md, but could hurt a user.
- **A share isn't always the nearest tick, which the ticket asked for.** This is NOTES.md's open
  question. If 1,000 equals share 999 ticks, the first is entitled to 0.999 and told 0, and the rest
  are told 1. A share can also fall as a trace goes on: the first of three equals is owed 1 after
  one tick, and 0 after two. So the difference between two statements can be negative.
- **No promise can limit starvation.** A client that more urgent work shuts out for all of a million
  ticks leaves a promise kept, even with every limit at 0. Only the report shows it. Likewise, a
  worker that never runs anything keeps `Promise { shortfall: 0 }`.
- **A wait on a lock isn't seen.** An urgent task that's `blocked` while an unimportant one runs has
  no inversion, though SPEC.md's "stuck behind unimportant ones" could be read to cover it.
- **Explaining every breach is quadratic.** A queue of 300,000 has 299,999 breaches of a limit of 0.
  One explanation with five gains took 61 ms, so the loop in README's example would take about five
  hours.

## 2027-01-08, of 6dc49cf
I found no wrong answer and no panic, and two more bugs of cost. The code hasn't changed since the
review above, so its two bugs are still open, and I didn't run them again.

### What I tried
All of it went through a separate project that imports the package. Times are from `stet build`.
- One workload after another, in both orders, and the same workload many times over. That found both
  bugs. Stride schedulers near and over full load, a round robin of 5,000 clients, and 300,000 tasks
  that each have their own priority were all audited and checked in 5 s or so at most.
- 400 random traces of up to 151 clients, 128 priorities and 3,000 events. Entitlements, worst lags
  and leads, and breaches' peaks stayed the same with the weights tripled, the times and priorities
  shifted and the roster shuffled. Playing a trace twice doubled its entitlements, waits and
  breaches, and left its worst shortfalls and 7,429 explanations as they were.
- `Fraction` as a caller sees it, including `==`, `to_float` and `to_fixed`. On 50,000 pairs, with
  negatives, ties and up to 1,260 bits, it agreed with Python's fractions.
- Reports and verdicts returned from `tasks.isolated`, one report checked from several tasks, a name
  with terminal escapes in the summary, and `stet prove deps` in the importing project. All worked.

### Bugs
**1. After a busy period, clients that had no part in it make an audit run out of memory.**

Input: two parts that share no client, with 10 empty ticks between them. All priorities are 0.
- **A busy period** has C clients, each with one task and a random weight from 1 to 10,000. In each
  tick, one is picked at random. If it's blocked it becomes ready, and otherwise it runs (3 times in
  4) or blocks. At the end they all finish. Both sizes below are in README's table.
- **Visitors** are 300,000 clients of weight 1, with one task each. One at a time, each becomes
  ready, runs at once for a tick, and finishes.

Right: about the same cost in either order. A visitor never meets another client, and is entitled to
exactly 1. README says "Many clients are cheap if each meets few others".

| Busy period | Then, or before | `audit` if it's last | `audit` if it's first |
|-|-|-|-|
| 30 clients, 50,000 events | visitors | 1.2 s, 0.5 GB | 14 s, **10.6 GB** |
| 100 clients, 100,000 events | visitors | 16 s, 0.5 GB | **killed, at all of the machine's 24 GB** |
| 100 clients, 100,000 events | two new equals take a million turns | 15 s, 0.5 GB | 48 s, 0.5 GB |

README's 10,000 clients that are all ready at the start do it too. They need 0.26 GB, and 3 GB when
the visitors follow. Unlike in the last review's bugs, no earlier client still has work.

**2. Checking a repeated batch takes minutes, where its audit takes seconds.**

Input: N clients of priority 0, with one task each. In each round they all become ready at once, and
then each in order runs for a tick and blocks. There are 10 empty ticks between rounds. Every trace
below has 900,000 events.

Right: seconds. README says that a check took "up to five times as long as the audit", and these
take up to 50 times as long. A promise that's kept gives a verdict of just N fractions, the same as
for a single round, which is checked in 0.1 s for the first row's clients.

| Clients | Weights | Rounds | Promise | `audit` | `check` |
|-|-|-|-|-|-|
| 1,000 | up to 10,000 | 300 | `idle_gap: 0` alone, kept | 1.8 s | **51 s** |
| 1,000 | up to 10,000 | 300 | every limit 0, broken | 1.9 to 3 s | **120 s**, 2.2 GB |
| 1,000 | up to a million | 300 | `shortfall: 1_000_000_000_000`, kept | 3.9 s | **93 s** |
| 5,000 | 1 | 60 | every limit 0, broken | 2 s | **55 s**, 1.8 GB |

Each further promise costs that again, though README offers checking one report against many.

### For the owner to decide
- **A client that gives up and retries can get nothing, under a promise that's kept.** b runs
  throughout. Its equal, a, is ready for 10 ticks and then blocked for 1, 100,000 times over. a is
  entitled to 500,000 ticks and gets 0, yet `Promise { shortfall: 5 }` is kept, and its longest
  starvation is 10. Only its lag and its statement show it. That follows README's rule that one tick
  without work clears a shortfall, but any client with a timeout behaves like this.
- **README's advice on a trace that you don't trust leaves out the limits.** `tasks.isolated` sets
  none by default, and let an audit run for 43 s. Given `tasks.Limits` on `cpu` or on `memory`, it
  stopped the same audit promptly.
