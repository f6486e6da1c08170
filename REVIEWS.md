# Reviews

## 2027-01-08, of 3d49399
I found no wrong answer and no panic, and two bugs of cost.

### What I tried
All of it went through a separate project that imports the package. Times are from `stet build`.
- 6,000 random traces of up to 40 clients and 700 events, with many ties, and with weights, times,
  priorities and limits up to the ends of an Int. The reports, statements, verdicts, explanations
  and both texts agreed with a model in Python's exact fractions. In 1,018 of them, a statement had
  to round a share the other way.
- README's example, malformed traces and promises, another trace's wait and breach, names that are
  empty, wide or have a newline, and texts of 0 and 2^56 rows. All were right.
- About 30 large traces: short queues, bursts, round robins and mixtures of them. No statement took
  more than 1.3 s.

### Bugs
Both use README's "short queue". In **a queue of N**, each of N clients has priority 0, one task and
a random weight from 1 to a billion, unless another limit is given. The first four tasks are ready
at 0. In each tick the oldest one runs and finishes, and then the next becomes ready. The trace ends
with the last three still waiting.

**1. Less urgent clients that only wait make an audit and a check take minutes, or 14 GB.**

Input: a queue, and other clients of weight 1 and priority -1. Each of those has one task, which is
ready at 0 and never runs. That's starvation, which SPEC.md says that the package is for.

Right: a few seconds, and about the memory of the queue alone. The waiting clients earn nothing, and
change nobody's fractions. No entitlement's denominator is over 128 bits, and README says that an
event costs time in proportion to the size of the fractions.

| Queue | Waiting clients | `audit` | `check`, limits of 0 | Peak memory |
|-|-|-|-|-|
| 300,000 | none | 1.9 s | 1.6 s | 0.75 GB |
| 300,000 | 10,000 | 40 s | 41 s | 1 GB |
| 300,000 | 20,000 | **102 s** | **87 s** | 5.5 GB |
| 20,000 | 100,000, ready only after the queue's last run | 0.3 s | 0.2 s | 0.25 GB |
| 20,000 | 100,000 | 28 s | 3.4 s | **14.6 GB** |
| 200,000, weights up to 10,000 | 100,000 | 13 s | 6 s | 6.4 GB |

**2. One client that has work throughout a short queue makes an audit take over 16 GB.**

Input: a queue, and one more client of weight 1 and priority 0, whose task is ready at 0 and never
runs.

Right: about the memory of the queue alone. Only that one client has large fractions. Its
entitlement's denominator takes 104 KB with the queue of 50,000, and 6 KB with weights up to 10,000.
In both, all the entitlements' denominators together take under 3 MB. README's warning about large
fractions may excuse the time, but not the memory.

| Queue | With that client | `audit` | Peak memory |
|-|-|-|-|
| 50,000 | no | 0.3 s | 0.14 GB |
| 25,000 | yes | 9 s | 2 GB |
| 50,000 | yes | 33 s | **6 GB** |
| 300,000 | yes | I stopped it after 50 s | **over 16 GB** |
| 300,000, weights up to 10,000 | no | 1.9 s | 0.75 GB |
| 300,000, weights up to 10,000 | yes | 22 s | **7.1 GB** |

### For the owner to decide
These follow README.md and NOTES.md, but could hurt a user.
- **A share isn't always the nearest tick, which the ticket asked for.** This is NOTES.md's open
  question. If 1,000 equals share 999 ticks, the first is entitled to 0.999 and told 0, and the rest
  are told 1. A share can also fall as a trace goes on: the first of three equals is owed 1 after
  one tick, and 0 after two. So the difference between two statements can be negative.
- **No promise can limit starvation.** A client that more urgent work shuts out for all of a million
  ticks leaves a promise kept, even with every limit at 0. Only the report shows it. Likewise, a
  worker that never runs anything keeps `Promise { shortfall: 0 }`.
- **A wait on a lock isn't seen.** An urgent task that's `blocked` while an unimportant one runs has
  no inversion, though SPEC.md's "stuck behind unimportant ones" could be read to cover it.
- **Explaining every breach is quadratic.** A queue of 300,000 has 299,999 breaches of a limit of 0.
  One explanation with five gains took 61 ms, so the loop in README's example would take about five
  hours.
