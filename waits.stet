// Finds each stretch in which a task was ready and didn't run, and divides it among its causes.
//
// Many tasks can wait through the same phase, so a phase isn't charged to each of them. A meter
// keeps running totals, and a wait is the difference between a reading at each of its ends.

part proofs/waits

import ./causes { Cause, Causes, ticks_of }
import ./meaning {
  cause_at, end_of, is_waiting, priority_of, start_of, states_at, task_named, ticks_lost,
}
import ./roster { Job }
import ./schedule { Schedule, changed, job_is_task, phase_is_inside, reached }
import ./span { Span, Ticks }
import ./tally { Tally }
import ./trace { State, Trace }

// An unbroken stretch in which a task was ready and didn't run.
pub type Wait {
  pub readonly task: Text,
  pub readonly client: Text,
  pub readonly priority: Int,
  pub readonly span: Span,
  pub readonly causes: Causes,

  // The task's state afterward. It's `ready` if the trace ended while the task was still waiting.
  pub readonly outcome: State,
}
  // No time is missing or counted twice.
  claim @causes.idle
      + @causes.lower_priority
      + @causes.other_client
      + @causes.own_client
      + @causes.higher_priority
    == @span.end - @span.start

pub Wait is Equal

// Returns true if the trace has this wait, from end to end, with just these causes.
pub spec fn Wait.is_true_of(self, trace: Trace) -> Bool {
  task = task_named(trace.tasks, @task)
  task >= 0
    and @client == trace.tasks[task].client
    and @priority == priority_of(trace, task)
    and @span.start < @span.end
    and (every tick in @span.start..@span.end { is_waiting(trace, task, tick) })
    and not is_waiting(trace, task, @span.start - 1)
    and not is_waiting(trace, task, @span.end)
    and states_at(trace, @span.end)[task] == @outcome
    and every cause: Cause {
      ticks_of(@causes, cause) == ticks_lost(trace, task, cause, @span.start, @span.end)
    }
}

// Returns true if these are all of the trace's waits, each once, by start and then by task.
pub spec fn are_waits(trace: Trace, waits: [Wait]) -> Bool {
  (every wait in waits { wait.is_true_of(trace) })
    and (every j, later in waits {
      every i in 0..j { comes_before(trace, waits[i], later) }
    })
    and every task, listed in trace.tasks {
      every tick in start_of(trace)..end_of(trace) {
        if is_waiting(trace, task, tick) {
          any wait in waits {
            wait.task == listed.name and wait.span.start <= tick < wait.span.end
          }
        }
      }
    }
}

pub spec fn comes_before(trace: Trace, a: Wait, b: Wait) -> Bool {
  (a.span.start, task_named(trace.tasks, a.task)) < (b.span.start, task_named(trace.tasks, b.task))
}

// Returns the waits in the order that they began, and then in the order of the trace's tasks.
pub fn find_waits(schedule: Schedule) -> List<Wait> {
  claim are_waits(schedule.trace, result)

  var found = watch_waits(schedule).found
  spec unsorted = found
  found.sort_by(((task, wait)) => (wait.span.start, task))
  spec sorted = found
  var waits = List<Wait>()
  for at, (_, wait) in take found {
    invariant waits.size == at and every i, each in waits { each == sorted[i].1 }

    waits.push(wait)
  }

  proof sorted_waits(schedule.trace, unsorted, sorted, waits)
  waits
}

// Follows a schedule to its end, where every wait that's still open is closed.
fn watch_waits(schedule: Schedule) -> Watch {
  spec trace = schedule.trace
  claim are_true_and_distinct(trace, result.found)
  claim every task in 0..trace.tasks.size {
    has_waits_until(trace, result.found, task, end_of(trace))
  }

  var meter = Meter(schedule.roster.jobs), watch = Watch { open: Map(), found: [] }
  for at, phase in schedule.phases {
    spec now = reached(schedule.phases, at, schedule.span.start)
    spec before = states_at(trace, now - 1)

    invariant meter.ranks(schedule.roster.jobs) and meter.is_right_at(trace, now)
    invariant watch.is_right_at(trace, now) and watch.has_open(before)
    invariant every _, first in watch.open { first.at < now }

    proof phase_is_inside(schedule, at)
    prove phase.follows(trace)
    for done, change in phase.changes {
      invariant watch.is_right_at(trace, now)
      invariant watch.has_open(changed(before, phase.changes[..done]))
      invariant every task, first in watch.open { first.at < now or is_waiting(trace, task, now) }

      if change.to is :ready {
        watch.begin(proof_only(trace), change.task, meter.reading(change.task, phase.span.start))
      } else {
        watch.end(schedule, meter, change.task, phase.span.start, change.to)
      }
    }

    proof watch_after_phase(schedule, at, watch)
    spec earlier = meter
    if phase.running is some(task) { meter.record_run(task, phase.span.length()) }
    proof meter_after_phase(schedule, at, earlier, meter)
  }

  for task, outcome in schedule.final_states {
    invariant watch.is_right_at(trace, schedule.span.end)
    invariant every other, first in watch.open { other >= task and first.at < schedule.span.end }

    watch.end(schedule, meter, task, schedule.span.end, outcome)
  }

  watch
}

// `open` has a reading from the start of each wait that hasn't ended, and `found` has those that
// have, each with its task.
type Watch { open: Map<Size, Reading>, found: List<(Size, Wait)> }

fn Watch.begin(edit self, trace: ProofOnly<Trace>, task: Size, first: Reading) {
  proved require @is_right_at(trace, first.at) and not @open.has(task)
  proved require is_open_wait(trace, task, first, first.at)
  claim @is_right_at(trace, first.at) and @open.get(task) == first
  claim every other: Size { other == task or @open.get(other) == (old @open).get(other) }

  @open[task] = first
}

// Ends the task's wait, if it has one.
fn Watch.end(edit self, schedule: Schedule, meter: Meter, task: Size, now: Int, outcome: State) {
  spec trace = schedule.trace
  proved require @is_right_at(trace, now) and meter.is_right_at(trace, now)
  proved require states_at(trace, now).get(task) == outcome and not is_waiting(trace, task, now)
  proved require if @open.get(task) is some(first) { first.at < now }
  claim @is_right_at(trace, now) and not @open.has(task)
  claim every other: Size { other == task or @open.get(other) == (old @open).get(other) }

  first = @open.swap_remove(task) else return
  wait = wait_between(schedule, task, first, meter.reading(task, now), outcome)
  @found.push((task, wait))
}

fn wait_between(
  schedule: Schedule,
  task: Size,
  first: Reading,
  last: Reading,
  outcome: State,
) -> Wait {
  spec trace = schedule.trace
  proved require is_open_wait(trace, task, first, last.at) and first.at < last.at
  proved require last.totals().are_right(trace, task, last.at)
  proved require states_at(trace, last.at)[task] == outcome and not is_waiting(trace, task, last.at)
  claim result.is_true_of(trace) and task_named(trace.tasks, result.task) == task
  claim result.span.start == first.at and result.span.end == last.at

  proof lost_in_two_parts(trace, task, start_of(trace), first.at, last.at)
  job = schedule.job(task)
  span = Span { start: first.at, end: last.at }
  busy = last.busy - first.busy
  lower = last.lower - first.lower
  same = last.same - first.same
  own = last.own - first.own
  Wait {
    task: job.name,
    client: schedule.roster.client_names[job.client],
    priority: job.priority,
    span,
    causes: Causes {
      idle: span.length() - busy,
      lower_priority: lower,
      other_client: same - own,
      own_client: own,
      higher_priority: busy - same - lower,
    },
    outcome,
  }
}

// The service given before the time `at`, as one task sees it: in all, below its priority, at its
// priority, and to its own client at its priority.
type Reading { at: Int, busy: Ticks, lower: Ticks, same: Ticks, own: Ticks }

// Where a task's service is counted. `rank` counts the distinct priorities below its own, and
// `queue` is shared by the tasks of one client and priority.
type Slot { rank: Size, queue: Size }

type Meter { slots: List<Slot>, busy: Ticks, by_rank: Tally, by_queue: List<Ticks> }
  claim every slot in @slots { slot.rank < @by_rank.size() and slot.queue < @by_queue.size }

fn Meter.new(jobs: [Job]) -> Meter {
  claim result.ranks(jobs)
  claim every task in 0..jobs.size { result.totals(task) == Totals {} }

  var priorities = jobs.map(job => job.priority).sorted()
  priorities.dedup()

  // These two steps keep the proof quick.
  prove every job in jobs { priorities.has(job.priority) }
  prove priorities.strictly_sorted((a, b) => a < b)

  var slots = List<Slot>(), queues = Map<(Size, Int), Size>()
  for at, job in jobs {
    invariant slots.size == at and every i, slot in slots {
      priorities.get(slot.rank) == jobs[i].priority
        and queues.get((jobs[i].client, jobs[i].priority)) == slot.queue
    }

    invariant every key, queue in queues {
      queue < queues.size
        and every other, other_queue in queues { other == key or other_queue != queue }
    }

    rank = priorities.partition_point(priority => priority < job.priority)
    prove priorities.get(rank) == job.priority
    unused = queues.size
    slots.push(Slot { rank, queue: queues.get_or_insert((job.client, job.priority), unused) })
  }

  Meter { slots, busy: 0, by_rank: Tally(priorities.size), by_queue: List.filled(queues.size, 0) }
}

fn Meter.record_run(edit self, task: Size, ticks: Ticks) {
  claim @has_run(old self, task, ticks)

  slot = @slots[task]
  @busy += ticks
  @by_rank.add(slot.rank, ticks)
  @by_queue[slot.queue] += ticks
}

fn Meter.reading(self, task: Size, at: Int) -> Reading {
  claim result.at == at and result.totals() == @totals(task)

  slot = @slots[task]
  lower = @by_rank.sum_before(slot.rank)
  same = @by_rank.sum_before(slot.rank + 1) - lower
  Reading { at, busy: @busy, lower, same, own: @by_queue[slot.queue] }
}
