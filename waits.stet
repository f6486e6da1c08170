// Finds each stretch in which a task was ready and didn't run, and divides it among its causes.
//
// Many tasks can wait through the same phase, so a phase isn't charged to each of them. A meter
// keeps running totals, and a wait is the difference between a reading at each of its ends.

part proofs/waits

import ./causes { Cause, Causes }
import ./meaning { cause_at, start_of, ticks_lost }
import ./roster { Job }
import ./schedule { Schedule, job_is_task, reached, runs_throughout }
import ./span { Span, Ticks }
import ./tally { Tally }
import ./trace { State, Trace }

// An unbroken stretch in which a task was ready and didn't run.
pub type Wait {
  pub readonly task: Text,
  pub readonly client: Text,
  pub readonly priority: Int,
  pub readonly span: Span,
  pub readonly causes: Causes,

  // The task's state afterward. It's `ready` if the trace ended while the task was still waiting.
  pub readonly outcome: State,
}
  // No time is missing or counted twice.
  claim @causes.idle
      + @causes.lower_priority
      + @causes.other_client
      + @causes.own_client
      + @causes.higher_priority
    == @span.end - @span.start

pub Wait is Equal

// Returns the waits in the order that they began, and then in the order of the trace's tasks.
pub fn find_waits(schedule: Schedule) -> List<Wait> {
  var meter = Meter(schedule.roster.jobs), open = Map<Size, Reading>()
  var found = List<(Size, Wait)>()

  for at, phase in schedule.phases {
    spec now = reached(schedule.phases, at, schedule.span.start)

    invariant meter.ranks(schedule.roster.jobs) and meter.is_right_at(schedule.trace, now)

    for change in phase.changes {
      task = change.task
      if change.to is :ready {
        open[task] = meter.reading(task, phase.span.start)
      } else if open.swap_remove(task) is some(first) {
        last = meter.reading(task, phase.span.start)
        found.push((task, wait_between(schedule, task, first, last, change.to)))
      }
    }

    spec earlier = meter
    if phase.running is some(task) { meter.record_run(task, phase.span.length()) }
    proof meter_after_phase(schedule, at, earlier, meter)
  }

  for task, first in open {
    last = meter.reading(task, schedule.span.end)
    found.push((task, wait_between(schedule, task, first, last, schedule.final_states[task])))
  }

  found.sort_by(((task, wait)) => (wait.span.start, task))
  var waits = List<Wait>()
  for (_, wait) in take found { waits.push(wait) }
  waits
}

fn wait_between(
  schedule: Schedule,
  task: Size,
  first: Reading,
  last: Reading,
  outcome: State,
) -> Wait {
  job = schedule.job(task)
  span = Span { start: first.at, end: last.at }
  busy = last.busy - first.busy
  lower = last.lower - first.lower
  same = last.same - first.same
  own = last.own - first.own
  Wait {
    task: job.name,
    client: schedule.roster.client_names[job.client],
    priority: job.priority,
    span,
    causes: Causes {
      idle: span.length() - busy,
      lower_priority: lower,
      other_client: same - own,
      own_client: own,
      higher_priority: busy - same - lower,
    },
    outcome,
  }
}

// The service given before the time `at`, as one task sees it: in all, below its priority, at its
// priority, and to its own client at its priority.
type Reading { at: Int, busy: Ticks, lower: Ticks, same: Ticks, own: Ticks }

// Where a task's service is counted. `rank` counts the distinct priorities below its own, and
// `queue` is shared by the tasks of one client and priority.
type Slot { rank: Size, queue: Size }

type Meter { slots: List<Slot>, busy: Ticks, by_rank: Tally, by_queue: List<Ticks> }
  claim every slot in @slots { slot.rank < @by_rank.size() and slot.queue < @by_queue.size }

fn Meter.new(jobs: [Job]) -> Meter {
  claim result.ranks(jobs)
  claim every task in 0..jobs.size { result.totals(task) == Totals {} }

  var priorities = jobs.map(job => job.priority).sorted()
  priorities.dedup()

  var slots = List<Slot>(), queues = Map<(Size, Int), Size>()
  for at, job in jobs {
    invariant slots.size == at and every i, slot in slots {
      priorities.get(slot.rank) == jobs[i].priority
        and queues.get((jobs[i].client, jobs[i].priority)) == slot.queue
    }

    invariant every key, queue in queues {
      queue < queues.size
        and every other, other_queue in queues { other == key or other_queue != queue }
    }

    rank = priorities.partition_point(priority => priority < job.priority)
    unused = queues.size
    slots.push(Slot { rank, queue: queues.get_or_insert((job.client, job.priority), unused) })
  }

  Meter { slots, busy: 0, by_rank: Tally(priorities.size), by_queue: List.filled(queues.size, 0) }
}

fn Meter.record_run(edit self, task: Size, ticks: Ticks) {
  claim @has_run(old self, task, ticks)

  slot = @slots[task]
  @busy += ticks
  @by_rank.add(slot.rank, ticks)
  @by_queue[slot.queue] += ticks
}

fn Meter.reading(self, task: Size, at: Int) -> Reading {
  claim result.at == at and result.totals() == @totals(task)

  slot = @slots[task]
  lower = @by_rank.sum_before(slot.rank)
  same = @by_rank.sum_before(slot.rank + 1) - lower
  Reading { at, busy: @busy, lower, same, own: @by_queue[slot.queue] }
}
