// Finds each stretch in which a task was ready and didn't run, and divides it among its causes.
//
// Many tasks can wait through the same phase, so a phase isn't charged to each of them. A meter
// keeps running totals, and a wait is the difference between a reading at each of its ends.

import ./roster { Job }
import ./schedule { Schedule }
import ./span { Span, Ticks }
import ./tally { Tally }
import ./trace { State }

// What the worker did while a task waited. Priorities are compared with the waiting task's.
pub data Causes {
  // It ran nothing.
  idle: Ticks = 0,

  // It ran a less urgent task, of any client.
  lower_priority: Ticks = 0,

  // It ran another client's task of the same priority.
  other_client: Ticks = 0,

  // It ran another of this client's tasks of the same priority.
  own_client: Ticks = 0,

  // It ran a more urgent task, of any client.
  higher_priority: Ticks = 0,
}

// An unbroken stretch in which a task was ready and didn't run.
pub type Wait {
  pub readonly task: Text,
  pub readonly client: Text,
  pub readonly priority: Int,
  pub readonly span: Span,
  pub readonly causes: Causes,

  // The task's state afterward. It's `ready` if the trace ended while the task was still waiting.
  pub readonly outcome: State,
}
  // No time is missing or counted twice.
  claim @causes.idle
      + @causes.lower_priority
      + @causes.other_client
      + @causes.own_client
      + @causes.higher_priority
    == @span.end - @span.start

pub Wait is Equal

// Returns the waits in the order that they began, and then in the order of the trace's tasks.
pub fn find_waits(schedule: Schedule) -> List<Wait> {
  var meter = Meter(schedule.roster.jobs), open = Map<Size, Reading>()
  var found = List<(Size, Wait)>()

  for phase in schedule.phases {
    for change in phase.changes {
      task = change.task
      if change.to is :ready {
        open[task] = meter.reading(task, phase.span.start)
      } else if open.swap_remove(task) is some(first) {
        last = meter.reading(task, phase.span.start)
        found.push((task, wait_between(schedule, task, first, last, change.to)))
      }
    }

    if phase.running is some(task) { meter.record_run(task, phase.span.length()) }
  }

  for task, first in open {
    last = meter.reading(task, schedule.span.end)
    found.push((task, wait_between(schedule, task, first, last, schedule.final_states[task])))
  }

  found.sort_by(((task, wait)) => (wait.span.start, task))
  var waits = List<Wait>()
  for (_, wait) in take found { waits.push(wait) }
  waits
}

fn wait_between(
  schedule: Schedule,
  task: Size,
  first: Reading,
  last: Reading,
  outcome: State,
) -> Wait {
  job = schedule.job(task)
  span = Span { start: first.at, end: last.at }
  busy = last.busy - first.busy
  lower = last.lower - first.lower
  same = last.same - first.same
  own = last.own - first.own
  Wait {
    task: job.name,
    client: schedule.roster.client_names[job.client],
    priority: job.priority,
    span,
    causes: Causes {
      idle: span.length() - busy,
      lower_priority: lower,
      other_client: same - own,
      own_client: own,
      higher_priority: busy - same - lower,
    },
    outcome,
  }
}

// The service given before the time `at`, as one task sees it: in all, below its priority, at its
// priority, and to its own client at its priority.
type Reading { at: Int, busy: Ticks, lower: Ticks, same: Ticks, own: Ticks }

// Where a task's service is counted. `rank` counts the distinct priorities below its own, and
// `queue` is shared by the tasks of one client and priority.
type Slot { rank: Size, queue: Size }

type Meter { slots: List<Slot>, busy: Ticks, by_rank: Tally, by_queue: List<Ticks> }

fn Meter.new(jobs: [Job]) -> Meter {
  var priorities = jobs.map(job => job.priority).sorted()
  priorities.dedup()

  var slots = List<Slot>(), queues = Map<(Size, Int), Size>()
  for job in jobs {
    rank = priorities.partition_point(priority => priority < job.priority)
    unused = queues.size
    slots.push(Slot { rank, queue: queues.get_or_insert((job.client, job.priority), unused) })
  }

  Meter { slots, busy: 0, by_rank: Tally(priorities.size), by_queue: List.filled(queues.size, 0) }
}

fn Meter.record_run(edit self, task: Size, ticks: Ticks) {
  slot = @slots[task]
  @busy += ticks
  @by_rank.add(slot.rank, ticks)
  @by_queue[slot.queue] += ticks
}

fn Meter.reading(self, task: Size, at: Int) -> Reading {
  slot = @slots[task]
  lower = @by_rank.sum_before(slot.rank)
  same = @by_rank.sum_before(slot.rank + 1) - lower
  Reading { at, busy: @busy, lower, same, own: @by_queue[slot.queue] }
}
