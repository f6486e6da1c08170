// The invariants and lemmas that the proofs about waits use.

part of waits

// A reading's amounts, with no limit on their size.
spec data Totals { busy: Int = 0, lower: Int = 0, same: Int = 0, own: Int = 0 }

spec fn Reading.totals(self) -> Totals {
  Totals { busy: @busy, lower: @lower, same: @same, own: @own }
}

spec fn Meter.totals(self, task: Int) -> Totals {
  slot = @slots.get(task) else return Totals {}
  lower = @by_rank.total_before(slot.rank)
  same = @by_rank.total_before(slot.rank + 1) - lower
  Totals { busy: @busy, lower, same, own: @by_queue.get(slot.queue) else 0 }
}

// Returns true if these are the totals of the ticks before `now`, as this task sees them.
spec fn Totals.are_right(self, trace: Trace, task: Int, now: Int) -> Bool {
  start = start_of(trace)
  start <= now
    and ticks_lost(trace, task, :idle, start, now) == now - start - @busy
    and ticks_lost(trace, task, :lower_priority, start, now) == @lower
    and ticks_lost(trace, task, :other_client, start, now) == @same - @own
    and ticks_lost(trace, task, :own_client, start, now) == @own
    and ticks_lost(trace, task, :higher_priority, start, now) == @busy - @same - @lower
}

spec fn Meter.is_right_at(self, trace: Trace, now: Int) -> Bool {
  every task in 0..trace.tasks.size { @totals(task).are_right(trace, task, now) }
}

// Returns true if the slots compare as these jobs do.
spec fn Meter.ranks(self, jobs: [Job]) -> Bool {
  @slots.size == jobs.size and every i, a in jobs {
    every j, b in jobs {
      (@slots[i].rank < @slots[j].rank) == (a.priority < b.priority)
        and (@slots[i].queue == @slots[j].queue)
          == (a.client == b.client and a.priority == b.priority)
    }
  }
}

// Returns true if this meter is `earlier`, after a task has run for some ticks.
spec fn Meter.has_run(self, earlier: Meter, task: Int, ticks: Int) -> Bool {
  running = earlier.slots.get(task) else return false
  @slots == earlier.slots and every other, slot in @slots {
    before = earlier.totals(other)
    @totals(other) == Totals {
      busy: before.busy + ticks,
      lower: before.lower + if running.rank < slot.rank { ticks } else { 0 },
      same: before.same + if running.rank == slot.rank { ticks } else { 0 },
      own: before.own + if running.queue == slot.queue { ticks } else { 0 },
    }
  }
}

proof fn meter_after_phase(schedule: Schedule, at: Int, earlier: Meter, meter: Meter) {
  require 0 <= at < schedule.phases.size

  spec trace = schedule.trace
  spec phase = schedule.phases[at]

  require earlier.ranks(schedule.roster.jobs) and earlier.is_right_at(trace, phase.span.start)
  require match phase.running {
    some(task) => meter.has_run(earlier, task, phase.span.end - phase.span.start)
    none => identical(meter, earlier)
  }

  claim meter.is_right_at(trace, phase.span.end)

  prove every task in 0..trace.tasks.size {
    meter.totals(task).are_right(trace, task, phase.span.end)
  } by {
    spec cause = cause_at(trace, task, phase.span.start)
    job_is_task(schedule, task)
    lost_to_one_cause(trace, task, cause, start_of(trace), phase.span.start, phase.span.end)
  }
}

// When a stretch has one cause, all of it is lost to that cause, and none to any other.
pub proof fn lost_to_one_cause(
  trace: Trace,
  task: Int,
  only: Cause,
  start: Int,
  from: Int,
  to: Int,
) {
  require start <= from <= to and every tick in from..to { cause_at(trace, task, tick) == only }
  claim every cause: Cause {
    ticks_lost(trace, task, cause, start, to)
      == ticks_lost(trace, task, cause, start, from) + if cause == only { to - from } else { 0 }
  }

  decreases to - from

  if from < to { lost_to_one_cause(trace, task, only, start, from, to - 1) }
}

pub proof fn lost_in_two_parts(trace: Trace, task: Int, start: Int, middle: Int, end: Int) {
  require start <= middle <= end
  claim every cause: Cause {
    ticks_lost(trace, task, cause, start, end)
      == ticks_lost(trace, task, cause, start, middle) + ticks_lost(trace, task, cause, middle, end)
  }
}

// Returns true if a task began to wait at the reading `first`, and has waited until `now`.
spec fn is_open_wait(trace: Trace, task: Int, first: Reading, now: Int) -> Bool {
  0 <= task < trace.tasks.size
    and first.at <= now
    and first.totals().are_right(trace, task, first.at)
    and not is_waiting(trace, task, first.at - 1)
    and every tick in first.at..now { is_waiting(trace, task, tick) }
}

spec fn are_true_and_distinct(trace: Trace, found: [(Size, Wait)]) -> Bool {
  (every (task, wait) in found {
    wait.is_true_of(trace) and task_named(trace.tasks, wait.task) == task
  })
    and every j, later in found {
      every i in 0..j {
        found[i].0 != later.0 or found[i].1.span.start != later.1.span.start
      }
    }
}

// Returns true if each tick before `end` in which this task waited is in one of the waits.
spec fn has_waits_until(trace: Trace, found: [(Size, Wait)], task: Int, end: Int) -> Bool {
  every tick in start_of(trace)..end {
    if is_waiting(trace, task, tick) {
      any entry in found {
        entry.0 == task and entry.1.span.start <= tick < entry.1.span.end
      }
    }
  }
}

// Returns the time up to which a task's waits should be in `found`.
spec fn Watch.closed_until(self, task: Size, now: Int) -> Int { @open.get(task)?.at else now }

spec fn Watch.is_right_at(self, trace: Trace, now: Int) -> Bool {
  are_true_and_distinct(trace, @found)
    and (every task, first in @open { is_open_wait(trace, task, first, now) })
    and (every (task, wait) in @found { wait.span.start < @closed_until(task, now) })
    and every task in 0..trace.tasks.size {
      has_waits_until(trace, @found, task, @closed_until(task, now))
    }
}

// Returns true if just the tasks that are ready in these states have an open wait.
spec fn Watch.has_open(self, states: [State]) -> Bool {
  every task: Size { @open.has(task) == (states.get(task) == :ready) }
}

proof fn watch_after_phase(schedule: Schedule, at: Int, watch: Watch) {
  require 0 <= at < schedule.phases.size

  spec trace = schedule.trace
  spec span = schedule.phases[at].span

  require watch.is_right_at(trace, span.start) and watch.has_open(states_at(trace, span.start))

  claim watch.is_right_at(trace, span.end) and watch.has_open(states_at(trace, span.end - 1))
  claim every _, first in watch.open { first.at < span.end }

  phase_is_inside(schedule, at)
}

proof fn sorted_waits(trace: Trace, found: [(Size, Wait)], sorted: [(Size, Wait)], waits: [Wait]) {
  require are_true_and_distinct(trace, found) and is_permutation(sorted, found)
  require every task in 0..trace.tasks.size { has_waits_until(trace, found, task, end_of(trace)) }
  require every j, later in sorted {
    every i in 0..j {
      (sorted[i].1.span.start, sorted[i].0) <= (later.1.span.start, later.0)
    }
  }

  require waits.size == sorted.size and every i, wait in waits { wait == sorted[i].1 }
  claim are_waits(trace, waits)
}
