// The invariant and the lemmas that the schedule's proofs use.

part of schedule

spec fn are_phases_until(trace: Trace, phases: [Phase], now: Int) -> Bool {
  opaque

  reached(phases, phases.size, start_of(trace)) == now and every i, phase in phases {
    phase.span.start == reached(phases, i, start_of(trace)) and phase.follows(trace)
  }
}

// Between one event and the next, the tasks are in the states that the events so far left them in.
proof fn states_between(trace: Trace, count: Int, start: Int, end: Int) {
  require has_valid_times(trace) and 0 <= count <= trace.events.size
  require if count > 0 { trace.events[count - 1].at <= start }
  require if count < trace.events.size { end <= trace.events[count].at }
  claim every tick in start..end {
    states_at(trace, tick) == trace.tasks.map(task => state_after(trace.events[..count], task.name))
  } by {
    events_until(trace.events, count, tick)
  }
}

proof fn events_until(events: [Event], count: Int, tick: Int) {
  require every i in 1..events.size { events[i - 1].at <= events[i].at }
  require 0 <= count <= events.size
  require if count > 0 { events[count - 1].at <= tick }
  require if count < events.size { tick < events[count].at }
  claim events.count(event => event.at <= tick) == count

  if count > 0 {
    events_until(events[..events.size - 1], min(count, events.size - 1), tick)
  }
}

pub proof fn phase_is_inside(schedule: Schedule, at: Int) {
  require 0 <= at < schedule.phases.size
  claim schedule.span.start <= schedule.phases[at].span.start
  claim schedule.phases[at].span.end <= schedule.span.end

  time_advances(schedule, 0, at)
}

pub proof fn phases_are_in_order(schedule: Schedule) {
  claim every j, later in schedule.phases {
    every i in 0..j { schedule.phases[i].span.end <= later.span.end }
  }
}

proof fn time_advances(schedule: Schedule, earlier: Int, later: Int) {
  require 0 <= earlier <= later <= schedule.phases.size
  claim reached(schedule.phases, earlier, schedule.span.start)
    <= reached(schedule.phases, later, schedule.span.start)

  if earlier < later { time_advances(schedule, earlier, later - 1) }
}

pub proof fn runs_throughout(schedule: Schedule, at: Int) {
  require 0 <= at < schedule.phases.size

  spec phase = schedule.phases[at]
  claim if phase.running is some(task) { task < schedule.roster.jobs.size }
  claim every tick in phase.span.start..phase.span.end {
    running_at(schedule.trace, tick) == phase.running
  }
}

pub proof fn job_is_task(schedule: Schedule, task: Int) {
  require 0 <= task < schedule.trace.tasks.size

  spec job = schedule.roster.jobs[task]
  claim job.name == schedule.trace.tasks[task].name
  claim job.client == owner_of(schedule.trace, task) and job.client < schedule.trace.clients.size
  claim job.priority == priority_of(schedule.trace, task)
}

// What one more event does to each task. This saves the replay's proof a long search.
proof fn state_after_event(trace: Trace, index: Int, task: Int) {
  require is_valid_roster(trace.clients, trace.tasks) and 0 <= index < trace.events.size
  require trace.tasks.get(task)?.name == trace.events[index].task

  spec state = trace.events[index].state
  claim every other, listed in trace.tasks {
    before = state_after(trace.events[..index], listed.name)
    is_preempted = before is :running and state is :running
    state_after(trace.events[..index + 1], listed.name)
      == if other == task { state } else if is_preempted { :ready } else { before }
  }
}
