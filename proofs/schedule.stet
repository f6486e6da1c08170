// The lemmas that the schedule's proofs use.

part of schedule

// Between one event and the next, the tasks are in the states that the events so far left them in.
proof fn states_between(trace: Trace, count: Int, start: Int, end: Int) {
  require has_valid_times(trace) and 0 <= count <= trace.events.size
  require if count > 0 { trace.events[count - 1].at <= start }
  require if count < trace.events.size { end <= trace.events[count].at }
  claim every tick in start..end {
    states_at(trace, tick) == trace.tasks.map(task => state_after(trace.events[..count], task.name))
  } by {
    events_until(trace.events, count, tick)
  }
}

proof fn events_until(events: [Event], count: Int, tick: Int) {
  require every i in 1..events.size { events[i - 1].at <= events[i].at }
  require 0 <= count <= events.size
  require if count > 0 { events[count - 1].at <= tick }
  require if count < events.size { tick < events[count].at }
  claim events.count(event => event.at <= tick) == count

  if count > 0 {
    events_until(events[..events.size - 1], min(count, events.size - 1), tick)
  }
}

pub proof fn phase_is_inside(schedule: Schedule, at: Int) {
  require 0 <= at < schedule.phases.size
  claim schedule.span.start <= schedule.phases[at].span.start
  claim schedule.phases[at].span.end <= schedule.span.end

  time_advances(schedule, 0, at)
}

proof fn time_advances(schedule: Schedule, earlier: Int, later: Int) {
  require 0 <= earlier <= later <= schedule.phases.size
  claim reached(schedule.phases, earlier, schedule.span.start)
    <= reached(schedule.phases, later, schedule.span.start)

  if earlier < later { time_advances(schedule, earlier, later - 1) }
}

pub proof fn runs_throughout(schedule: Schedule, at: Int) {
  require 0 <= at < schedule.phases.size

  spec phase = schedule.phases[at]
  claim if phase.running is some(task) { task < schedule.roster.jobs.size }
  claim every tick in phase.span.start..phase.span.end {
    running_at(schedule.trace, tick) == phase.running
  }
}

pub proof fn job_is_task(schedule: Schedule, task: Int) {
  require 0 <= task < schedule.trace.tasks.size

  spec job = schedule.roster.jobs[task]
  claim job.name == schedule.trace.tasks[task].name
  claim job.client == owner_of(schedule.trace, task) and job.client < schedule.trace.clients.size
  claim job.priority == priority_of(schedule.trace, task)
}
