import ./tests/helpers { among_equals, span }

fn replay(script: Str, end: Int? = none) -> Schedule { Schedule(among_equals(script, end)) }

fn runs(schedule: Schedule) -> List<(Span, Size?)> {
  schedule.phases.map(phase => (phase.span, phase.running))
}

test "the phases cover the time from the first event to the end" {
  schedule = replay("-2 a ready, 1 a running, 4 a blocked", end: 9)
  expect schedule.span == span(-2, 9)
  expect runs(schedule) == [(span(-2, 1), none), (span(1, 4), 0), (span(4, 9), none)]
}

test "a task that starts running preempts the one before" {
  schedule = replay("0 a ready, 0 b ready, 0 a running, 3 b running, 5 b finished")
  expect schedule.phases[1].changes == [
    Change { task: 0, from: :running, to: :ready },
    Change { task: 1, from: :ready, to: :running },
  ]
  expect schedule.final_states == [:ready, :finished, :blocked]
}

test "a switch can be recorded in either order" {
  switch = each("3 a blocked, 3 b running", "3 b running, 3 a blocked")
  schedule = replay("0 a ready, 0 b ready, 0 a running, {switch}", end: 5)
  expect runs(schedule) == [(span(0, 3), 0), (span(3, 5), 1)]
  expect schedule.final_states == [:blocked, :running, :blocked]
}

test "a repeated state, or one that lasts no time, changes nothing" {
  noise = each("2 a running", "2 b ready", "2 c blocked", "2 b running, 2 a running")
  phase = replay("0 a ready, 0 b ready, 0 a running, {noise}", end: 5).phases[1]
  expect phase.changes.is_empty() and phase.running == 0
}

test "a trace with no events has no phases" {
  expect replay("").span == span(0, 0)
  expect replay("", end: 7).span == span(7, 7)
  expect replay("", end: 7).phases.is_empty()
}

test "events that contradict each other are refused" {
  expect replay("0 a ready, 1 z ready") fails :unknown_task(1)
  expect replay("0 a ready, 5 b ready, 4 c ready") fails :out_of_order(2)
  expect replay("0 a running") fails :ran_while_blocked(0)
  expect replay("0 a ready, 1 a blocked, 2 a running") fails :ran_while_blocked(2)
  expect replay("0 a finished, 1 a {each(State.all).name}") fails :after_finish(1)
  expect replay("0 a ready, 5 b ready", end: 4) fails :ends_before_last_event
}

test "a trace may last as long as the largest Int, and no longer" {
  expect replay("0 a ready", end: Int.max_value()).span.length() == Int.max_value()
  expect replay("-1 a ready", end: Int.max_value()) fails :too_long
}
