import ./tests/helpers { among_equals, span }
import ./trace { Task, Trace }

test "idling is needless only while a task is ready" {
  script = "0 a ready, 2 a running, 3 a blocked, 10 b ready, 12 c ready, 13 b blocked"
  expect find_idle_gaps(Schedule(among_equals(script, end: 20))) == [span(0, 2), span(10, 20)]
}

test "a run that takes no time doesn't split a gap" {
  script = "0 a ready, 4 a running, 4 a ready, 9 a running"
  expect find_idle_gaps(Schedule(among_equals(script))) == [span(0, 9)]
}

test "a client's longest starvation is found, and the first of two equal ones" {
  script = "0 a ready, 0 b ready, 0 a running, 3 b running, 4 a running, 7 b running"
  found = find_starvation(Schedule(among_equals(script, end: 12)))
  expect found == [some(span(7, 12)), some(span(0, 3)), none]
}

test "starvation goes on when one waiting task replaces another" {
  even = among_equals("0 a ready, 0 b ready, 0 b running, 5 a finished, 5 a2 ready", end: 8)
  schedule = Schedule(Trace { ..even, tasks: even.tasks + [Task { name: "a2", client: "a" }] })
  expect find_starvation(schedule)[0] == span(0, 8)
}
