import ./tests/fixtures { one_of_each_cause }
import ./tests/helpers { among_equals, span }

fn outline(script: Str, end: Int? = none) -> Text {
  waits = find_waits(Schedule(among_equals(script, end)))
  waits.map(wait => "{wait.task} {wait.span} {wait.outcome.name}").join(", ")
}

test "a wait is divided among all five causes" {
  wait = find_waits(Schedule(one_of_each_cause()))[0]
  expect (wait.task, wait.client, wait.priority) == ("waiter", "ann", 0)
  expect wait.span == span(0, 15)
  expect wait.causes
    == Causes { idle: 1, lower_priority: 2, other_client: 3, own_client: 4, higher_priority: 5 }
}

test "a wait ends when its task runs, blocks or is canceled, or when the trace ends" {
  expect outline("0 a ready, 3 a running", end: each(3, 9)) == "a 0..3 running"
  expect outline("0 a ready, 3 a blocked", end: each(3, 9)) == "a 0..3 blocked"
  expect outline("0 a ready, 3 a finished", end: each(3, 9)) == "a 0..3 finished"
  expect outline("0 a ready", end: 9) == "a 0..9 ready"
}

test "a preempted task waits again, and one that runs at once doesn't wait" {
  script = "0 a ready, 0 a running, 2 b ready, 2 b running, 5 b finished, 6 a running"
  expect outline(script) == "a 2..6 running"
}

test "waits are listed by when they began, and then by task" {
  script = "0 c ready, 0 b ready, 1 a ready, 2 a blocked, 3 c blocked"
  expect outline(script, end: 4) == "b 0..4 ready, c 0..3 blocked, a 1..2 blocked"
}
