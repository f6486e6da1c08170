import ./tests/fixtures { one_of_each_cause }
import ./tests/helpers { among_equals, span }
import ./waits { find_waits }

test "each piece of a wait names the task that ran instead" {
  schedule = Schedule(one_of_each_cause())
  expect Timeline(schedule).explain(find_waits(schedule)[0]) == [
    Delay { span: span(0, 1), cause: :idle, behind: none },
    Delay { span: span(1, 3), cause: :lower_priority, behind: "low" },
    Delay { span: span(3, 6), cause: :other_client, behind: "peer" },
    Delay { span: span(6, 10), cause: :own_client, behind: "own" },
    Delay { span: span(10, 15), cause: :higher_priority, behind: "high" },
  ]
}

test "a turn is cut to fit the wait, and other tasks' events don't split it" {
  script = "0 a ready, 0 a running, 2 b ready, 4 c ready, 6 b blocked"
  schedule = Schedule(among_equals(script, end: 9))
  expect Timeline(schedule).explain(find_waits(schedule)[0])
    == [Delay { span: span(2, 6), cause: :other_client, behind: "a" }]
}
