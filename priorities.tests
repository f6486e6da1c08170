import ./tests/helpers { events }
import ./trace { Client, Task, Trace }

// Returns ann's priority in each of the ticks from 0 to 7.
fn priorities_after(script: Str) -> Text {
  priorities = Priorities(Schedule(Trace {
    clients: [Client { name: "bob" }, Client { name: "ann", priority: 1 }],
    tasks: [
      Task { name: "usual", client: "ann" },
      Task { name: "rush", client: "ann", priority: 9 },
      Task { name: "other", client: "bob" },
    ],
    events: events("0 other ready, {script}"),
    end: 8,
  }))

  List.filled_by(8, tick => priorities.of(1, tick).map(found => "{found}") else "-").join("")
}

test "a client has the priority of its most urgent task with work" {
  expect priorities_after("") == "--------"
  expect priorities_after("1 usual ready, 2 rush ready, 3 rush running, 4 rush blocked")
    == "-1991111"
  expect priorities_after("0 rush ready, 2 usual ready, 5 rush finished, 7 usual blocked")
    == "9999911-"
}

test "a client that swaps tasks at an instant is never without work" {
  expect priorities_after("0 usual ready, 3 usual finished, 3 rush ready") == "11199999"
}
