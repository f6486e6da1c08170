// Short ways to write traces in tests.

import ../span { Span }
import ../trace { Client, Event, State, Task, Trace }

// Reads events such as "0 a ready, 0 a running, 5 a finished".
pub fn events(script: Str) -> List<Event> {
  script.split(',').filter(line => not line.is_blank()).map(line => {
    [at, task, state] = line.words().list() else panic("an event has three words")
    Event {
      at: at.to_int() else panic("a time is a number"),
      task,
      state: State.from_name(state) else panic("no such state"),
    }
  })
}

// Returns a trace in which each client has one task, with the client's own name.
pub fn trace_of(clients: [Client], script: Str, end: Int? = none) -> Trace {
  tasks = clients.map(client => Task { name: client.name, client: client.name })
  Trace { clients, tasks, events: events(script), end }
}

// Returns a trace of a, b and c, who have the same weight and priority.
pub fn among_equals(script: Str, end: Int? = none) -> Trace {
  trace_of([Client { name: "a" }, Client { name: "b" }, Client { name: "c" }], script, end)
}

pub fn span(start: Int, end: Int) -> Span { Span { start, end } }

// Returns a trace in which ann's task "waiter" waits from 0 to 15, for every cause in turn.
pub fn one_of_each_cause() -> Trace {
  ready = "0 waiter ready, 0 low ready, 0 peer ready, 0 own ready, 0 high ready"
  runs = "1 low running, 3 peer running, 6 own running, 10 high running, 15 waiter running"
  Trace {
    clients: [Client { name: "ann" }, Client { name: "bob" }],
    tasks: [
      Task { name: "waiter", client: "ann" },
      Task { name: "low", client: "ann", priority: Int.min_value() },
      Task { name: "peer", client: "bob" },
      Task { name: "own", client: "ann" },
      Task { name: "high", client: "bob", priority: Int.max_value() },
    ],
    events: events("{ready}, {runs}"),
  }
}
