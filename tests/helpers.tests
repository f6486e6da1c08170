// Short ways to write traces and their answers in tests.

import ../explanation { Gain }
import ../report { Report }
import ../span { Span }
import ../trace { Client, Event, State, Task, Trace }

// Reads events such as "0 a ready, 0 a running, 5 a finished".
pub fn events(script: Str) -> List<Event> {
  script.split(',').filter(line => not line.is_blank()).map(line => {
    [at, task, state] = line.words().list() else panic("an event has three words")
    Event {
      at: at.to_int() else panic("a time is a number"),
      task,
      state: State.from_name(state) else panic("no such state"),
    }
  })
}

// Returns a trace in which each client has one task, with the client's own name.
pub fn trace_of(clients: [Client], script: Str, end: Int? = none) -> Trace {
  tasks = clients.map(client => Task { name: client.name, client: client.name })
  Trace { clients, tasks, events: events(script), end }
}

// Returns a trace of a, b and c, who have the same weight and priority.
pub fn among_equals(script: Str, end: Int? = none) -> Trace {
  trace_of([Client { name: "a" }, Client { name: "b" }, Client { name: "c" }], script, end)
}

pub fn span(start: Int, end: Int) -> Span { Span { start, end } }

// Returns the clients' entitlements, as in "44/3 10/3".
pub fn entitlements(report: Report) -> Text {
  report.clients.map(client => "{client.entitlement}").join(" ")
}

// Returns an explanation, as in "a 5, b -1/2".
pub fn gains_text(gains: [Gain]) -> Text {
  gains.map(gain => "{gain.client} {gain.amount}").join(", ")
}
