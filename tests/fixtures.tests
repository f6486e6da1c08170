// Small traces that several tests use.

import fairness { Client, Task, Trace }
import ./helpers { events, trace_of }

fn a_and_b() -> List<Client> { [Client { name: "a" }, Client { name: "b" }] }

// The lighter client runs first, and then the worker idles while the heavier one waits.
pub fn shop_and_blog() -> Trace {
  clients = [Client { name: "shop", weight: 2 }, Client { name: "blog" }]
  first = "0 shop ready, 0 blog ready, 0 blog running, 10 blog finished"
  trace_of(clients, "{first}, 12 shop running, 20 shop finished")
}

// Three clients always have work, and run from the lightest to the heaviest.
pub fn gold_silver_and_free() -> Trace {
  clients = [
    Client { name: "gold", weight: 4 },
    Client { name: "silver", weight: 2 },
    Client { name: "free" },
  ]

  ready = "0 gold ready, 0 silver ready, 0 free ready"
  trace_of(clients, "{ready}, 0 free running, 9 silver running, 10 gold running", end: 30)
}

// In each of 100 bursts, a and then b run a new task for one tick.
pub fn bursts(period: Int) -> Trace {
  var tasks = List<Task>(), script = List<Text>()
  for k in 0..100 {
    at = period * k
    tasks.extend([Task { name: "a{k}", client: "a" }, Task { name: "b{k}", client: "b" }])
    script.push("{at} a{k} ready, {at} b{k} ready, {at} a{k} running, {at + 1} a{k} finished")
    script.push("{at + 1} b{k} running, {at + 2} b{k} finished")
  }

  Trace { clients: a_and_b(), tasks, events: events(script.join(", ")) }
}

// a and b always have work, and take turns of 10 ticks.
pub fn taking_turns() -> Trace {
  script = "0 a ready, 0 b ready, 0 a running, 10 b running, 20 a running, 30 b running"
  trace_of(a_and_b(), script, end: 36)
}

// a and b share the worker, except for an urgent client that has to wait, and an idle tick.
pub fn with_alerts() -> Trace {
  clients = a_and_b() + [Client { name: "alerts", priority: 5 }]
  first = "0 a ready, 0 b ready, 0 a running, 2 alerts ready, 4 alerts running, 9 alerts finished"
  trace_of(clients, "{first}, 10 a running, 14 b running", end: 24)
}

// a and b have work from 0, and b, which has this weight, runs until the end.
pub fn only_b_runs(weight: Int, end: Int) -> Trace {
  clients = [Client { name: "a" }, Client { name: "b", weight }]
  trace_of(clients, "0 a ready, 0 b ready, 0 b running", end)
}

// a falls 1002/1001 ticks behind.
pub fn barely_over_one() -> Trace { only_b_runs(weight: 1000, end: 1002) }

// a falls behind b, is away while a visitor runs, and comes back to compete with c.
pub fn coming_back() -> Trace {
  clients = [
    Client { name: "a" },
    Client { name: "b", weight: 2 },
    Client { name: "c", weight: 4 },
    Client { name: "visitor" },
  ]

  first = "0 a ready, 0 b ready, 0 b running, 1 a blocked, 1 b finished"
  visit = "11 visitor ready, 11 visitor running, 12 visitor finished"
  second = "20 a ready, 20 c ready, 20 c running, 21 a running"
  trace_of(clients, "{first}, {visit}, {second}", end: 22)
}

// ann's task "waiter" waits from 0 to 15, for every cause in turn.
pub fn one_of_each_cause() -> Trace {
  ready = "0 waiter ready, 0 low ready, 0 peer ready, 0 own ready, 0 high ready"
  runs = "1 low running, 3 peer running, 6 own running, 10 high running, 15 waiter running"
  Trace {
    clients: [Client { name: "ann" }, Client { name: "bob" }],
    tasks: [
      Task { name: "waiter", client: "ann" },
      Task { name: "low", client: "ann", priority: Int.min_value() },
      Task { name: "peer", client: "bob" },
      Task { name: "own", client: "ann" },
      Task { name: "high", client: "bob", priority: Int.max_value() },
    ],
    events: events("{ready}, {runs}"),
  }
}
