import ./tests/fixtures { coming_back }
import ./tests/helpers { among_equals, entitlements, events, span, trace_of }

test "a schedule that follows the weights leaves no lag" {
  clients = [Client { name: "a", weight: 2 }, Client { name: "b" }]
  found = audit(trace_of(clients, "0 a ready, 0 b ready, 0 a running, 4 b running", end: 6))
  expect found.span == span(0, 6) and found.service() == 6
  expect entitlements(found) == "4 2"
  expect found.clients.all(client => client.lag.is_zero())
  expect found.client("b")?.service == 2
  expect found.client("z") is none
}

test "a client earns nothing while it's blocked" {
  found = audit(among_equals("0 a ready, 0 a running, 90 b ready, 95 b blocked", end: 200))
  expect entitlements(found) == "395/2 5/2 0"
}

test "nobody earns while the worker idles" {
  found = audit(among_equals("0 a ready, 0 b ready, 50 a running", end: 52))
  expect entitlements(found) == "1 1 0"
}

test "more tasks don't earn a client a larger share" {
  even = among_equals("0 a ready, 0 a2 ready, 0 b ready, 0 a running, 5 a finished", end: 5)
  found = audit(Trace { ..even, tasks: even.tasks + [Task { name: "a2", client: "a" }] })
  expect entitlements(found) == "5/2 5/2 0"
}

test "a client competes at the priority of its most urgent task" {
  found = audit(Trace {
    clients: [Client { name: "ann" }, Client { name: "bob" }],
    tasks: [
      Task { name: "usual", client: "ann" },
      Task { name: "rush", client: "ann", priority: 9 },
      Task { name: "other", client: "bob" },
    ],
    events: events("0 usual ready, 0 other ready, 0 other running, 2 rush ready, 7 rush blocked"),
    end: 9,
  })

  expect entitlements(found) == "7 2"
}

test "the worst lag is kept after a client catches up" {
  found = audit(among_equals("0 a ready, 0 b ready, 0 a running, 7 b running", end: 14))
  expect found.clients.all(client => client.lag.is_zero())
  expect found.clients[1].worst_lag == Peak { amount: Fraction(7, 2), at: 7 }
  expect found.clients[0].worst_lead == Peak { amount: Fraction(7, 2), at: 7 }
  expect found.clients[0].worst_lag == Peak { amount: Fraction(0), at: 0 }
}

test "a client that comes back keeps its past" {
  a = audit(coming_back()).clients[0]
  expect a.entitlement == Fraction(11, 15)
  expect a.worst_lag == Peak { amount: Fraction(8, 15), at: 21 }
  expect a.worst_lead == Peak { amount: Fraction(4, 15), at: 22 }
}

test "a lag is dated to when it stopped growing" {
  script = "0 a ready, 0 b ready, 0 a running, 4 a ready, 50 b running, 51 b blocked"
  expect audit(among_equals(script)).clients[1].worst_lag == Peak { amount: Fraction(2), at: 4 }
}

test "the clients that fell behind are ranked, with ties in the trace's order" {
  weight = each(1, 2)
  clients = [Client { name: "a" }, Client { name: "b" }, Client { name: "c", weight }]
  found = audit(trace_of(clients, "0 a ready, 0 b ready, 0 c ready, 0 a running", end: 5))
  names = found.worst_lags().map(client => client.name).join(" ")
  expect names == if weight == 1 { "b c" } else { "c b" }
}

test "clients are ranked by their worst lags, even if they caught up" {
  clients = [Client { name: "a" }, Client { name: "b" }]
  found = audit(trace_of(clients, "0 a ready, 0 b ready, 0 a running, 8 b running", end: 18))
  expect found.worst_lags().map(client => "{client.name} {client.worst_lag.amount} {client.lag}")
    == ["b 4 -1", "a 1 1"]
}

test "idle gaps are ranked by length" {
  found = audit(among_equals("0 a ready, 1 a running, 2 a ready, 6 a running, 7 a ready", end: 8))
  expect found.worst_idle_gaps() == [span(2, 6), span(0, 1), span(7, 8)]
}

test "a client that urgent work shuts out starves without lagging" {
  clients = [Client { name: "a", priority: 1 }, Client { name: "b" }]
  found = audit(trace_of(clients, "0 a ready, 0 b ready, 0 a running", end: 500))
  expect found.worst_lags().is_empty()
  expect found.clients[1].longest_starvation == span(0, 500)
}

test "inversions are ranked by the time lost to less urgent work, and not by length" {
  clients = [
    Client { name: "low" },
    Client { name: "mid", priority: 1 },
    Client { name: "top", priority: 2 },
  ]

  first = "0 low ready, 0 mid ready, 20 low running, 21 mid running, 22 mid finished"
  second = "22 low running, 23 top ready, 27 top running"
  found = audit(trace_of(clients, "{first}, {second}", end: 30))
  expect found.worst_inversions().map(wait => "{wait.task} {wait.span}")
    == ["top 23..27", "mid 0..21"]
}

test "a wait from another report isn't explained" {
  wait = audit(among_equals("0 a ready, 0 b ready, 0 b running, 5 a running")).waits[0]
  other = each(
    "0 a ready, 0 a running, 9 a finished",  // It would have waited behind itself.
    "0 a ready, 0 b ready, 0 b running, 2 a running",  // This trace ends too soon.
    "3 a ready, 3 b ready, 3 b running, 5 a running",  // This one starts too late.
    "0 a ready, 5 a running",  // The same task waited at the same time, for another cause.
    "",
  )

  expect audit(among_equals(other)).explain(wait) fails UnknownWait { task: "a", .. }
  expect audit(trace_of([Client { name: "z" }], "0 z ready, 5 z running"))
    .explain(wait) fails UnknownWait { task: "a", .. }
}

test "a wait that two reports share is explained by the one that's asked" {
  wait = audit(among_equals("0 a ready, 0 b ready, 0 b running, 5 a running")).waits[0]
  other = audit(among_equals("0 a ready, 0 c ready, 0 c running, 5 a running"))
  expect other.explain(wait) == [Delay { span: span(0, 5), cause: :other_client, behind: "c" }]
}

expect "{UnknownWait { task: "a", span: span(0, 5) }}"
  == "the wait of a at 0..5 is from another report"

test "an empty trace has an empty report" {
  found = audit(Trace { clients: [], tasks: [], events: [] })
  expect found.clients.is_empty() and found.service() == 0
}

expect audit(among_equals("0 a running")) fails :ran_while_blocked(0)

test "the longest trace, heaviest weights and widest priorities are audited exactly" {
  most = Int.max_value()
  start = Int.min_value()
  clients = [
    Client { name: "low", priority: Int.min_value() },
    Client { name: "light", priority: most },
    Client { name: "heavy", weight: most - 2, priority: most },
  ]

  script = "{start} low ready, {start} light ready, {start} heavy ready, {start} low running"
  found = audit(trace_of(clients, script, end: -1))
  expect found.service() == most
  expect found.clients.map(client => client.weight) == [1, 1, most - 2]
  expect found.clients[1].worst_lag == Peak { amount: Fraction(most, most - 1), at: -1 }
  expect found.clients[0].worst_lead.amount == Fraction(most)
  expect found.worst_inversions().map(wait => wait.causes.lower_priority) == [most, most]
  expect summarize(found).contains("9223372036854775806.00")
}

type Name = a | b | c

// Few names are used, so that events meet. The other numbers can be anything.
test "any trace is either refused or adds up" (
  standings: [(u32, Int); 3],
  steps: List<(Int, Name, State)>,
) {
  clients = List.filled_by(3, i => {
    Client { name: Name.all[i].name, weight: standings[i].0, priority: standings[i].1 }
  })

  recorded = steps
    .sorted_by(step => step.0)
    .map(((at, name, state)) => { Event { at, task: name.name, state } })

  found = audit(Trace { ..trace_of(clients, ""), events: recorded }) catch _ { return }
  var owed = Fraction(0)
  for client in found.clients { owed = owed.add(client.entitlement) }
  expect owed == Fraction(found.service())
  expect summarize(found).starts_with("Trace {found.span}")
}

// A lag is never forgiven, and ready means ready in the trace.
test "a lag adds up over bursts, even if each burst's work is all done" {
  bursts = List.filled_by(100, i => {
    at = 10 * i
    "{at} a ready, {at} b ready, {at} a running, {at + 1} a blocked, {at + 1} b running, {at + 2} b blocked"
  })

  found = audit(among_equals(bursts.join(", ")))
  expect found.clients.map(client => client.service) == [100, 100, 0]
  expect found.clients[1].lag == Fraction(50)
}

test "a client can be owed more than all of its work takes" {
  script = "0 a ready, 0 b ready, 0 a running, 100 a finished, 100 b running, 101 b finished"
  expect entitlements(audit(among_equals(script))) == "50 51 0"
}
