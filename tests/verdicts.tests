// Verdicts on small traces, with answers that were worked out by hand.

import fairness {
  Client, ClientLimit, Promise, Report, UnknownBreach, Verdict, audit, check, summarize_verdict,
}
import ./fixtures {
  barely_over_one, bursts, coming_back, gold_silver_and_free, shop_and_blog, taking_turns,
  with_alerts,
}
import ./helpers { among_equals, events, gains_text, span, trace_of }

fn worst(verdict: Verdict) -> Text {
  verdict.worst_shortfalls.map(found => "{found.client} {found.amount}").join(", ")
}

fn breaches(verdict: Verdict) -> List<Text> {
  verdict.breaches.map(breach => {
    ending = breach.caught_up.map(at => "caught up at {at}") else "never caught up"
    "{breach.client} {breach.span} {breach.peak} over {breach.limit}, {ending}"
  })
}

test "a shortfall breaks a limit only if it's greater" {
  report = audit(shop_and_blog())
  for promise in [Promise {}, Promise { shortfall: 7 }] {
    expect check(report, promise).is_kept()
    expect worst(check(report, promise)) == "shop 20/3, blog 0"
  }

  verdict = check(report, Promise { shortfall: 6 })
  expect not verdict.is_kept()
  expect breaches(verdict) == ["shop 0..10 20/3 over 6, never caught up"]
}

test "an idle gap alone can break a promise" {
  expect check(audit(shop_and_blog()), Promise { shortfall: 7, idle_gap: 2 }).is_kept()
  verdict = check(audit(shop_and_blog()), Promise { shortfall: 7, idle_gap: 1 })
  expect not verdict.is_kept() and verdict.idle_gaps == [span(10, 12)]
  expect verdict.breaches.is_empty() and verdict.inversions.is_empty()
}

test "a tick without work clears a shortfall, though not a lag" {
  report = audit(bursts(3))
  expect "{report.clients[1].worst_lag.amount}" == "50"
  verdict = check(report, Promise { shortfall: 1 })
  expect verdict.is_kept() and worst(verdict) == "a 0, b 1/2"
  expect breaches(check(report, Promise { shortfall: 0 }))
    == List.filled_by(100, k => "b {3 * k}..{3 * k + 1} 1/2 over 0, never caught up")
}

test "a shortfall adds up over bursts with no tick between them" {
  expect breaches(check(audit(bursts(2)), Promise { shortfall: 1 }))
    == ["b 0..199 50 over 1, never caught up"]
}

test "equal breaches are in order of time, and being ahead excuses none" {
  report = audit(taking_turns())
  expect report.clients[0].worst_lag.amount.is_zero()
  verdict = check(report, Promise { shortfall: 4 })
  expect worst(verdict) == "a 5, b 5"
  expect breaches(verdict) == [
    "b 0..10 5 over 4, caught up at 20",
    "a 10..20 5 over 4, caught up at 30",
    "b 20..30 5 over 4, never caught up",
  ]
}

test "breaches are ranked by how far over their own limits they are" {
  strict = Promise { shortfall: 4, clients: [ClientLimit { client: "b", shortfall: 2 }] }
  expect breaches(check(audit(taking_turns()), strict)) == [
    "b 0..10 5 over 2, caught up at 20",
    "b 20..30 5 over 2, never caught up",
    "a 10..20 5 over 4, caught up at 30",
  ]

  only_a = Promise { clients: [ClientLimit { client: "a", shortfall: 5 }] }
  expect check(audit(taking_turns()), only_a).is_kept()
}

test "breaches that tie in everything else are in the trace's order of clients" {
  clients = [Client { name: "z" }, Client { name: "y" }, Client { name: "x" }]
  report = audit(trace_of(clients, "0 x ready, 0 y ready, 0 z ready, 0 y running", end: 3))
  expect check(report, Promise { shortfall: 0 }).breaches.map(breach => breach.client) == ["z", "x"]
}

test "a client has caught up at the first whole time with no shortfall" {
  verdict = check(audit(gold_silver_and_free()), Promise { shortfall: 5 })
  expect worst(verdict) == "gold 40/7, silver 53/7, free 3"
  expect breaches(verdict)
    == ["silver 0..30 53/7 over 5, never caught up", "gold 0..10 40/7 over 5, caught up at 24"]
}

test "a spell lasts through idling and more urgent work" {
  expect breaches(check(audit(with_alerts()), Promise { shortfall: 1 })) == [
    "a 14..24 5 over 1, never caught up",
    "b 0..14 3 over 1, caught up at 20",
    "alerts 2..4 2 over 1, never caught up",
  ]
}

test "a wait behind lower-priority work alone can break a promise" {
  verdict = check(audit(with_alerts()), Promise { lower_priority: 1 })
  expect not verdict.is_kept()
  expect verdict.inversions.map(wait => "{wait.task} {wait.span}") == ["alerts 2..4"]
  expect check(audit(with_alerts()), Promise { lower_priority: 2 }).is_kept()
}

test "a peak is compared with its limit exactly" {
  expect breaches(check(audit(barely_over_one()), Promise { shortfall: 1 }))
    == ["a 0..1002 1002/1001 over 1, never caught up"]
}

test "a malformed promise gets no verdict" {
  expect check(audit(shop_and_blog()), Promise { idle_gap: -1 }) fails :negative_idle_gap
  wiki = Promise { clients: [ClientLimit { client: "wiki", shortfall: 1 }] }
  expect check(audit(shop_and_blog()), wiki) fails :unlisted_client("wiki")
}

test "a trace with no events keeps any promise" {
  trace = each(among_equals(""), among_equals("", end: 9), trace_of([], ""))
  expect check(audit(trace), Promise { shortfall: 0, idle_gap: 0, lower_priority: 0 }).is_kept()
}

test "the longest trace and the heaviest weights are checked exactly" {
  (start, most) = (Int.min_value(), Int.max_value())
  clients = [Client { name: "light" }, Client { name: "heavy", weight: most - 1 }]
  script = "{start} light ready, {start} heavy ready, {start} light running"
  report = audit(trace_of(clients, "{script}, {start + 1} heavy running", end: -1))
  expect breaches(check(report, Promise { shortfall: 0 })) == [
    "heavy {start}..{start + 1} {most - 1}/{most} over 0, caught up at -1",
    "light {start + 1}..-1 {most - 1}/{most} over 0, never caught up",
  ]

  expect check(report, Promise { shortfall: each(1, most) }).is_kept()
}

fn explanations(report: Report, shortfall: Int) -> List<Text> {
  verdict = check(report, Promise { shortfall })
  verdict.breaches.map(breach => gains_text(verdict.explain(breach)))
}

test "an explanation says who got the time, and who else lost some" {
  expect explanations(audit(shop_and_blog()), 6) == ["blog 20/3"]
  expect explanations(audit(gold_silver_and_free()), 5)
    == ["free 33/7, gold 20/7", "free 53/7, silver -13/7"]
  expect explanations(audit(with_alerts()), 1) == ["b 5", "a 5, alerts -2", "a 2"]
}

test "an explanation leaves out a client that got just its share, and keeps ties in order" {
  clients = ["w", "z", "y", "x"].map(name => Client { name })
  ready = "0 w ready, 0 x ready, 0 y ready, 0 z ready"
  runs = "0 x running, 3 y running, 5 z running"
  expect explanations(audit(trace_of(clients, "{ready}, {runs}", end: 8)), 1)[0] == "z 1, x 1"
}

test "an explanation has clients that left, arrived or were less urgent during the breach" {
  clients = [
    Client { name: "a" },
    Client { name: "b", weight: 2 },
    Client { name: "c", weight: 3 },
    Client { name: "d", priority: -1 },
  ]

  first = "0 b ready, 0 d ready, 0 b running, 5 a ready, 8 b finished, 8 c ready, 8 c running"
  report = audit(trace_of(clients, "{first}, 12 d running, 14 a running", end: 20))
  expect breaches(check(report, Promise { shortfall: 2 }))
    == ["c 12..20 6 over 2, never caught up", "a 5..14 5/2 over 2, caught up at 18"]
  expect explanations(report, 2) == ["a 4, d 2", "d 2, b 1, c -1/2"]
}

test "a breach that the trace doesn't have isn't explained" {
  by_gold = check(audit(gold_silver_and_free()), Promise { shortfall: 5 }).breaches[1]
  expect check(audit(shop_and_blog()), Promise { shortfall: 0 })
    .explain(by_gold) fails UnknownBreach { client: "gold", .. }
}

fn verdict_on(script: Str, shortfall: Int? = 0) -> Verdict {
  check(audit(among_equals("0 a ready, {script}", end: 20)), Promise { shortfall })
}

test "a breach has to match the trace's in every part" {
  breach = verdict_on("0 b ready, 0 a running, 4 b running, 8 b finished").breaches[0]
  other = each(
    "0 b ready, 0 a running, 4 b running, 7 b finished",  // It never catches up.
    "0 b ready, 0 a running, 4 a ready, 5 b running",  // It catches up later.
    "0 b ready, 0 a running, 1 a ready, 3 a running, 4 a ready, 6 b running",  // It peaks lower.
    "0 b ready, 0 a running, 5 b running",  // It peaks later.
    "0 a running, 1 b ready, 4 b running",  // It starts later.
    "0 a running",
  )

  expect verdict_on(other).explain(breach) fails UnknownBreach { client: "b", .. }
}

test "a breach that the trace has is explained, whichever promise or trace it came from" {
  breach = verdict_on("0 b ready, 0 a running, 4 b running").breaches[1]
  kept = verdict_on("0 a blocked, 0 b ready, 0 c ready, 0 c running, 4 b running", shortfall: none)
  expect gains_text(kept.explain(breach)) == "c 2"
}

expect "{UnknownBreach { client: "a", span: span(0, 5) }}"
  == "the breach of a at 0..5 is from another trace"

test "a broken promise's text has each kind of breaking" {
  verdict = check(audit(with_alerts()), Promise { shortfall: 1, idle_gap: 0, lower_priority: 1 })
  expect summarize_verdict(verdict, rows: 2) == """
    Promise broken

    Worst shortfalls (2 of 3)
    client  worst shortfall
    a                  5.00
    b                  3.00

    Shortfalls over the limit (2 of 3)
    client  peak  limit    when  caught up
    a       5.00      1  14..24      never
    b       3.00      1   0..14         20

    Idle gaps over the limit
    when   ticks
    9..10      1

    Waits behind lower-priority work over the limit
    task    when  lower  idle  other client  own client  higher
    alerts  2..4      2     0             0           0       0

    """
}

test "a kept promise's text still has the worst shortfalls" {
  expect summarize_verdict(check(audit(shop_and_blog()), Promise {})) == """
    Promise kept

    Worst shortfalls
    client  worst shortfall
    shop               6.67

    Shortfalls over the limit: none

    Idle gaps over the limit: none

    Waits behind lower-priority work over the limit: none

    """
}

test "the text rounds up, so that no breach looks equal to its limit" {
  text = summarize_verdict(check(audit(barely_over_one()), Promise { shortfall: 1 }))
  expect text.contains("\na                  1.01\n")
  expect text.contains("\na       1.01      1  0..1002      never\n")
}

test "a client that comes back starts a new shortfall" {
  expect worst(check(audit(coming_back()), Promise {})).starts_with("a 1/3, ")
}

test "a client that never runs earns from each group that passes through a queue" {
  clients =
    List.filled_by(6, i => Client { name: "{i}", weight: i + 1 }) + [Client { name: "stays" }]
  first = "0 stays ready, 0 0 ready, 0 1 ready, 0 2 ready, 0 3 ready, 0 0 running, 1 0 finished"
  rest = "1 4 ready, 1 1 running, 2 1 finished, 2 5 ready, 2 2 running, 3 2 finished"
  report = audit(trace_of(clients, "{first}, {rest}"))
  expect "{report.clients[6].entitlement}" == "659/3135"

  found = breaches(check(report, Promise { shortfall: 0 }))
  expect found.has("stays 0..3 659/3135 over 0, never caught up")
  last = found.find("5 2..3 6/19 over 0, never caught up") else panic("client 5 has that breach")
  expect explanations(report, 0)[last] == "2 16/19, stays -1/19, 3 -4/19, 4 -5/19"
}

test "a kept promise's verdict explains a stricter one's breach of a repeated batch" {
  rounds = [0, 13].map(at => {
    ready = "{at} a ready, {at} b ready, {at} c ready, {at} a running, {at + 1} a blocked"
    "{ready}, {at + 1} b running, {at + 2} b blocked, {at + 2} c running, {at + 3} c blocked"
  })

  report = audit(among_equals(rounds.join(", ")))
  kept = check(report, Promise { shortfall: 1 })
  expect kept.is_kept() and worst(kept) == "a 0, b 1/3, c 5/6"

  broken = check(report, Promise { shortfall: 0 })
  expect broken.breaches.size == 4 and breaches(broken)[1] == "c 13..15 5/6 over 0, never caught up"
  expect gains_text(kept.explain(broken.breaches[1])) == "a 2/3, b 1/6"
}
