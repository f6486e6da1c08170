// Statements of small traces, with answers that were worked out by hand.

import fairness { Client, Promise, Report, Trace, audit, check }
import ./fixtures { bursts, gold_silver_and_free, only_b_runs, shop_and_blog, with_alerts }
import ./helpers { among_equals, entitlements, trace_of }

fn statement(report: Report) -> Text {
  lines = report.statement()
  lines.map(line => "{line.name} {line.share}, {line.service}, {line.balance}").join("; ")
}

test "a share is the entitlement, rounded to the nearest tick" {
  report = audit(shop_and_blog())
  expect statement(report) == "shop 15, 8, 7; blog 3, 10, -7"
  expect entitlements(report) == "44/3 10/3"
  expect statement(audit(gold_silver_and_free()))
    == "gold 17, 20, -3; silver 9, 1, 8; free 4, 9, -5"
}

test "a half goes to the even number" {
  expect entitlements(audit(only_b_runs(weight: 3, end: 10))) == "5/2 15/2"
  expect statement(audit(only_b_runs(weight: 3, end: 10))) == "a 2, 0, 2; b 8, 10, -2"
  expect statement(audit(only_b_runs(weight: 3, end: 6))) == "a 2, 0, 2; b 4, 6, -2"
}

test "every client has a line in the trace's order, even one with no tasks" {
  trace = with_alerts()
  expect statement(audit(Trace { ..trace, clients: [Client { name: "wiki" }] + trace.clients }))
    == "wiki 0, 0, 0; a 8, 8, 0; b 8, 10, -2; alerts 7, 5, 2"
}

test "the whole trace is rounded, and not each stretch" {
  expect statement(audit(bursts(3))) == "a 50, 100, -50; b 150, 100, 50"
}

test "a balance of 0 doesn't excuse a shortfall" {
  report = audit(only_b_runs(weight: 1000, end: 400))
  expect statement(report) == "a 0, 0, 0; b 400, 400, 0"
  verdict = check(report, Promise { shortfall: 0 })
  expect not verdict.is_kept()
  expect verdict.breaches.map(breach => "{breach.client} {breach.peak}") == ["a 400/1001"]
}

test "a long trace loses no precision" {
  lines = audit(only_b_runs(weight: 2, end: 9_000_000_000_000_000_001)).statement()
  expect lines.map(line => line.share) == [3_000_000_000_000_000_000, 6_000_000_000_000_000_001]
}

test "a trace with no events has a statement" {
  expect statement(audit(trace_of([Client { name: "a" }], ""))) == "a 0, 0, 0"
  expect audit(trace_of([], "")).statement().is_empty()
}

test "the shares add up to the service, even where the nearest ticks don't" {
  script = "0 a ready, 0 b ready, 0 c ready, 0 c running"
  expect statement(audit(among_equals(script, end: 10))) == "a 4, 0, 4; b 3, 0, 3; c 3, 10, -7"
  expect statement(audit(among_equals(script, end: 11))) == "a 3, 0, 3; b 4, 0, 4; c 4, 11, -7"
}

test "a client that had no work isn't given a tick that's left over" {
  report = audit(among_equals("0 b ready, 0 c ready, 0 c running", end: 1))
  expect statement(report) == "a 0, 0, 0; b 1, 0, 1; c 0, 1, -1"
}

test "the longest trace has a statement, though its nearest ticks add up to more than an Int" {
  (most, half) = (Int.max_value(), Int.max_value() / 2)
  expect statement(audit(only_b_runs(weight: 1, end: most)))
    == "a {half}, 0, {half}; b {half + 1}, {most}, {-half}"
  expect statement(audit(among_equals("0 a ready, 0 a running", end: most)))
    == "a {most}, {most}, 0; b 0, 0, 0; c 0, 0, 0"
}
