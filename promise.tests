import ./tests/helpers { trace_of }

fn limits_of(promise: Promise) -> List<Ticks?> {
  trace = trace_of([Client { name: "a" }, Client { name: "b" }], "")
  shortfall_limits(promise, Roster(trace.clients, trace.tasks), proof_only(trace))
}

fn limit_for(client: Str, shortfall: Int) -> ClientLimit { ClientLimit { client, shortfall } }

test "a client's own limit applies in place of the general one, or without it" {
  own = each(0, 9)
  expect limits_of(Promise {}) == [none, none]
  expect limits_of(Promise { shortfall: 5, clients: [limit_for("b", own)] }) == [5, Ticks(own)]
  expect limits_of(Promise { clients: [limit_for("b", own)] }) == [none, Ticks(own)]
}

test "a negative limit is refused, even if no client has it" {
  both = [limit_for("a", 1), limit_for("b", 1)]
  expect limits_of(Promise { shortfall: -1, clients: both }) fails :negative_shortfall
  expect limits_of(Promise { idle_gap: -1 }) fails :negative_idle_gap
  expect limits_of(Promise { lower_priority: Int.min_value() }) fails :negative_lower_priority
  expect limits_of(Promise { clients: [limit_for("b", -1)] }) fails :negative_client_limit("b")
}

test "a limit has to be for a listed client, and its only one" {
  expect limits_of(Promise { clients: [limit_for("z", 1)] }) fails :unlisted_client("z")
  twice = [limit_for("b", 0), limit_for("a", 1), limit_for("b", each(0, 2))]
  expect limits_of(Promise { clients: twice }) fails :duplicate_limit("b")
}

test "a refusal says which limit is wrong" {
  refusals: List<BadPromise> = [
    :negative_shortfall,
    :negative_idle_gap,
    :negative_lower_priority,
    :negative_client_limit("a"),
    :unlisted_client("wiki"),
    :duplicate_limit("b"),
  ]

  expect refusals.map(refusal => "{refusal}") == [
    "the limit on a shortfall is negative",
    "the limit on an idle gap is negative",
    "the limit on time lost to lower-priority work is negative",
    "the limit for client a is negative",
    "there's a limit for client wiki, which isn't listed",
    "there are two limits for client b",
  ]
}
