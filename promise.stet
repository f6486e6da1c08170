// What a queue's author promises, and the reasons that a promise can be refused.

import ./meaning { client_named }
import ./roster { Roster }
import ./span { Ticks }
import ./trace { Client, Trace }

// Limits are in whole ticks, and only a greater amount breaks one. None means no limit.
pub data Promise {
  // The limit on a client's shortfall.
  shortfall: Int? = none,

  // The clients that have their own limit instead, whether it's higher or lower.
  clients: List<ClientLimit> = [],

  // The limit on the length of an idle gap.
  idle_gap: Int? = none,

  // The limit on the time that one wait loses to lower-priority work.
  lower_priority: Int? = none,
}

pub data ClientLimit { client: Text, shortfall: Int }

// Why a promise can't be checked.
pub type BadPromise =
  | negative_shortfall
  | negative_idle_gap
  | negative_lower_priority
  | negative_client_limit(client: Text)
  | unlisted_client(client: Text)
  | duplicate_limit(client: Text)

BadPromise is Shown {
  fn text(self) -> Text {
    match self {
      :negative_shortfall => "the limit on a shortfall is negative"
      :negative_idle_gap => "the limit on an idle gap is negative"
      :negative_lower_priority => "the limit on time lost to lower-priority work is negative"
      :negative_client_limit(client) => "the limit for client {client} is negative"
      :unlisted_client(client) => "there's a limit for client {client}, which isn't listed"
      :duplicate_limit(client) => "there are two limits for client {client}"
    }
  }
}

// Returns the limit on the shortfall of the client with this name.
pub spec fn Promise.limit_of(self, name: Str) -> Int? {
  @clients.first_where(own => own.client == name)?.shortfall else @shortfall
}

pub spec fn Promise.is_well_formed(self, clients: [Client]) -> Bool {
  (@shortfall else 0) >= 0
    and (@idle_gap else 0) >= 0
    and (@lower_priority else 0) >= 0
    and every j, own in @clients {
      own.shortfall >= 0
        and client_named(clients, own.client) >= 0
        and every i in 0..j { @clients[i].client != own.client }
    }
}

// Returns true if what a refusal says about this promise is so.
pub spec fn Promise.has_fault(self, clients: [Client], fault: BadPromise) -> Bool {
  match fault {
    :negative_shortfall => (@shortfall else 0) < 0
    :negative_idle_gap => (@idle_gap else 0) < 0
    :negative_lower_priority => (@lower_priority else 0) < 0
    :negative_client_limit(name) => any own in @clients { own.client == name and own.shortfall < 0 }
    :unlisted_client(name) => client_named(clients, name) < 0
      and any own in @clients { own.client == name }
    :duplicate_limit(name) => any j, own in @clients {
      own.client == name and any i in 0..j { @clients[i].client == name }
    }
  }
}

// Checks all of a promise, and returns the limit on each client's shortfall, in the roster's order.
pub fn shortfall_limits(promise: Promise, roster: Roster, trace: ProofOnly<Trace>) -> List<Ticks?> {
  proved require roster.lists(trace.clients, trace.tasks)
  claim succeeds == promise.is_well_formed(trace.clients)
  claim if fails fault { promise.has_fault(trace.clients, fault) }
  claim if succeeds {
    result.size == trace.clients.size
      and every i, limit in result { limit == promise.limit_of(trace.clients[i].name) }
  }

  if is_negative(promise.shortfall) { fail BadPromise.negative_shortfall }
  if is_negative(promise.idle_gap) { fail BadPromise.negative_idle_gap }
  if is_negative(promise.lower_priority) { fail BadPromise.negative_lower_priority }

  var own_limits = List<Ticks?>.filled(roster.weights.size, none)
  for at, own in promise.clients {
    spec done = promise.clients[..at]

    invariant own_limits.size == trace.clients.size and every i, limit in own_limits {
      limit == done.first_where(each => each.client == trace.clients[i].name)?.shortfall
    }

    limit = Ticks.of(own.shortfall) else fail BadPromise.negative_client_limit(own.client)
    client = roster.find_client(own.client) else fail BadPromise.unlisted_client(own.client)
    if own_limits[client] is not none { fail BadPromise.duplicate_limit(own.client) }
    own_limits[client] = limit
  }

  own_limits.map(own => own else promise.shortfall.map(limit => Ticks(limit)))
}

fn is_negative(limit: Int?) -> Bool { limit is some(ticks) and ticks < 0 }
