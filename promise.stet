// What a queue's author promises, and the reasons that a promise can be refused.

import ./roster { Roster }
import ./span { Ticks }

// Limits are in whole ticks, and only a greater amount breaks one. None means no limit.
pub data Promise {
  // The limit on a client's shortfall.
  shortfall: Int? = none,

  // The clients that have their own limit instead, whether it's higher or lower.
  clients: List<ClientLimit> = [],

  // The limit on the length of an idle gap.
  idle_gap: Int? = none,

  // The limit on the time that one wait loses to lower-priority work.
  lower_priority: Int? = none,
}

pub data ClientLimit { client: Text, shortfall: Int }

// Why a promise can't be checked.
pub type BadPromise =
  | negative_shortfall
  | negative_idle_gap
  | negative_lower_priority
  | negative_client_limit(client: Text)
  | unlisted_client(client: Text)
  | duplicate_limit(client: Text)

BadPromise is Shown {
  fn text(self) -> Text {
    match self {
      :negative_shortfall => "the limit on a shortfall is negative"
      :negative_idle_gap => "the limit on an idle gap is negative"
      :negative_lower_priority => "the limit on time lost to lower-priority work is negative"
      :negative_client_limit(client) => "the limit for client {client} is negative"
      :unlisted_client(client) => "there's a limit for client {client}, which isn't listed"
      :duplicate_limit(client) => "there are two limits for client {client}"
    }
  }
}

// Checks all of a promise, and returns the limit on each client's shortfall, in the roster's order.
pub fn shortfall_limits(promise: Promise, roster: Roster) -> List<Ticks?> {
  if is_negative(promise.shortfall) { fail BadPromise.negative_shortfall }
  if is_negative(promise.idle_gap) { fail BadPromise.negative_idle_gap }
  if is_negative(promise.lower_priority) { fail BadPromise.negative_lower_priority }

  var own_limits = List<Ticks?>.filled(roster.weights.size, none)
  for own in promise.clients {
    limit = Ticks.of(own.shortfall) else fail BadPromise.negative_client_limit(own.client)
    client = roster.find_client(own.client) else fail BadPromise.unlisted_client(own.client)
    if own_limits[client] is not none { fail BadPromise.duplicate_limit(own.client) }
    own_limits[client] = limit
  }

  own_limits.map(own => own else promise.shortfall.map(limit => Ticks(limit)))
}

fn is_negative(limit: Int?) -> Bool { limit is some(ticks) and ticks < 0 }
