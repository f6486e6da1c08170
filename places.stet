// Numbers just some of a trace's clients, so that a ledger can leave the others out.
//
// Those clients are listed in the trace's order, and each one's place is its index in that list.
// Where the list is optional, none stands for all of the trace's clients.

import ./trace { Trace }

pub spec fn are_rising(clients: [Size]) -> Bool {
  every j, later in clients {
    every i in 0..j { clients[i] < later }
  }
}

// Returns true if these are some of the trace's clients, each once, in its order.
pub spec fn are_in_order(clients: [Size], trace: Trace) -> Bool {
  are_rising(clients) and every client in clients { client < trace.clients.size }
}

pub spec fn place_count(trace: Trace, among: [Size]?) -> Int {
  if among is some(clients) { clients.size } else { trace.clients.size }
}

pub spec fn client_at(place: Int, among: [Size]?) -> Int {
  if among is some(clients) { clients.get(place) else -1 } else { place }
}

// Returns a client's place, or none if it's left out.
pub fn place_of(client: Size, among: [Size]?) -> Size? {
  proved require if among is some(listed) { are_rising(listed) }
  claim if result is some(place) {
    client_at(place, among) == client
  } else {
    among is some(listed) and not listed.has(client)
  }

  clients = among else return client
  place = clients.partition_point(other => other < client)
  if clients.get(place) == client { place } else { none }
}

// Some of a list's amounts add up to no more than all of them, and to as much if the rest are 0.
pub proof fn sum_of_some(amounts: [Int], places: [Size], chosen: [Int]) {
  require are_rising(places) and chosen.size == places.size
  require every i, place in places { place < amounts.size and chosen[i] == amounts[place] }
  require every amount in amounts { amount >= 0 }
  claim chosen.sum() <= amounts.sum()
  claim if every place, amount in amounts { amount == 0 or places.has(place) } {
    chosen.sum() == amounts.sum()
  }

  decreases amounts.size

  if amounts.size > 0 {
    spec count = places.size - Int(places.last() == amounts.size - 1)
    sum_of_some(amounts[..amounts.size - 1], places[..count], chosen[..count])
  }
}
