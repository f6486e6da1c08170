import random
import ./tests/helpers { span }

test "a client whose amounts outgrow its tier moves up, and leaves the others behind" {
  var ledger = Ledger(List.filled_by(500, i => Weight(1_000_000_000 + i)), 0)
  ledger.set_priority(0, 0)
  for visitor in 1..500 {
    ledger.set_priority(visitor, 0)
    ledger.serve(visitor, span(visitor, visitor + 1))
    ledger.set_priority(visitor, none)
  }

  expect ledger.accounts[0].seat.tier > 1
    and ledger.accounts[1..].all(account => account.seat.tier == 0)
}

test "a client moves up even if each clock that it's on stays small" {
  var ledger = Ledger(List.filled_by(500, i => Weight(1_000_000_000 + i)), 0)
  for visitor in 1..500 {
    for client in [0, visitor] { ledger.set_priority(client, 0) }
    ledger.serve(visitor, span(visitor, visitor + 1))
    for client in [0, visitor] { ledger.set_priority(client, none) }
  }

  expect ledger.accounts[0].seat.tier > 1 and ledger.tiers[0].scale.words() < 30
}

test "a scale is kept for a crowd that takes turns, but not for long after that has gone" {
  var ledger = Ledger(List.filled_by(301, i => Weight(1_000_000_000 + i)), 0)
  for first in 0..300 by 2 {
    for client in [first, first + 1] { ledger.set_priority(client, 0) }
    ledger.serve(first, span(first, first + 1))
    for client in [first, first + 1] { ledger.set_priority(client, none) }
  }

  for client in 0..300 { ledger.set_priority(client, 0) }
  for now in 300..1200 { ledger.serve(now % 300, span(now, now + 1)) }
  for client in 0..300 { ledger.set_priority(client, none) }
  expect ledger.tiers[0].scale.words() > 30

  ledger.set_priority(300, 0)
  for now in 1200..1500 { ledger.serve(300, span(now, now + 1)) }
  expect ledger.tiers[0].scale.words() == 1
}

test "many visitors don't keep the scale that any earlier workload left" (seed: u32) {
  var rng = random.new(seed)
  heavy = List.filled_by(40, _ => Weight(1 + rng.below(1 << 40)))
  var ledger = Ledger(heavy + List.filled(1500, Weight(1)), 0)
  for now in 0..rng.below(100) {
    group = List.filled_by(3, _ => rng.below(40))
    for client in group { ledger.set_priority(client, 0) }
    ledger.serve(group[0], span(now, now + 1))
    for client in group { ledger.set_priority(client, none) }
  }

  for visitor in 40..1540 {
    ledger.set_priority(visitor, 0)
    ledger.serve(visitor, span(100 + visitor, 101 + visitor))
    ledger.set_priority(visitor, none)
  }

  expect ledger.accounts[40..].all(account => account.balance.words() <= 2 * capacity(0))
}
