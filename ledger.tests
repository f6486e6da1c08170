import random
import ./tests/helpers { span }

fn Ledger.owed(self) -> List<Fraction> { @close().map(share => share.entitlement) }

test "service is owed in proportion to the weights, whoever got it" {
  var ledger = Ledger([1, 2], 0)
  for client in 0..2 { ledger.set_priority(client, 0) }
  ledger.serve(0, span(0, 10))
  [served, passed_over] = ledger.close() else panic("two clients")
  expect (served.service, served.entitlement, served.lag) == (10, Fraction(10, 3), Fraction(-20, 3))
  expect passed_over.service == 0
  expect passed_over.entitlement == Fraction(20, 3) and passed_over.lag == Fraction(20, 3)
}

test "a client earns nothing before it has work, or after" {
  var ledger = Ledger([1, 1, 1], 0)
  for client in 0..2 { ledger.set_priority(client, 0) }
  ledger.serve(0, span(0, 1))
  expect ledger.owed() == [Fraction(1, 2), Fraction(1, 2), Fraction(0)]

  ledger.set_priority(2, 0)
  ledger.serve(0, span(1, 2))
  expect ledger.owed() == [Fraction(5, 6), Fraction(5, 6), Fraction(1, 3)]

  ledger.set_priority(1, none)
  ledger.serve(0, span(2, 3))
  expect ledger.owed() == [Fraction(4, 3), Fraction(5, 6), Fraction(5, 6)]
}

test "only the top priority earns, even while a lower one is served" {
  var ledger = Ledger([100, 1], 0)
  ledger.set_priority(0, -5)
  ledger.set_priority(1, 3)
  ledger.serve(0, span(0, 4))
  expect ledger.owed() == [Fraction(0), Fraction(4)]

  ledger.set_priority(1, -6)
  ledger.serve(0, span(4, 5))
  expect ledger.owed() == [Fraction(1), Fraction(4)]
}

test "the largest weights and times stay exact" {
  most = Int.max_value()
  var ledger = Ledger([most - 1, 1], 0)
  for client in 0..2 { ledger.set_priority(client, 0) }
  ledger.serve(0, span(0, most - 1))
  expect ledger.close().map(share => share.lag)
    == [Fraction(1 - most, most), Fraction(most - 1, most)]
}

test "a client catches up at the rate that its service outruns its share" {
  var ledger = Ledger([4, 3], 0)
  for client in 0..2 { ledger.set_priority(client, 0) }
  ledger.serve(1, span(0, 10))

  // It's 40/7 behind, and gains 3/7 in each tick.
  expect ledger.catch_up_time(0, span(10, 23)) is none
  expect ledger.catch_up_time(0, span(10, 24)) == 24
  expect ledger.catch_up_time(0, span(10, 99)) == 24

  // Below the top it earns nothing, and alone there it earns all that it gets.
  ledger.set_priority(0, -1)
  expect ledger.catch_up_time(0, span(10, 99)) == 16
  ledger.set_priority(0, 1)
  expect ledger.catch_up_time(0, span(10, Int.max_value())) is none
}

test "a client doesn't catch up if that takes more ticks than an Int holds" {
  var ledger = Ledger([Int.max_value() - 1, 1], 0)
  for client in 0..2 { ledger.set_priority(client, 0) }
  ledger.serve(1, span(0, 2))
  expect ledger.catch_up_time(0, span(2, Int.max_value())) is none
}

fn reduced(peak: RawPeak) -> Peak { Peak { amount: peak.reduced(), at: peak.at } }

test "a client that's forgiven starts again, and keeps earning" {
  var ledger = Ledger([1, 1], 0)
  for client in 0..2 { ledger.set_priority(client, 0) }
  ledger.serve(0, span(0, 5))
  expect reduced(ledger.forgive(1, 5)) == Peak { amount: Fraction(5, 2), at: 5 }
  ledger.serve(0, span(5, 6))
  expect ledger.close().map(share => share.lag) == [Fraction(-3), Fraction(1, 2)]
  expect reduced(ledger.forgive(1, 6)) == Peak { amount: Fraction(1, 2), at: 6 }
}

// A client as a plain ledger would keep it, in reduced fractions that are updated at every step.
data PlainAccount { weight: Weight, priority: Int? = none, share: Share }

fn serve_plainly(edit accounts: [PlainAccount], served: Int, during: Span) {
  top = accounts.filter_map(account => account.priority).max() else panic("someone has work")
  total = accounts.filter(account => account.priority == top).sum(account => account.weight)
  for client, edit account in accounts {
    edit share = account.share
    if account.priority == top {
      share.entitlement = share.entitlement.add(Fraction(during.length() * account.weight, total))
    }

    if client == served { share.service += during.length() }
    share.lag = share.entitlement.sub(Fraction(share.service))
    if share.lag.compare(share.worst_lag.amount) > 0 {
      share.worst_lag = Peak { amount: share.lag, at: during.end }
    }

    if share.lag.neg().compare(share.worst_lead.amount) > 0 {
      share.worst_lead = Peak { amount: share.lag.neg(), at: during.end }
    }
  }
}

// The weights in tests/model.tests are too small for a scale to take several words, or to restart.
test "heavy clients get a plain ledger's shares, whenever a scale restarts" (seed: u32) {
  var rng = random.new(seed)
  weights = List.filled_by(8, _ => Weight(1 + rng.below(1 << 40)))
  even = Peak { amount: Fraction(0), at: 0 }
  nothing = Share {
    service: 0,
    entitlement: Fraction(0),
    lag: Fraction(0),
    worst_lag: even,
    worst_lead: even,
  }

  var ledger = Ledger(weights, 0), now = 0
  var plain = weights.map(weight => PlainAccount { weight, share: nothing })
  for _ in 0..40 {
    client = rng.below(weights.size)
    priority: Int? = if rng.below(3) == 0 { none } else { Int(rng.below(2)) }
    ledger.set_priority(client, priority)
    plain[client].priority = priority
    if rng.below(8) == 0 { ledger.restart_scale(rng.below(ledger.tiers.size)) }
    if priority is none { continue }

    during = span(now, now + 1 + rng.below(1000))
    ledger.serve(client, during)
    serve_plainly(edit plain, client, during)
    now = during.end
  }

  expect ledger.close() == plain.map(account => account.share)
}
