import ./tests/helpers { span }

fn Ledger.entitlements(self) -> Text { @close().map(share => "{share.entitlement}").join(" ") }

test "service is owed in proportion to the weights, whoever got it" {
  var ledger = Ledger([1, 2], 0)
  for client in 0..2 { ledger.set_priority(client, 0) }
  ledger.serve(0, span(0, 10))
  [served, passed_over] = ledger.close() else panic("two clients")
  expect (served.service, served.entitlement, served.lag) == (10, Fraction(10, 3), Fraction(-20, 3))
  expect passed_over.service == 0
  expect passed_over.entitlement == Fraction(20, 3) and passed_over.lag == Fraction(20, 3)
}

test "a client earns nothing before it has work, or after" {
  var ledger = Ledger([1, 1, 1], 0)
  for client in 0..2 { ledger.set_priority(client, 0) }
  ledger.serve(0, span(0, 1))
  expect ledger.entitlements() == "1/2 1/2 0"

  ledger.set_priority(2, 0)
  ledger.serve(0, span(1, 2))
  expect ledger.entitlements() == "5/6 5/6 1/3"

  ledger.set_priority(1, none)
  ledger.serve(0, span(2, 3))
  expect ledger.entitlements() == "4/3 5/6 5/6"
}

test "only the top priority earns, even while a lower one is served" {
  var ledger = Ledger([100, 1], 0)
  ledger.set_priority(0, -5)
  ledger.set_priority(1, 3)
  ledger.serve(0, span(0, 4))
  expect ledger.entitlements() == "0 4"

  ledger.set_priority(1, -6)
  ledger.serve(0, span(4, 5))
  expect ledger.entitlements() == "1 4"
}

test "the largest weights and times stay exact" {
  most = Int.max_value()
  var ledger = Ledger([most - 1, 1], 0)
  for client in 0..2 { ledger.set_priority(client, 0) }
  ledger.serve(0, span(0, most - 1))
  expect ledger.close().map(share => share.lag)
    == [Fraction(1 - most, most), Fraction(most - 1, most)]
}
