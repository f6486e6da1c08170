import ./tests/helpers { span }

fn tick() -> ProofOnly<TickParts> { proof_only(TickParts { per_tick: 210 }) }

test "a balance earns its weight's part of what a clock counts while it's on it" {
  var scale = Scale()
  var clock = Clock(tick()), balance = Balance(tick(), 0)
  clock.advance(edit scale, span(0, 4), 7)
  balance.add_clock(edit clock, edit scale, -2)
  clock.advance(edit scale, span(4, 5), 3)
  balance.mark_highest(edit clock, edit scale, 2)
  clock.advance(edit scale, span(5, 7), 5)
  balance.charge(edit clock, edit scale, 2, span(5, 7))
  balance.add_clock(edit clock, edit scale, 2)

  expect (balance.base_plus(0), balance.base_plus(2)) == (Fraction(-8, 15), Fraction(22, 15))
  expect balance.worst_lag() == Peak { amount: Fraction(2, 3), at: 5 }
  expect balance.worst_lead() == Peak { amount: Fraction(8, 15), at: 7 }
}

test "a reduced balance brings only its own units to a new scale" {
  var scale = Scale()
  var clock = Clock(tick()), balance = Balance(tick(), 0)
  clock.advance(edit scale, span(0, 1), 7)
  balance.add_clock(edit clock, edit scale, -1)
  clock.advance(edit scale, span(1, 3), 6)
  balance.add_clock(edit clock, edit scale, 1)
  expect balance.units.to_int() == 42 and scale.growths == 2

  balance.reduce()
  scale = Scale()
  clock = Clock(tick())
  clock.advance(edit scale, span(3, 4), 1)
  balance.mark_highest(edit clock, edit scale, 1)
  expect scale.units.to_int() == 3 and balance.base_plus(0) == Fraction(1, 3)
}
