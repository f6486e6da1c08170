// Lemmas about rounding.

part of rounding

// Amounts can always be rounded to their exact total. `parts` is a common denominator.
pub proof fn total_is_reachable(amounts: [Fraction], total: Int, parts: Int) {
  require parts > 0 and every amount in amounts { amount.is_ratio(amount.in_parts(parts), parts) }
  require amounts.sum(amount => amount.in_parts(parts)) == total * parts
  claim can_reach(amounts, total)

  rests_are_bounded(amounts, parts)
}

proof fn rests_are_bounded(amounts: [Fraction], parts: Int) {
  require parts > 0 and every amount in amounts { amount.is_ratio(amount.in_parts(parts), parts) }
  claim -amounts.count(amount => side_of(amount) == -1) * parts
    <= amounts.sum(amount => amount.in_parts(parts))
      - amounts.sum(amount => amount.nearest()) * parts
    <= amounts.count(amount => side_of(amount) == 1) * parts

  if amounts.last() is some(last) {
    rests_are_bounded(amounts[..amounts.size - 1], parts)
    rest_is_bounded(last, last.in_parts(parts), parts)
  }
}

proof fn rest_is_bounded(amount: Fraction, exact: Int, parts: Int) {
  require parts > 0 and amount.is_ratio(exact, parts)

  spec rest = exact - amount.nearest() * parts
  claim -parts < rest < parts and rest.sign() == side_of(amount)

  spec below = amount.denominator.value()
  spec above = amount.numerator.value() - amount.nearest() * below
  ratio_is_proper(above, below, rest, parts)
}

proof fn ratio_is_proper(above: Int, below: Int, rest: Int, parts: Int) {
  require -below < above < below and parts > 0 and above * parts == rest * below
  claim -parts < rest < parts and rest.sign() == above.sign()
}
