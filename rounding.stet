// Rounds exact amounts to whole ticks, without changing their total.

part proofs/rounding

import ./fraction { Fraction }
import ./span { Ticks }

// Returns how far the nearest ticks are from adding up to `total`.
spec fn missing_from(amounts: [Fraction], total: Int) -> Int {
  total - amounts.sum(amount => amount.nearest())
}

// Returns 1 if the amount is above its nearest tick, -1 if it's below, and 0 if it's whole.
spec fn side_of(amount: Fraction) -> Int {
  (amount.numerator.value() - amount.nearest() * amount.denominator.value()).sign()
}

// Returns true if enough of the amounts can be rounded the other way to make up `total`.
pub spec fn can_reach(amounts: [Fraction], total: Int) -> Bool {
  -amounts.count(amount => side_of(amount) == -1)
    <= missing_from(amounts, total)
    <= amounts.count(amount => side_of(amount) == 1)
}

// Rounds each amount to the nearest tick. If those don't add up to the amounts' `total`, as few as
// possible are rounded the other way, starting with the ones that are nearest to a half.
pub fn round_to_total(amounts: [Fraction], total: Ticks) -> List<Int> {
  proved require can_reach(amounts, total)
  claim result.size == amounts.size and result.sum() == total
  claim every at, whole in result { amounts[at].is_near(whole) }
  claim every at, whole in result {
    whole == amounts[at].nearest()
      or whole == amounts[at].nearest() + missing_from(amounts, total).sign()
  }

  var wholes = amounts.map(amount => amount.nearest_int() else panic("it's part of the total"))

  // This counts down, since the sum of amounts that were rounded up may not fit an Int.
  var missing: Int = total
  for whole in wholes { missing -= whole }
  if missing == 0 { return wholes }

  rests = List.filled_by(amounts.size, at => amounts[at].sub_int(wholes[at]))
  step = missing.sign()
  prove every at, rest in rests { rest.numerator.value().sign() == side_of(amounts[at]) }
  prove rests.count(rest => rest.numerator.value().sign() == step)
    == amounts.count(amount => side_of(amount) == step)
  prove missing == missing_from(amounts, total)
  moved = largest_rests(rests, step, missing.abs())
  for done, at in moved {
    invariant wholes.size == amounts.size and wholes.sum() == total - missing + step * done
    invariant every i, whole in wholes {
      whole == amounts[i].nearest() + if moved[..done].has(i) { step } else { 0 }
    }

    wholes[at] += step
  }

  wholes
}

// Returns the positions of the `count` rests with this sign that are furthest from 0. Of equal
// ones, it takes the first.
fn largest_rests(rests: [Fraction], sign: Int, count: Int) -> List<Int> {
  proved require 0 <= count <= rests.count(rest => rest.numerator.value().sign() == sign)
  claim result.size == count
  claim every at in result {
    0 <= at < rests.size and rests[at].numerator.value().sign() == sign
  }

  claim every j, at in result { not result[..j].has(at) }

  var order = List<Int>()
  for at, rest in rests {
    invariant every earlier in order { earlier < at }
    invariant every j in 0..order.size {
      every i in 0..j { order[i] != order[j] }
    }

    if rest.numerator.sign() == sign { order.push(at) }
  }

  order.sort_with((a, b) => rests[a].compare(rests[b]) == sign)
  order[..count]
}
