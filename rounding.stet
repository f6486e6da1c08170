// Rounds exact amounts to whole ticks, without changing their total.

import ./fraction { Fraction }
import ./span { Ticks }

// Rounds each amount to the nearest tick. If those don't add up to the amounts' `total`, as few as
// possible are rounded the other way, starting with the ones that are nearest to a half.
pub fn round_to_total(amounts: [Fraction], total: Ticks) -> List<Int> {
  var wholes = amounts.map(amount => amount.nearest_int() else panic("it's part of the total"))

  // This counts down, since the sum of amounts that were rounded up may not fit an Int.
  var missing: Int = total
  for whole in wholes { missing -= whole }
  if missing == 0 { return wholes }

  rests = List.filled_by(amounts.size, at => amounts[at].sub_int(wholes[at]))
  step = missing.sign()
  for at in largest_rests(rests, step, missing.abs()) { wholes[at] += step }
  wholes
}

// Returns the positions of the `count` rests with this sign that are furthest from 0. Of equal
// ones, it takes the first.
fn largest_rests(rests: [Fraction], sign: Int, count: Int) -> List<Int> {
  var order = List<Int>()
  for at, rest in rests {
    if rest.numerator.sign() == sign { order.push(at) }
  }

  order.sort_with((a, b) => rests[a].compare(rests[b]) == sign)
  order[..count]
}
