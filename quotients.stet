// Compares two quotients of large numbers. Multiplying those costs about the square of their size,
// so that's only done if their leading bits don't decide it.

import big { Integer }

// How many leading bits of each number are tried first.
const first_bits = 128

// Returns -1, 0 or 1, as a/b is less than, equal to or greater than c/d.
pub fn compare_quotients(a: Integer, b: Integer, c: Integer, d: Integer) -> Int {
  proved require b.value() > 0 and d.value() > 0
  claim (result > 0) == (a.value() * d.value() > c.value() * b.value())
  claim (result < 0) == (a.value() * d.value() < c.value() * b.value())
  claim -1 <= result <= 1

  if b == d { return a.compare(c) }

  // More and more leading bits are tried, while that's much cheaper than using them all. The loop
  // also makes the proofs about sorting use the claims above, and they fail if they see this body.
  shortest = min(min(bits(a), bits(b)), min(bits(c), bits(d)))
  var kept = first_bits
  while a.sign() > 0 and c.sign() > 0 and 4 * kept < shortest {
    (left, right) = (Rough(a, b, kept), Rough(c, d, kept))
    proof rough_order(left, a.value(), b.value(), right, c.value(), d.value())
    proof rough_order(right, c.value(), d.value(), left, a.value(), b.value())
    if left.is_below(right) { return -1 }
    if right.is_below(left) { return 1 }
    kept *= 16
  }

  a.mul(d).compare(c.mul(b))
}

fn bits(number: Integer) -> Int { number.magnitude.bit_length() }

// The leading bits of a positive quotient's two numbers.
data Rough { top: Integer, bottom: Integer }

// Returns true if a/b is between top / (bottom + 1) and (top + 1) / bottom.
spec fn Rough.bounds(self, a: Int, b: Int) -> Bool {
  (top, bottom) = (@top.value(), @bottom.value())
  top >= 0 and bottom >= 0 and top * b < a * (bottom + 1) and a * bottom < (top + 1) * b
}

fn Rough.new(a: Integer, b: Integer, kept: Int) -> Rough {
  proved require a.value() > 0 and b.value() > 0
  claim result.bounds(a.value(), b.value())

  dropped = max(min(bits(a), bits(b)) - kept, 0)
  (top, bottom) = (a.shr(dropped), b.shr(dropped))
  spec unit = Integer.from_int(1).shl(dropped).value()

  // Both were rounded down to the same unit. Without naming it, the proof takes a long search.
  proof bounds_by_unit(a.value(), b.value(), top.value(), bottom.value(), unit)
  Rough { top, bottom }
}

// Returns true if the most that this can be is no more than the least that `other` can.
fn Rough.is_below(self, other: Rough) -> Bool {
  @top.add_int(1).mul(other.bottom.add_int(1)).compare(other.top.mul(@bottom)) <= 0
}

proof fn rough_order(left: Rough, a: Int, b: Int, right: Rough, c: Int, d: Int) {
  require a > 0 and b > 0 and left.bounds(a, b) and c > 0 and d > 0 and right.bounds(c, d)

  spec most = (left.top.value() + 1) * (right.bottom.value() + 1)
  spec least = right.top.value() * left.bottom.value()
  claim if most <= least { a * d < c * b }

  // Multiply the upper bound of a/b by the lower bound of c/d.
  prove (a * left.bottom.value()) * (right.top.value() * d)
    < ((left.top.value() + 1) * b) * (c * (right.bottom.value() + 1))
  prove (a * d) * least < (c * b) * most
}

proof fn bounds_by_unit(a: Int, b: Int, top: Int, bottom: Int, unit: Int) {
  require a > 0 and top * unit <= a < (top + 1) * unit
  require b > 0 and bottom * unit <= b < (bottom + 1) * unit
  claim top >= 0 and bottom >= 0 and top * b < a * (bottom + 1) and a * bottom < (top + 1) * b
}
