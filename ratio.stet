// Exact amounts that aren't in lowest terms. Reducing or multiplying large ones costs about the
// square of their size, so a comparison does neither unless it has to.

import big { Integer }

// How many leading bits of each number are tried first.
const rough_bits = 128

pub type Ratio { pub readonly numerator: Integer, pub readonly denominator: Integer }
  claim @denominator.value() > 0

pub spec fn Ratio.is_ratio(self, numerator: Int, denominator: Int) -> Bool {
  @numerator.value() * denominator == numerator * @denominator.value()
}

pub spec fn Ratio.exceeds(self, other: Ratio) -> Bool {
  @numerator.value() * other.denominator.value() > other.numerator.value() * @denominator.value()
}

pub fn Ratio.new(take numerator: Integer, take denominator: Integer) -> Ratio {
  require denominator.sign() > 0

  Ratio { numerator, denominator }
}

pub fn Ratio.whole(value: Int) -> Ratio {
  claim result.is_ratio(value, 1)

  Ratio(Integer.from_int(value), Integer.from_int(1))
}

// Returns -1, 0 or 1, as this is less than, equal to or greater than `other`.
pub fn Ratio.compare(self, other: Ratio) -> Int {
  claim (result > 0) == @exceeds(other) and (result < 0) == other.exceeds(self)

  compare_quotients(@numerator, @denominator, other.numerator, other.denominator)
}

// Returns -1, 0 or 1, as a/b is less than, equal to or greater than c/d.
pub fn compare_quotients(a: Integer, b: Integer, c: Integer, d: Integer) -> Int {
  proved require b.value() > 0 and d.value() > 0
  claim (result > 0) == (a.value() * d.value() > c.value() * b.value())
  claim (result < 0) == (a.value() * d.value() < c.value() * b.value())
  claim -1 <= result <= 1

  if b == d { return a.compare(c) }
  if min(bits(a), bits(b)) > 4 * rough_bits
      and min(bits(c), bits(d)) > 4 * rough_bits
      and a.sign() > 0
      and c.sign() > 0 {
    if is_clearly_less(a, b, c, d) { return -1 }
    if is_clearly_less(c, d, a, b) { return 1 }
  }

  a.mul(d).compare(c.mul(b))
}

// Returns true if their leading bits are enough to show that a/b is less than c/d.
fn is_clearly_less(a: Integer, b: Integer, c: Integer, d: Integer) -> Bool {
  proved require a.value() > 0 and b.value() > 0 and c.value() > 0 and d.value() > 0
  claim if result { a.value() * d.value() < c.value() * b.value() }

  left = max(min(bits(a), bits(b)) - rough_bits, 0)
  right = max(min(bits(c), bits(d)) - rough_bits, 0)
  (a_above, b_below) = (a.shr(left).add_int(1), b.shr(left))
  (c_below, d_above) = (c.shr(right), d.shr(right).add_int(1))
  proof less_by_bounds(
    a.value(),
    b.value(),
    c.value(),
    d.value(),
    a_above.value(),
    b_below.value(),
    c_below.value(),
    d_above.value(),
    2.power(left),
    2.power(right),
  )
  a_above.mul(d_above).compare(c_below.mul(b_below)) <= 0
}

fn bits(number: Integer) -> Int { number.magnitude.bit_length() }

proof fn less_by_bounds(
  a: Int,
  b: Int,
  c: Int,
  d: Int,
  a_above: Int,
  b_below: Int,
  c_below: Int,
  d_above: Int,
  left: Int,
  right: Int,
) {
  require left > 0 and 0 < a < a_above * left and 0 <= b_below * left <= b
  require right > 0 and 0 <= c_below * right <= c and 0 < d < d_above * right
  claim if a_above * d_above <= c_below * b_below { a * d < c * b }

  prove a * d < (a_above * left) * (d_above * right)
  prove (c_below * right) * (b_below * left) <= c * b
}
