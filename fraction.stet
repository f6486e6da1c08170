// Exact fractions of any size. A share's denominator is a common multiple of every total weight
// that the worker was divided by, which outgrows an Int even with a few dozen clients.

import big { Integer }
import ./quotients { compare_quotients }

// It's kept in lowest terms, so `==` compares values.
pub type Fraction { pub readonly numerator: Integer, pub readonly denominator: Integer }
  claim @denominator.value() > 0

pub Fraction is Equal

// Prints as "-7/3", or as "2" for a whole number.
pub Fraction is Shown {
  fn text(self) -> Text {
    if @denominator.to_int() == 1 { "{@numerator}" } else { "{@numerator}/{@denominator}" }
  }
}

// Returns true if this is the ratio of these two numbers, which needn't be in lowest terms.
pub spec fn Fraction.is_ratio(self, numerator: Int, denominator: Int) -> Bool {
  @numerator.value() * denominator == numerator * @denominator.value()
}

pub spec fn Fraction.exceeds(self, other: Fraction) -> Bool {
  @numerator.value() * other.denominator.value() > other.numerator.value() * @denominator.value()
}

// Returns how many whole parts this is, if there are `parts` of them in 1.
pub spec fn Fraction.in_parts(self, parts: Int) -> Int {
  @numerator.value() * parts / @denominator.value()
}

// Returns the nearest whole number, or the even one of two that are as near.
pub spec fn Fraction.nearest(self) -> Int {
  below = @numerator.value().floor_div(@denominator.value())
  twice_rest = 2 * (@numerator.value() - below * @denominator.value())
  is_tie = twice_rest == @denominator.value()
  if twice_rest < @denominator.value() or (is_tie and below % 2 == 0) { below } else { below + 1 }
}

// Returns true if this is less than 1 from `whole`.
pub spec fn Fraction.is_near(self, whole: Int) -> Bool {
  (whole - 1) * @denominator.value() < @numerator.value() < (whole + 1) * @denominator.value()
}

pub fn Fraction.new(numerator: Int, denominator: Int = 1) -> Fraction {
  require denominator > 0
  claim result.is_ratio(numerator, denominator)

  Fraction.of_integers(Integer.from_int(numerator), Integer.from_int(denominator))
}

pub fn Fraction.of_integers(numerator: Integer, denominator: Integer) -> Fraction {
  require denominator.sign() > 0
  claim result.is_ratio(numerator.value(), denominator.value())

  common = numerator.magnitude.gcd(denominator.magnitude).to_integer()
  Fraction {
    numerator: divide_exactly(numerator, common),

    // It's already positive, but without `abs` the prover only sometimes finds that.
    denominator: divide_exactly(denominator, common).abs(),
  }
}

pub fn Fraction.add(self, other: Fraction) -> Fraction {
  claim result.is_ratio(
    @numerator.value() * other.denominator.value() + other.numerator.value() * @denominator.value(),
    @denominator.value() * other.denominator.value(),
  )

  numerator = @numerator.mul(other.denominator).add(other.numerator.mul(@denominator))
  Fraction.of_integers(numerator, @denominator.mul(other.denominator))
}

pub fn Fraction.sub(self, other: Fraction) -> Fraction {
  claim result.is_ratio(
    @numerator.value() * other.denominator.value() - other.numerator.value() * @denominator.value(),
    @denominator.value() * other.denominator.value(),
  )

  @add(other.neg())
}

// Taking off a whole number leaves a fraction in lowest terms, so this is far cheaper than `sub`.
internal fn Fraction.sub_int(self, whole: Int) -> Fraction {
  claim result.numerator.value() == @numerator.value() - whole * @denominator.value()
  claim result.denominator == @denominator

  Fraction { numerator: @numerator.sub(@denominator.mul_int(whole)), denominator: @denominator }
}

pub fn Fraction.neg(self) -> Fraction {
  claim result.is_ratio(-@numerator.value(), @denominator.value())

  Fraction { ..self, numerator: @numerator.neg() }
}

// Returns -1, 0 or 1, as this is less than, equal to or greater than `other`.
pub fn Fraction.compare(self, other: Fraction) -> Int {
  claim (result > 0) == @exceeds(other) and (result < 0) == other.exceeds(self)
  claim -1 <= result <= 1

  compare_quotients(@numerator, @denominator, other.numerator, other.denominator)
}

pub fn Fraction.is_zero(self) -> Bool { @numerator.is_zero() }

// Returns the nearest F64, or none if that would be infinite.
pub fn Fraction.to_float(self) -> F64? { @numerator.divide_to_float(@denominator) }

// Rounds to the nearest, and a half to the even number. Returns none if that doesn't fit an Int.
internal fn Fraction.nearest_int(self) -> Int? {
  claim if result is some(whole) { whole == @nearest() }
  claim (result is not none) == (Int.min_value() <= @nearest() <= Int.max_value())

  rounded = @numerator.div_rounded(@denominator, :half_even) else panic("a denominator isn't 0")
  rounded.to_int()
}

// Writes the number with this many decimal places. By default it's rounded to the nearest, and a
// tie to the even digit.
pub fn Fraction.to_fixed(self, places: Size, rounding: Round = :half_even) -> Text {
  scaled = @numerator.mul(Integer.from_int(10).pow(places))
  rounded = scaled.div_rounded(@denominator, rounding) else panic("a denominator isn't 0")
  sign = if rounded.negative { "-" } else { "" }
  digits = rounded.magnitude.decimal().pad_start(places + 1, '0')
  point = digits.size - places
  if places == 0 { "{sign}{digits}" } else { "{sign}{digits[..point]}.{digits[point..]}" }
}

internal fn divide_exactly(dividend: Integer, divisor: Integer) -> Integer {
  claim divisor.value() != 0 and result.value() * divisor.value() == dividend.value()

  division = dividend.div_rem_floor(divisor) else panic("a common divisor isn't 0")
  if not division.remainder.is_zero() { panic("a common divisor leaves no remainder") }
  division.quotient
}
