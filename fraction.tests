type Denominator = u8 where it > 0

test "a fraction is kept in lowest terms" {
  expect Fraction(6, 4) == Fraction(3, 2)
  expect Fraction(0, 9) == Fraction(0)
  expect "{Fraction(-14, 6)} {Fraction(8, 4)} {Fraction(0, 5)}" == "-7/3 2 0"
}

test "arithmetic agrees with cross-multiplying" (a: i8, b: Denominator, c: i8, d: Denominator) {
  (x, y) = (Fraction(a, b), Fraction(c, d))
  (left, right, below) = (Int(a) * d, Int(c) * b, Int(b) * d)
  expect x.add(y) == Fraction(left + right, below)
  expect x.sub(y) == Fraction(left - right, below)
  expect x.compare(y) == (left - right).sign()
  expect x.is_zero() == (a == 0)
}

test "a sum stays exact past the size of an Int" {
  var total = Fraction(0)
  for n in 1..=50 { total = total.add(Fraction(1, n)) }
  expect "{total}" == "13943237577224054960759/3099044504245996706400"
  expect total.to_fixed(6) == "4.499205"
}

expect Fraction(-1, 4).to_float() == -0.25
expect Fraction(-2, 3).to_fixed(2) == "-0.67"
expect Fraction(-1, 1000).to_fixed(2) == "0.00"
expect Fraction(1, 20).to_fixed(2) == "0.05"
expect Fraction(5, 2).to_fixed(0) == "2"
expect Fraction(1002, 1001).to_fixed(2, :ceiling) == "1.01"
expect Fraction(101, 100).to_fixed(2, :ceiling) == "1.01"
expect Fraction(Int.min_value()).to_fixed(1) == "-9223372036854775808.0"

test "any fraction is in lowest terms" (a: i32, b: u16, common: u16) {
  (above, below) = (Int(a), Int(b) + 1)
  divisor = above.gcd(below)
  found = Fraction(above * (Int(common) + 1), below * (Int(common) + 1))
  expect found.numerator.to_int() == above / divisor
  expect found.denominator.to_int() == below / divisor
}

test "a rounded fraction is the nearest, and even at a tie" (a: i16, b: Denominator) {
  for places in 0..4 {
    text = Fraction(a, b).to_fixed(places)
    expect (text.cut('.').1?.size else 0) == places
    written = text.replace(".", "").to_int() else panic("it's a number")
    error = (written * b - a * 10.pow(places)).abs()
    expect 2 * error < b or (2 * error == b and written % 2 == 0)
  }
}

expect [-3, -1, 1, 3, 5].map(halves => Fraction(halves, 2).nearest_int()) == [-2, 0, 0, 2, 2]
expect Fraction(Int.max_value()).nearest_int() == Int.max_value()
expect Fraction(Int.max_value()).add(Fraction(1, 2)).nearest_int() is none

test "the nearest Int is the one that the text shows" (a: i16, b: Denominator) {
  expect Fraction(a, b).nearest_int() == Fraction(a, b).to_fixed(0).to_int()
}

test "taking off an Int is like taking off any fraction" (a: Int, b: Denominator, whole: Int) {
  expect Fraction(a, b).sub_int(whole) == Fraction(a, b).sub(Fraction(whole))
}
