type Denominator = Int where 1 <= it <= 12

// Rounds these numerators over one denominator. They have to add up to a whole number.
fn rounded(numerators: [Int], denominator: Int) -> List<Int> {
  expect numerators.sum() % denominator == 0
  round_to_total(numerators.map(n => Fraction(n, denominator)), numerators.sum() / denominator)
}

test "the nearest ticks are kept if they add up" {
  expect rounded([], 1).is_empty()
  expect rounded([44, 10], 3) == [15, 3]
  expect rounded([5, 15], 2) == [2, 8]
  expect rounded([3, 9], 2) == [2, 4]
}

test "otherwise the amounts nearest to a half are rounded the other way" {
  expect rounded([3, 50, 4, 3], 10) == [0, 5, 1, 0]
  expect rounded([7, 50, 6, 7], 10) == [1, 5, 0, 1]
}

test "an amount that's already rounded the right way isn't moved again" {
  expect rounded([15, 4, 4, 4, 3], 10) == [2, 1, 0, 0, 0]
  expect rounded([5, 6, 6, 6, 7], 10) == [0, 0, 1, 1, 1]
}

test "of equals, the first are moved" {
  expect rounded([1, 1, 1, 1], 2) == [1, 1, 0, 0]
  expect rounded([3, 3, 3, 3], 2) == [1, 1, 2, 2]
}

test "amounts that a float can't tell apart are compared exactly" {
  (third, tiny) = (Fraction(1, 3), Fraction(1, Int.max_value()))
  expect round_to_total([third.sub(tiny), third, third.add(tiny)], 1) == [0, 0, 1]
}

test "any amounts keep their total and their order" (drawn: List<u8>, denominator: Denominator) {
  var numerators = drawn.map(n => Int(n))
  numerators.push((-numerators.sum()).floor_mod(denominator))
  wholes = rounded(numerators, denominator)
  expect wholes.size == numerators.size and wholes.sum() * denominator == numerators.sum()
  for at, whole in wholes {
    expect (whole * denominator - numerators[at]).abs() < denominator
    for other in 0..wholes.size {
      if numerators[at] > numerators[other] { expect whole >= wholes[other] }
    }
  }
}
