import big { Nat }
import random

fn random_integer(edit rng: random.Rng, words: Size) -> Integer {
  // Runs of ones and zeros put a number right at the edge of what its leading bits allow.
  limbs =
    List.filled_by(words, _ => [u64(0), u64.max_value(), u64(rng.below(1 << 56))][rng.below(3)])
  Nat.from_limbs(limbs).to_integer().add_int(1)
}

test "quotients compare as their cross products do, however near they are" (seed: u32) {
  var rng = random.new(seed)
  for _ in 0..50 {
    most_words = 1 << rng.below(10)
    a = random_integer(edit rng, rng.below(most_words)).mul_int(rng.below(6) - 1)
    b = random_integer(edit rng, rng.below(most_words))
    factor = random_integer(edit rng, rng.below(4))
    c = a.mul(factor).add(random_integer(edit rng, rng.below(most_words)).mul_int(rng.below(3) - 1))
    d = b.mul(factor)
    expect compare_quotients(a, b, c, d) == a.mul(d).compare(c.mul(b))
  }
}
