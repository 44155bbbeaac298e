fn with_repeats(n: Int) -> List<Int> {
  factorize(n).flat_map(part => List.filled(part.exponent, part.prime))
}

fn by_trial_division(n: Int) -> List<Int> {
  var primes = List<Int>(), rest = n, d = 2
  while d * d <= rest {
    if rest % d == 0 {
      primes.push(d)
      rest /= d
    } else {
      d += 1
    }
  }

  if rest > 1 { primes.push(rest) }
  primes
}

test "small numbers agree with trial division, on both sides of its limit" {
  for n in 1..70_000 { expect with_repeats(n) == by_trial_division(n) }
}

test "a product has the primes of both its parts" (a: u32, b: u32) {
  (x, y) = (Int(a) / 2 + 1, Int(b) / 2 + 1)
  expect with_repeats(x * y) == (by_trial_division(x) + by_trial_division(y)).sorted()
}

test "products of primes just past the limit of trial division are split" {
  primes = List.filled_by(200, i => trial_limit + i).filter(n => by_trial_division(n).size == 1)
  for p in primes {
    for q in primes {
      expect with_repeats(p * q) == [min(p, q), max(p, q)]
      expect with_repeats(p * p * q * q * q) == [p, p, q, q, q].sorted()
    }
  }
}

test "the hardest Ints are split" {
  expect with_repeats(Int.max_value()) == [7, 7, 73, 127, 337, 92_737, 649_657]
  expect factorize(1 << 62) == [PrimePower { prime: 2, exponent: 62 }]

  // The largest prime, the largest square of a prime, and a product of two primes of that size.
  expect with_repeats(Int.max_value() - 24) == [Int.max_value() - 24]
  expect with_repeats(3_037_000_493 * 3_037_000_493) == [3_037_000_493, 3_037_000_493]
  expect with_repeats(3_037_000_453 * 3_037_000_493) == [3_037_000_453, 3_037_000_493]

  // This passes for a prime with every witness but the last.
  expect with_repeats(3_825_123_056_546_413_051) == [149_491, 747_451, 34_233_211]
}
