import random

fn with_repeats(n: Int) -> List<Int> {
  factorize(n).flat_map(part => List.filled(part.exponent, part.prime))
}

fn by_trial_division(n: Int) -> List<Int> {
  var primes = List<Int>(), rest = n, d = 2
  while d * d <= rest {
    if rest % d == 0 {
      primes.push(d)
      rest /= d
    } else {
      d += 1
    }
  }

  if rest > 1 { primes.push(rest) }
  primes
}

test "small numbers agree with plain trial division, on both sides of its limit" {
  for n in 1..70_000 { expect with_repeats(n) == by_trial_division(n) }
}

test "a product has the primes of both its parts" (a: u32, b: u32) {
  (x, y) = (Int(a) / 2 + 1, Int(b) / 2 + 1)
  expect with_repeats(x * y) == (by_trial_division(x) + by_trial_division(y)).sorted()
}

fn primes_from(first: Int, span: Size) -> List<Int> {
  List.filled_by(span, i => first + i).filter(n => by_trial_division(n).size == 1)
}

test "products of primes around the limit of trial division are split" {
  primes = primes_from(trial_limit - 50, 200)
  for p in primes {
    for q in primes {
      expect with_repeats(p * q) == [min(p, q), max(p, q)]
      expect with_repeats(p * p * q) == [p, p, q].sorted()
      expect with_repeats(p * p * q * q) == [p, p, q, q].sorted()
    }
  }
}

test "two primes of any size are split" {
  (p, q) =
    (primes_from(1 << each(17, 21, 25, 29), 60)[0], primes_from(1 << each(20, 31, 33), 60)[0])
  expect with_repeats(p * q) == [min(p, q), max(p, q)]
}

test "the curves find a divisor without help, in both kinds of arithmetic" {
  q = primes_from(1 << each(20, 27, 28, 33, 38), 60)[0]
  for p in primes_from(1 << 22, 300) {
    divisor = curves.find_divisor(Modulus.new(p * q))
    expect divisor == p or divisor == q
  }
}

test "the test for primes agrees with trial division" {
  first = each(65_537, 1_000_001, 4_294_966_001)
  for n in first..first + 3000 by 2 {
    if n.isqrt().pow(2) == n { continue }
    expect primality.is_prime(Modulus.new(n)) == (by_trial_division(n).size == 1)
  }
}

test "composites that pass either half of the test for primes fail the other" {
  strong_to_base_two = [74_665, 80_581, 85_489, 88_357, 90_751, 3_215_031_751, 2_152_302_898_747]
  extra_strong_lucas = [72_389, 73_919, 75_077, 100_127, 113_573, 125_249, 137_549]
  for n in strong_to_base_two.list() + extra_strong_lucas.list() {
    expect not primality.is_prime(Modulus.new(n))
  }
}

test "high powers of primes are split" {
  primes = primes_from(256, 200)
  for p in primes {
    for q in primes {
      expect with_repeats(p * q) == [min(p, q), max(p, q)]
      expect with_repeats(p * p * q * q * q) == [p, p, q, q, q].sorted()
    }
  }
}

test "the hardest Ints are split" {
  expect with_repeats(Int.max_value()) == [7, 7, 73, 127, 337, 92_737, 649_657]
  expect factorize(1 << 62) == [PrimePower { prime: 2, exponent: 62 }]

  // The largest prime, the largest square of a prime, and a product of two primes of that size.
  expect with_repeats(Int.max_value() - 24) == [Int.max_value() - 24]
  expect with_repeats(3_037_000_493 * 3_037_000_493) == [3_037_000_493, 3_037_000_493]
  expect with_repeats(3_037_000_453 * 3_037_000_493) == [3_037_000_453, 3_037_000_493]

  // This passes the strong test for primes to each of the first eleven prime bases.
  expect with_repeats(3_825_123_056_546_413_051) == [149_491, 747_451, 34_233_211]
}

// Miller and Rabin's test to the first twelve primes, which no composite below 3 × 10^23 passes.
// It shares nothing with the package's own test.
fn passes_every_base(n: Int) -> Bool {
  bases = [2, 3, 5, 7, 11, 13, 17, 19, 23, 29, 31, 37]
  if n < 2 or bases.any(base => n % base == 0) { return bases.has(n) }
  twos = (n - 1).trailing_zeros()
  bases.all(base => {
    var x = i128(1)
    for bit in reverse twos..63 {
      x = x * x % n
      if ((n - 1) >> bit) & 1 == 1 { x = x * base % n }
    }

    if x == 1 { return true }
    for _ in 0..twos {
      if x == n - 1 { return true }
      x = x * x % n
    }

    false
  })
}

// The claims on single values take this for granted.
fn expect_primes(n: Int) {
  parts = factorize(n)
  expect parts.all(part => passes_every_base(part.prime))
  expect every i in 1..parts.size { parts[i - 1].prime < parts[i].prime }
}

test "the factors of numbers of every size are different primes" (seed: u64) {
  var rng = random.new(seed)
  for bits in 20..63 { expect_primes((1 << bits) + rng.below(1 << bits)) }
}

test "trial division finds each of its primes, alone or beside another" {
  primes = up_to(trial_limit + 100)
  for i in 1..primes.size {
    (p, q) = (primes[i - 1], primes[i])
    expect with_repeats(p * p) == [p, p] and with_repeats(p * q) == [p, q]

    // The largest multiple has the largest quotient that a run's bound has to let through.
    expect factorize(Int.max_value() / p * p).any(part => part.prime == p)
    expect_primes(Int.max_value() / p * p)
  }
}

test "large composites that are built to look prime are split" {
  // Many a `p * (2 * p - 1)` passes the strong test to base 2, and many a `p * (p + 2)` passes
  // Lucas's.
  first = each(trial_limit, 1 << 26, 2_147_400_000)
  for p in first..first + 20_000 {
    for q in [2 * p - 1, p + 2] {
      if p % 2 == 1 and p % 3 != 0 and passes_every_base(p) and passes_every_base(q) {
        expect with_repeats(p * q) == [p, q]
      }
    }
  }
}
