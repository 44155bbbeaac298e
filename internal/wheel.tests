import ./primes

fn between(low: Int, high: Int) -> List<Int> {
  limit = max(high.isqrt(), largest_in_pattern)
  var found = List<Int>()
  each_prime(low, high, primes.up_to(limit), limit, prime => found.push(prime))
  found
}

test "any short range agrees with the plain sieve" (low: u16, size: u8) {
  high = Int(low) + size
  expect between(low, high) == primes.up_to(high).filter(prime => prime > low)
}

test "a range of several segments agrees with the plain sieve" {
  expect between(0, 2_100_000) == primes.up_to(2_100_000)
}

test "a range far out agrees with factoring" {
  low = 20_000_000_000
  is_prime = List.filled_by(1000, i => primes.factorize(low + 1 + i)[0].prime == low + 1 + i)
  expect between(low, low + 1000)
    == List.filled_by(1000, i => low + 1 + i).filter(n => is_prime[n - low - 1])
}
