// Lists a multiplicative function's values from its values at prime powers, in about `n log log n`
// steps. It works on a block at a time, so it needs memory only for about the square root of n.

import ./number { Number }
import ./primes { PrimePower }

// Blocks of this size fit in a processor's second-level cache.
const cached_block_size = 1 << 14

// A prime, and the function's values at its powers from 0 up.
type Series { prime: Int, values: List<Number> }

pub type Sieve { limit: Int, small_primes: List<Series> }

// Prepares to find the values up to `limit`. `at_powers` returns the values at a prime's powers,
// from 0 up to the exponent that it's given.
pub fn Sieve.new(limit: Int, at_powers: fn(PrimePower) -> List<Number>) -> Sieve {
  require limit >= 0

  small_primes = primes.up_to(limit.isqrt()).map(prime => {
    var exponent = 1, power = prime
    while power <= limit / prime { (exponent, power) = (exponent + 1, power * prime) }
    Series { prime, values: at_powers(PrimePower { prime, exponent }) }
  })

  Sieve { limit, small_primes }
}

// Calls `visit` with each value from 1 to the limit, in order. `at_prime` gives the value at a
// prime that's above the limit's square root, of which a number has at most one.
pub fn Sieve.each(self, at_prime: fn(Int) -> Number, visit: fn(Number)) {
  var done = 0
  while done < @limit {
    // Each block looks at every small prime, so it mustn't be short beside their list.
    size = min(max(cached_block_size, 4 * @small_primes.size), @limit - done)
    var values = List.filled(size, Number(1)), found = List.filled(size, 1)
    for series in @small_primes { series.apply(done, edit values, edit found) }
    for i, value in values {
      rest = (done + i + 1) / found[i]
      visit(if rest == 1 or value.is_zero() { value } else { value.mul(at_prime(rest)) })
    }

    done += size
  }
}

// For each multiple of the prime in the block that follows `done`, multiplies `found` by the
// prime's power in that number, and `values` by the value at that power.
fn Series.apply(self, done: Int, edit values: [Number], edit found: [Int]) {
  require values.size == found.size

  var power = 1
  for value in @values[1..] {
    power *= @prime

    // Every prime-th multiple of this power belongs to a higher one.
    var at = power - 1 - done % power, until_higher = @prime - 1 - done / power % @prime
    while at < values.size {
      if until_higher == 0 {
        until_higher = @prime
      } else {
        values[at] = values[at].mul(value)
        found[at] *= power
      }

      until_higher -= 1
      at += power
    }
  }
}
