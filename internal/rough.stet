// The rough numbers, which are those that no prime up to 13 divides. They're a fifth of all
// numbers.

pub const largest_prime = 13
const primes = [2, 3, 5, 7, 11, largest_prime]
const period = 2 * 3 * 5 * 7 * 11 * largest_prime

// Item x is how many rough numbers there are up to x.
const counts: List<u16> = make_counts()

fn make_counts() -> List<u16> {
  var found: List<u16> = [0]
  for x in 1..=period { found.push(found[x - 1] + u16(x.gcd(period) == 1)) }
  found
}

pub inline fn count_to(n: Int) -> Int {
  require n >= 0

  n / period * counts[period] + counts[n % period]
}

pub inline fn is_rough(n: Int) -> Bool {
  require n >= 1

  counts[(n - 1) % period + 1] != counts[(n - 1) % period]
}

// The Möbius function at the products of those primes. Convolving with that turns all ones into 1
// at the rough numbers and 0 elsewhere.
pub const signed_divisors: List<(Int, Int)> = make_signed_divisors()

fn make_signed_divisors() -> List<(Int, Int)> {
  var found: List<(Int, Int)> = [(1, 1)]
  for prime in primes {
    found.append(found.map(((divisor, sign)) => (divisor * prime, -sign)))
  }

  found.sorted()
}
