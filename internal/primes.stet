// Splits any positive Int into primes.

import masks
import ./curves
import ./montgomery { Modulus }
import ./number { Number }
import ./primality

// Trial division tries the odd primes in groups. A group has a run of primes in each vector lane.
const group_count = 9
const lanes = 32
const run_size = 16

pub data PrimePower { prime: Int, exponent: Int } where prime >= 2, exponent >= 1

// Multiplying by an odd prime's inverse modulo 2^64 takes its multiples to their quotients, and so
// every other number to something larger than any quotient.
data Group {
  inverses: [[u64; lanes]; run_size],
  // The largest quotient of a u64 by the first prime of each run.
  bounds: [u64; lanes],
  primes: [[u16; run_size]; lanes],
}

const groups: List<Group> = make_groups()

// Each prime up to this has been tried.
const trial_limit = Int(groups[group_count - 1].primes[lanes - 1][run_size - 1])

fn make_groups() -> List<Group> {
  odd_primes = up_to(1 << 16)[1..].list()
  List.filled_by(group_count, i => {
    var inverses = [[u64(0); lanes]; run_size], primes = [[u16(0); run_size]; lanes]
    for k, run in odd_primes.chunk(i, lanes * run_size).chunks(run_size) {
      for j, prime in run {
        (inverses[j][k], primes[k][j]) = (montgomery.inverse_of_odd(prime), u16(prime))
      }
    }

    var bounds = [u64(0); lanes]
    for k, run in primes { bounds[k] = u64.max_value() / run[0] }
    Group { inverses, bounds, primes }
  })
}

// The sieve of Eratosthenes.
pub fn up_to(limit: Int) -> List<Int> {
  var is_composite = List.filled(limit + 1, false), found = List<Int>()
  for n in 2..limit + 1 {
    if is_composite[n] { continue }
    found.push(n)
    for k in n..limit / n + 1 { is_composite[k * n] = true }
  }

  found
}

// Returns the prime powers whose product is n, smallest prime first.
pub fn factorize(n: Int) -> List<PrimePower> {
  require n >= 1

  var parts = List<PrimePower>()
  parts.reserve(8)
  twos = n.trailing_zeros()
  if twos > 0 { parts.push(PrimePower { prime: 2, exponent: twos }) }
  rest = remove_small_primes(u64(n >> twos), edit parts)
  if rest > 1 { add_large_primes(Int(rest), edit parts) }
  parts
}

// Adds the small odd primes of n to `parts`. What it returns is 1, a prime, or a product of primes
// above the trial limit.
simd fn remove_small_primes(n: u64, edit parts: List<PrimePower>) -> u64 {
  var rest = n
  for group in groups {
    if rest < u64(group.primes[0][0]) * u64(group.primes[0][0]) { break }

    // Few runs have a divisor, and one comparison rules out most of the others.
    var least = [u64.max_value(); lanes]
    for row in group.inverses {
      for k in 0..lanes { least[k] = min(least[k], rest *% row[k]) }
    }

    var runs = u64(masks.bitmask_x32(k => least[k] <= group.bounds[k]))
    while runs != 0 {
      k = masks.first_set_bit(runs)
      for j, prime in group.primes[k] {
        // The quotient is a true one if multiplying it back doesn't overflow.
        inverse = group.inverses[j][k]
        var exponent = 0
        while (rest *% inverse).mul_high(prime) == 0 {
          (rest, exponent) = (rest *% inverse, exponent + 1)
        }

        if exponent > 0 { parts.push(PrimePower { prime, exponent }) }
      }

      runs = masks.clear_first_set_bit(runs)
    }
  }

  rest
}

// Adds the primes of a number that trial division has left.
// allow(may-not-terminate): an Int has at most four such primes, and each call splits some off.
fn add_large_primes(n: Int, edit parts: List<PrimePower>) {
  if n > trial_limit * trial_limit and find_divisor(n) is some(divisor) {
    add_large_primes(divisor, edit parts)
    add_large_primes(n / divisor, edit parts)
    return
  }

  at = parts.partition_point(part => part.prime < n)
  if at < parts.size and parts[at].prime == n {
    parts[at] = PrimePower { prime: n, exponent: parts[at].exponent + 1 }
  } else {
    parts.insert(at, PrimePower { prime: n, exponent: 1 })
  }
}

// Returns the product of `value` over the prime powers that make up n.
pub fn multiply_over(n: Int, value: fn(PrimePower) -> Number) -> Number {
  require n >= 1

  var product = Number(1)
  for part in factorize(n) { product = product.mul(value(part)) }
  product
}

// Returns a divisor of n other than 1 and itself, or none if it's prime.
fn find_divisor(n: Int) -> Int? {
  // Rounding can't move a whole root by as much as a half.
  root = (F64(n).sqrt() + 0.5).to_int() else panic("an Int's root is an Int")
  if i128(root) * root == n { return root }
  modulus = Modulus.new(n)
  if primality.is_prime(modulus) { return none }
  if curves.find_divisor(modulus) is some(divisor) { return divisor }

  var shift = 1
  loop {
    // A long batch is faster, but may meet all of n's primes at once.
    for batch in [128, 1] {
      divisor = pollard_rho(modulus, shift, batch)
      if divisor != n { return divisor }
    }

    shift += 1
  }
}

// Follows `x * x + shift` until it repeats modulo a divisor of n, and returns that divisor, which
// may be n itself. It looks for one after each `batch` steps. This is Brent's version.
fn pollard_rho(modulus: Modulus, shift: Int, batch: Int) -> Int {
  var x = 2, gaps = 1, batches = 1
  loop {
    mark = x
    for _ in 0..batches {
      for _ in 0..batch {
        x = modulus.add(modulus.mul(x, x), shift)
        gaps = modulus.mul(gaps, modulus.sub(x, mark))
      }

      divisor = gaps.gcd(modulus.n)
      if divisor != 1 { return divisor }
    }

    batches *= 2
  }
}
