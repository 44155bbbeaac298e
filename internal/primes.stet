// Splits any positive Int into primes.

part primes_proofs

import masks
import ./curves
import ./definitions { is_prime }
import ./montgomery { Modulus }
import ./primality

// Trial division tries the odd primes in groups. A group has a run of primes in each vector lane.
const group_count = 9
const lanes = 32
const run_size = 16

pub data PrimePower { prime: Int, exponent: Int } where prime >= 2, exponent >= 1

// The number that these are the parts of.
pub spec fn multiplied(parts: [PrimePower]) -> Int {
  claim result >= 1, (result == 1) == parts.is_empty()

  last = parts.last() else return 1
  multiplied(parts[..parts.size - 1]) * last.prime.power(last.exponent)
}

// Whether the parts' primes really are primes, and all different.
pub spec fn are_primes(parts: [PrimePower]) -> Bool {
  every i in 0..parts.size {
    is_prime(parts[i].prime) and every j in 0..i { parts[j].prime != parts[i].prime }
  }
}

// What the claims on single values take for granted. It rests on the Baillie-PSW test.
pub spec fn factors_are_primes() -> Bool {
  every n: Int {
    if n >= 1 and factorize(n) returns parts { are_primes(parts) }
  }
}

// Multiplying by an odd prime's inverse modulo 2^64 takes its multiples to their quotients, and so
// every other number to something larger than any quotient.
data Group {
  inverses: [[u64; lanes]; run_size],
  // The largest quotient of a u64 by the first prime of each run.
  bounds: [u64; lanes],
  primes: [[u16; run_size]; lanes],
}
  where every k in 0..lanes {
    every j in 0..run_size {
      inverses[j][k] *% u64(primes[k][j]) == 1 and bounds[k] >= u64.max_value() / primes[k][j]
    }
  }

const groups: List<Group> = make_groups()

// Each prime up to this has been tried.
const trial_limit = Int(groups[group_count - 1].primes[lanes - 1][run_size - 1])

fn make_groups() -> List<Group> {
  odd_primes = up_to(1 << 16)[1..].list()
  List.filled_by(group_count, i => {
    var inverses = [[u64(0); lanes]; run_size], primes = [[u16(0); run_size]; lanes]
    for k, run in odd_primes.chunk(i, lanes * run_size).chunks(run_size) {
      for j, prime in run {
        (inverses[j][k], primes[k][j]) = (montgomery.inverse_of_odd(prime), u16(prime))
      }
    }

    var bounds = [u64(0); lanes]
    for k, run in primes { bounds[k] = u64.max_value() / run[0] }
    Group { inverses, bounds, primes }
  })
}

// The sieve of Eratosthenes.
pub fn up_to(limit: Int) -> List<Int> {
  var is_composite = List.filled(limit + 1, false), found = List<Int>()
  for n in 2..limit + 1 {
    if is_composite[n] { continue }
    found.push(n)
    for k in n..limit / n + 1 { is_composite[k * n] = true }
  }

  found
}

// Returns the prime powers whose product is n, smallest prime first.
pub fn factorize(n: Int) -> List<PrimePower> {
  require n >= 1
  claim multiplied(result) == n

  var parts = List<PrimePower>()
  parts.reserve(8)
  twos = n.trailing_zeros()
  proof shift_is_power(twos)
  prove (n >> twos) * (1 << twos) == n
  if twos > 0 { parts.push(PrimePower { prime: 2, exponent: twos }) }
  rest = remove_small_primes(u64(n >> twos), edit parts)
  if rest > 1 { add_large_primes(Int(rest), edit parts) }
  parts
}

// Adds the small odd primes of n to `parts`. What it returns is 1, a prime, or a product of primes
// above the trial limit.
simd fn remove_small_primes(n: u64, edit parts: List<PrimePower>) -> u64 {
  claim multiplied(parts) * result == multiplied(old parts) * n

  var rest = n
  for group in groups {
    if rest < u64(group.primes[0][0]) * u64(group.primes[0][0]) { break }

    // Few runs have a divisor, and one comparison rules out most of the others.
    least = group.least_quotients(rest)
    var runs = u64(masks.bitmask_x32(k => least[k] <= group.bounds[k]))
    while runs != 0 {
      k = masks.first_set_bit(runs)
      for j, prime in group.primes[k] {
        rest = remove_prime(rest, prime, group.inverses[j][k], edit parts)
      }

      runs = masks.clear_first_set_bit(runs)
    }
  }

  rest
}

inline fn Group.least_quotients(self, n: u64) -> [u64; lanes] {
  // No run that has a divisor is ruled out.
  claim every k in 0..lanes {
    every j in 0..run_size {
      if @primes[k][j] > 0 and n % @primes[k][j] == 0 { result[k] <= @bounds[k] }
    }
  }

  var least = [u64.max_value(); lanes]
  for at, row in @inverses {
    invariant every k in 0..lanes {
      every j in 0..at { least[k] <= n *% @inverses[j][k] }
    }

    for k in 0..lanes { least[k] = min(least[k], n *% row[k]) }
  }

  prove every k in 0..lanes {
    every j in 0..run_size {
      if @primes[k][j] > 0 and n % @primes[k][j] == 0 { least[k] <= @bounds[k] }
    }
  } by {
    inverse_divides(n, @primes[k][j], @inverses[j][k])
  }

  least
}

// Returns what's left of n without this prime, and adds the power that it took out to `parts`.
inline fn remove_prime(n: u64, prime: u16, inverse: u64, edit parts: List<PrimePower>) -> u64 {
  proved require inverse *% u64(prime) == 1
  claim multiplied(parts) * result == multiplied(old parts) * n
  claim prime > 0 and result % prime != 0

  // The quotient is a true one if multiplying it back doesn't overflow.
  var rest = n, exponent = 0
  while (rest *% inverse).mul_high(prime) == 0 {
    invariant exponent >= 0 and Int(prime).power(exponent) * rest == n

    proof inverse_divides(rest, prime, inverse)
    (rest, exponent) = (rest *% inverse, exponent + 1)
  }

  proof inverse_divides(rest, prime, inverse)
  if exponent > 0 { parts.push(PrimePower { prime, exponent }) }
  rest
}

// Adds the primes of a number that trial division has left.
// allow(may-not-terminate): an Int has at most four such primes, and each call splits some off.
fn add_large_primes(n: Int, edit parts: List<PrimePower>) {
  claim multiplied(parts) == multiplied(old parts) * n

  if n > trial_limit * trial_limit and find_divisor(n) is some(divisor) {
    add_large_primes(divisor, edit parts)
    add_large_primes(n / divisor, edit parts)
    return
  }

  at = parts.partition_point(part => part.prime < n)
  if at < parts.size and parts[at].prime == n {
    proof part_between(parts[..at], parts[at], parts[at + 1..])
    parts[at] = PrimePower { prime: n, exponent: parts[at].exponent + 1 }
    proof part_between((old parts)[..at], parts[at], (old parts)[at + 1..])
  } else {
    parts.insert(at, PrimePower { prime: n, exponent: 1 })
    proof part_between((old parts)[..at], parts[at], (old parts)[at..])
  }
}

// Returns a divisor of n other than 1 and itself, or none if it's prime.
fn find_divisor(n: Int) -> Int? {
  proved require n > 1
  claim if result is some(divisor) { 1 < divisor < n and n % divisor == 0 }

  root = n.isqrt()
  if root * root == n { return root }
  modulus = Modulus.new(n)
  if primality.is_prime(modulus) { return none }
  if curves.find_divisor(modulus) is some(divisor) { return divisor }

  var shift = 1
  loop {
    // A long batch is faster, but may meet all of n's primes at once.
    for batch in [128, 1] {
      divisor = pollard_rho(modulus, shift, batch)
      if divisor != n { return divisor }
    }

    shift += 1
  }
}

// Follows `x * x + shift` until it repeats modulo a divisor of n, and returns that divisor, which
// may be n itself. It looks for one after each `batch` steps. This is Brent's version.
fn pollard_rho(modulus: Modulus, shift: Int, batch: Int) -> Int {
  claim result > 1 and modulus.n % result == 0

  var x = 2, gaps = 1, batches = 1
  loop {
    mark = x
    for _ in 0..batches {
      for _ in 0..batch {
        x = modulus.add(modulus.mul(x, x), shift)
        gaps = modulus.mul(gaps, modulus.sub(x, mark))
      }

      divisor = gaps.gcd(modulus.n)
      if divisor != 1 { return divisor }
    }

    batches *= 2
  }
}
