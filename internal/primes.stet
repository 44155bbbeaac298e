// Splits any positive Int into primes.

import ./number { Number }

// No composite below 2^64 passes the Miller-Rabin test for all of these (Sorenson and Webster).
const witnesses = [2, 3, 5, 7, 11, 13, 17, 19, 23, 29, 31, 37]

// Trial division finds the primes below this sooner than Pollard's method would.
const trial_limit = 256

pub data PrimePower { prime: Int, exponent: Int } where prime >= 2, exponent >= 1

// Returns the prime powers whose product is n, smallest prime first.
pub fn factorize(n: Int) -> List<PrimePower> {
  require n >= 1

  var primes = List<Int>(), rest = n
  for d in 2..trial_limit {
    if d * d > rest { break }
    while rest % d == 0 {
      primes.push(d)
      rest /= d
    }
  }

  var pending: List<Int> = if rest > 1 { [rest] } else { [] }
  while pending.pop() is some(part) {
    if part < trial_limit * trial_limit or is_prime(part) {
      primes.push(part)
    } else {
      divisor = find_divisor(part)
      pending.extend([divisor, part / divisor])
    }
  }

  primes.sort()
  primes.chunks_by(prime => prime).map(run => PrimePower { prime: run[0], exponent: run.size })
}

// Returns the product of `value` over the prime powers that make up n.
pub fn multiply_over(n: Int, value: fn(PrimePower) -> Number) -> Number {
  require n >= 1

  var product = Number(1)
  for part in factorize(n) { product = product.mul(value(part)) }
  product
}

// The Miller-Rabin test.
fn is_prime(n: Int) -> Bool {
  require n > trial_limit

  twos = (n - 1).trailing_zeros()
  witnesses.all(witness => {
    var x = pow_mod(witness, (n - 1) >> twos, n)
    if x == 1 { return true }
    for _ in 0..twos {
      if x == n - 1 { return true }
      x = mul_mod(x, x, n)
    }

    false
  })
}

// Returns a divisor of a composite number, other than 1 and itself.
fn find_divisor(n: Int) -> Int {
  var shift = 1
  loop {
    // A long batch is faster, but may meet all of n's primes at once.
    for batch in [64, 1] {
      divisor = pollard_rho(n, shift, batch)
      if divisor != n { return divisor }
    }

    shift += 1
  }
}

// Follows `x * x + shift` until it repeats modulo a divisor of n, and returns that divisor, which
// may be n itself. It looks for one after each `batch` steps.
fn pollard_rho(n: Int, shift: Int, batch: Int) -> Int {
  var slow = 2, fast = 2, gaps = 1
  loop {
    for _ in 0..batch {
      slow = rho_step(slow, shift, n)
      fast = rho_step(rho_step(fast, shift, n), shift, n)
      gaps = mul_mod(gaps, (slow - fast).abs(), n)
    }

    divisor = gaps.gcd(n)
    if divisor != 1 { return divisor }
  }
}

fn rho_step(x: Int, shift: Int, modulus: Int) -> Int { Int((i128(x) * x + shift) % modulus) }

fn mul_mod(a: Int, b: Int, modulus: Int) -> Int { Int(i128(a) * b % modulus) }

fn pow_mod(base: Int, exponent: Int, modulus: Int) -> Int {
  var power = 1
  for bit in reverse 0..exponent.bit_width() {
    power = mul_mod(power, power, modulus)
    if (exponent >> bit) & 1 == 1 { power = mul_mod(power, base, modulus) }
  }

  power
}
