// The Baillie-PSW test, which has been checked against every composite below 2^64 that could pass
// its first half (Feitsma and Galway's list).

import ./montgomery { Modulus }

// Whether n is prime. It mustn't be a square.
pub fn is_prime(modulus: Modulus) -> Bool {
  require modulus.n > 1 << 16, modulus.n < Int.max_value()

  n = modulus.n
  one = modulus.one()
  two = modulus.add(one, one)

  // The Lucas sequence is V(0) = 2, V(1) = p and V(k + 1) = p * V(k) - V(k - 1), for the first p
  // from 3 that makes p² - 4 no square modulo n.
  var p = modulus.add(two, one), plain_p = 3
  while jacobi(plain_p * plain_p - 4, n) != -1 { (p, plain_p) = (modulus.add(p, one), plain_p + 1) }

  // Both halves of the test climb through the bits of an odd part. Each step waits for the one
  // before, so they're done side by side.
  (twos_below, twos_above) = ((n - 1).trailing_zeros(), (n + 1).trailing_zeros())
  (below, above) = ((n - 1) >> twos_below, (n + 1) >> twos_above)
  var power = one, v = two, v_next = p
  for bit in reverse 0..max(below, above).bit_width() {
    square = modulus.mul(power, power)
    power = modulus.add(square, square & -((below >> bit) & 1))

    is_set = -((above >> bit) & 1)
    half = v ^ ((v ^ v_next) & is_set)
    even = modulus.sub(modulus.mul(half, half), two)
    odd = modulus.sub(modulus.mul(v, v_next), p)
    exchange = (even ^ odd) & is_set
    (v, v_next) = (even ^ exchange, odd ^ exchange)
  }

  // The strong test to base 2.
  if power != one and not reaches(power, n - one, twos_below, x => modulus.mul(x, x)) {
    return false
  }

  // The extra strong Lucas test.
  (v == two and v_next == p)
    or (v == n - two and v_next == n - p)
    or reaches(v, 0, twos_above - 1, x => modulus.sub(modulus.mul(x, x), two))
}

// Whether `goal` is among the first `count` of `start`, `step(start)` and so on.
fn reaches(start: Int, goal: Int, count: Int, step: fn(Int) -> Int) -> Bool {
  var x = start
  for _ in 0..count {
    if x == goal { return true }
    x = step(x)
  }

  false
}

// The Jacobi symbol, for an odd n.
fn jacobi(a: Int, n: Int) -> Int {
  var top = a, bottom = n, sign = 1
  while top != 0 {
    twos = top.trailing_zeros()
    top >>= twos
    if twos & 1 == 1 and (bottom & 7) is 3 | 5 { sign = -sign }
    if top & bottom & 3 == 3 { sign = -sign }
    (top, bottom) = (bottom % top, top)
  }

  if bottom == 1 { sign } else { 0 }
}
