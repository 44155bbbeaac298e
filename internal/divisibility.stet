// The facts about primes that the proofs need.

import ./definitions { exponent_in, is_prime, least_divisor, rid_of }

pub proof fn is_multiple(times: Int, divisor: Int) {
  require divisor >= 1
  claim times * divisor % divisor == 0, times * divisor / divisor == times
}

pub proof fn divides_on(a: Int, b: Int, c: Int) {
  require a >= 1, b >= 1, b % a == 0, c % b == 0
  claim c % a == 0
}

// Euclid's lemma.
pub proof fn prime_divides_one(prime: Int, a: Int, b: Int) {
  require is_prime(prime), a >= 0, b >= 0, a * b % prime == 0
  decreases a
  claim a % prime == 0 or b % prime == 0

  if a >= prime {
    prime_divides_one(prime, a % prime, b)
  } else if a >= 2 {
    // The prime's remainder by a is smaller than a, isn't 0, and has the same property.
    prove prime % a * b == (b - prime / a * (a * b / prime)) * prime
    prime_divides_one(prime, prime % a, b)
  }
}

pub proof fn takes_apart(n: Int, prime: Int) {
  require n >= 1, prime >= 2
  decreases n
  claim n == rid_of(n, prime) * prime.power(exponent_in(n, prime)), rid_of(n, prime) % prime != 0

  if n % prime == 0 { takes_apart(n / prime, prime) }
}

pub proof fn puts_together(rest: Int, prime: Int, exponent: Int) {
  require rest >= 1, prime >= 2, exponent >= 0, rest % prime != 0
  decreases exponent
  claim exponent_in(rest * prime.power(exponent), prime) == exponent
  claim rid_of(rest * prime.power(exponent), prime) == rest

  if exponent >= 1 { puts_together(rest, prime, exponent - 1) }
}

pub proof fn parts_of_product(a: Int, b: Int, prime: Int) {
  spec rest = rid_of(a, prime) * rid_of(b, prime)
  spec exponent = exponent_in(a, prime) + exponent_in(b, prime)

  require a >= 1, b >= 1, is_prime(prime)

  claim exponent_in(a * b, prime) == exponent, rid_of(a * b, prime) == rest

  takes_apart(a, prime)
  if rest % prime == 0 { prime_divides_one(prime, rid_of(a, prime), rid_of(b, prime)) }
  power_of_sum(prime, exponent_in(a, prime), exponent_in(b, prime))
  puts_together(rest, prime, exponent)
}

pub proof fn other_prime_misses(prime: Int, other: Int, exponent: Int) {
  require is_prime(prime), is_prime(other), prime != other
  decreases exponent
  claim other.power(exponent) % prime != 0

  if exponent >= 1 {
    other_prime_misses(prime, other, exponent - 1)
    if other.power(exponent) % prime == 0 {
      prime_divides_one(prime, other, other.power(exponent - 1))
    }
  }
}

pub proof fn least_is_prime(n: Int) {
  require n >= 2
  claim is_prime(least_divisor(n, 2))
}

pub proof fn parts_of_power(prime: Int, exponent: Int) {
  spec n = prime.power(exponent)

  require is_prime(prime), exponent >= 0

  claim exponent_in(n, prime) == exponent, rid_of(n, prime) == 1
  claim if exponent >= 1 { n >= 2 and least_divisor(n, 2) == prime }

  puts_together(1, prime, exponent)
  if exponent >= 1 {
    if least_divisor(n, 2) != prime { other_prime_misses(least_divisor(n, 2), prime, exponent) }
  }
}

// Taking out one prime leaves another's exponent alone.
pub proof fn primes_are_apart(n: Int, p: Int, q: Int) {
  require n >= 1, is_prime(p), is_prime(q), p != q
  claim exponent_in(rid_of(n, p), q) == exponent_in(n, q)
  claim rid_of(n, q) == rid_of(rid_of(n, p), q) * p.power(exponent_in(n, p))

  takes_apart(n, p)
  other_prime_misses(q, p, exponent_in(n, p))
  parts_of_product(rid_of(n, p), p.power(exponent_in(n, p)), q)
}
