// The facts about primes that the proofs need.

import ./definitions { exponent_in, is_prime, rid_of }

pub proof fn is_multiple(times: Int, divisor: Int) {
  require divisor >= 1
  claim times * divisor % divisor == 0, times * divisor / divisor == times
}

pub proof fn divides_on(a: Int, b: Int, c: Int) {
  require a >= 1, b >= 1, b % a == 0, c % b == 0
  claim c % a == 0

  prove c == c / b * (b / a) * a

  is_multiple(c / b * (b / a), a)
}

// Euclid's lemma.
pub proof fn prime_divides_one(prime: Int, a: Int, b: Int) {
  require is_prime(prime), a >= 0, b >= 0, a * b % prime == 0
  decreases a
  claim a % prime == 0 or b % prime == 0

  if a >= prime {
    prove a % prime * b == (a * b / prime - a / prime * b) * prime
    is_multiple(a * b / prime - a / prime * b, prime)
    prime_divides_one(prime, a % prime, b)
  } else if a >= 2 {
    prove prime % a != 0
    prove prime % a * b == (b - prime / a * (a * b / prime)) * prime
    is_multiple(b - prime / a * (a * b / prime), prime)
    prime_divides_one(prime, prime % a, b)
  }
}

pub proof fn takes_apart(n: Int, prime: Int) {
  require n >= 1, prime >= 2
  decreases n
  claim n == rid_of(n, prime) * prime.power(exponent_in(n, prime)), rid_of(n, prime) % prime != 0

  if n % prime == 0 { takes_apart(n / prime, prime) }
}

pub proof fn puts_together(rest: Int, prime: Int, exponent: Int) {
  require rest >= 1, prime >= 2, exponent >= 0, rest % prime != 0
  decreases exponent
  claim exponent_in(rest * prime.power(exponent), prime) == exponent
  claim rid_of(rest * prime.power(exponent), prime) == rest

  if exponent >= 1 {
    puts_together(rest, prime, exponent - 1)
    prove rest * prime.power(exponent) == rest * prime.power(exponent - 1) * prime
    is_multiple(rest * prime.power(exponent - 1), prime)
  }
}

pub proof fn parts_of_product(a: Int, b: Int, prime: Int) {
  spec rest = rid_of(a, prime) * rid_of(b, prime)
  spec exponent = exponent_in(a, prime) + exponent_in(b, prime)

  require a >= 1, b >= 1, is_prime(prime)

  claim exponent_in(a * b, prime) == exponent, rid_of(a * b, prime) == rest

  takes_apart(a, prime)
  takes_apart(b, prime)
  if rest % prime == 0 { prime_divides_one(prime, rid_of(a, prime), rid_of(b, prime)) }
  power_of_sum(prime, exponent_in(a, prime), exponent_in(b, prime))
  prove a * b == rest * prime.power(exponent)
  puts_together(rest, prime, exponent)
}

pub proof fn other_prime_misses(prime: Int, other: Int, exponent: Int) {
  require is_prime(prime), is_prime(other), prime != other
  decreases exponent
  claim other.power(exponent) % prime != 0

  if exponent >= 1 {
    other_prime_misses(prime, other, exponent - 1)
    prove other % prime != 0
    if other.power(exponent) % prime == 0 {
      prime_divides_one(prime, other, other.power(exponent - 1))
    }
  }
}
