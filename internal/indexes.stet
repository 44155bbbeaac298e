// What the indexes in divisors.stet stand for, and why adding them multiplies the divisors.

import ./definitions { exponent_in, is_prime, rid_of }
import ./divisibility { is_multiple, parts_of_product, puts_together, takes_apart }
import ./primes { PrimePower, are_primes, multiplied }

pub spec fn count_of(parts: [PrimePower]) -> Int {
  claim result >= 1

  last = parts.last() else return 1
  count_of(parts[..parts.size - 1]) * (last.exponent + 1)
}

// The divisor at an index.
pub spec fn point(parts: [PrimePower], index: Int) -> Int {
  claim result >= 1

  last = parts.last() else return 1
  rest = parts[..parts.size - 1]
  point(rest, index % count_of(rest)) * last.prime.power(index / count_of(rest))
}

// The index of a divisor.
pub spec fn index_of(parts: [PrimePower], divisor: Int) -> Int {
  claim result >= 0

  last = parts.last() else return 0
  rest = parts[..parts.size - 1]
  index_of(rest, rid_of(divisor, last.prime)) + exponent_in(divisor, last.prime) * count_of(rest)
}

// How many more times the last prime could go into the divisor at `a`.
pub spec fn spare_of(parts: [PrimePower], a: Int) -> Int {
  claim result >= 0

  last = parts.last() else return 0
  last.exponent - a / count_of(parts[..parts.size - 1]) % (last.exponent + 1)
}

// Whether the two indexes add up with no carry.
pub spec fn fit(parts: [PrimePower], a: Int, b: Int) -> Bool {
  if parts.is_empty() { return b == 0 }
  rest = parts[..parts.size - 1]
  b >= 0 and b / count_of(rest) <= spare_of(parts, a) and fit(rest, a, b % count_of(rest))
}

pub proof fn digits(low: Int, high: Int, base: Int) {
  require 0 <= low < base, high >= 0
  claim (low + high * base) / base == high, (low + high * base) % base == low
}

proof fn top_digit(index: Int, base: Int, limit: Int) {
  require index >= 0, base >= 1, limit >= 1
  claim index % (base * limit) / base == index / base % limit
  claim index % (base * limit) % base == index % base
  claim (index < base * limit) == (index / base < limit)
}

pub proof fn prime_is_new(parts: [PrimePower], prime: Int) {
  require is_prime(prime), every part in parts { is_prime(part.prime) and part.prime != prime }
  decreases parts.size
  claim multiplied(parts) % prime != 0

  if parts.last() is some(last) {
    prime_is_new(parts[..parts.size - 1], prime)
    divisibility.other_prime_misses(prime, last.prime, last.exponent)
    if multiplied(parts) % prime == 0 {
      divisibility.prime_divides_one(
        prime,
        multiplied(parts[..parts.size - 1]),
        last.prime.power(last.exponent),
      )
    }
  }
}

// Two numbers that multiply to the whole share out the last prime's exponent, and the rest.
proof fn share_the_last(parts: [PrimePower], a: Int, b: Int) {
  require parts.size >= 1, are_primes(parts), a >= 1, b >= 1, a * b == multiplied(parts)
  claim exponent_in(a, parts[parts.size - 1].prime) + exponent_in(b, parts[parts.size - 1].prime)
    == parts[parts.size - 1].exponent
  claim rid_of(a, parts[parts.size - 1].prime) * rid_of(b, parts[parts.size - 1].prime)
    == multiplied(parts[..parts.size - 1])

  spec (rest, last) = (parts[..parts.size - 1], parts[parts.size - 1])
  prime_is_new(rest, last.prime)
  puts_together(multiplied(rest), last.prime, last.exponent)
  parts_of_product(a, b, last.prime)
}

pub proof fn point_divides(parts: [PrimePower], index: Int) {
  require 0 <= index < count_of(parts)
  decreases parts.size
  claim multiplied(parts) % point(parts, index) == 0

  if parts.last() is some(last) {
    spec rest = parts[..parts.size - 1]
    spec (low, high) = (index % count_of(rest), index / count_of(rest))
    point_divides(rest, low)
    power_of_sum(last.prime, high, last.exponent - high)
  }
}

// The last prime's exponent in a divisor is its index's highest digit.
proof fn last_in_point(parts: [PrimePower], index: Int) {
  spec rest = parts[..parts.size - 1]

  require parts.size >= 1, are_primes(parts), index >= 0

  claim exponent_in(point(parts, index), parts[parts.size - 1].prime) == index / count_of(rest)
  claim rid_of(point(parts, index), parts[parts.size - 1].prime)
    == point(rest, index % count_of(rest))

  spec (prime, low) = (parts[parts.size - 1].prime, point(rest, index % count_of(rest)))
  prime_is_new(rest, prime)
  point_divides(rest, index % count_of(rest))
  puts_together(low, prime, index / count_of(rest))
}

pub proof fn index_undoes_point(parts: [PrimePower], index: Int) {
  require are_primes(parts), 0 <= index < count_of(parts)
  decreases parts.size
  claim index_of(parts, point(parts, index)) == index

  if parts.size >= 1 {
    last_in_point(parts, index)
    index_undoes_point(parts[..parts.size - 1], index % count_of(parts[..parts.size - 1]))
  }
}

// No divisor is left out.
pub proof fn point_undoes_index(parts: [PrimePower], divisor: Int) {
  require are_primes(parts), divisor >= 1, multiplied(parts) % divisor == 0
  decreases parts.size
  claim index_of(parts, divisor) < count_of(parts),
    point(parts, index_of(parts, divisor)) == divisor

  if parts.last() is some(last) {
    spec rest = parts[..parts.size - 1]
    spec (low, high) = (rid_of(divisor, last.prime), exponent_in(divisor, last.prime))
    share_the_last(parts, multiplied(parts) / divisor, divisor)
    point_undoes_index(rest, low)
    takes_apart(divisor, last.prime)
  }
}

proof fn indexes_add(parts: [PrimePower], a: Int, b: Int) {
  require are_primes(parts), a >= 1, b >= 1
  decreases parts.size
  claim index_of(parts, a * b) == index_of(parts, a) + index_of(parts, b)

  if parts.last() is some(last) {
    parts_of_product(a, b, last.prime)
    indexes_add(parts[..parts.size - 1], rid_of(a, last.prime), rid_of(b, last.prime))
  }
}

// Indexes that fit stand for divisors whose product is at their sum.
proof fn fit_multiplies(parts: [PrimePower], a: Int, b: Int) {
  spec own = a % count_of(parts)

  require a >= 0, fit(parts, a, b)
  decreases parts.size

  claim b >= 0, own + b < count_of(parts)
  claim point(parts, own + b) == point(parts, own) * point(parts, b)

  if parts.last() is some(last) {
    spec rest = parts[..parts.size - 1]
    spec base = count_of(rest)
    fit_multiplies(rest, a, b % base)
    top_digit(a, base, last.exponent + 1)
    digits(own % base + b % base, own / base + b / base, base)
    top_digit(own + b, base, last.exponent + 1)
    power_of_sum(last.prime, own / base, b / base)
  }
}

proof fn factors_fit(parts: [PrimePower], a: Int, b: Int) {
  spec both = point(parts, a % count_of(parts)) * point(parts, b)

  require are_primes(parts), a >= 0, 0 <= b < count_of(parts), multiplied(parts) % both == 0
  decreases parts.size

  claim fit(parts, a, b)

  if parts.last() is some(last) {
    spec (rest, own) = (parts[..parts.size - 1], a % count_of(parts))
    top_digit(a, count_of(rest), last.exponent + 1)
    last_in_point(parts, own)
    last_in_point(parts, b)
    parts_of_product(point(parts, own), point(parts, b), last.prime)
    share_the_last(parts, multiplied(parts) / both, both)
    is_multiple(rid_of(multiplied(parts) / both, last.prime), rid_of(both, last.prime))
    factors_fit(rest, a, b % count_of(rest))
  }
}

// One divisor divides another exactly when its index fits with the difference.
pub proof fn fit_is_dividing(parts: [PrimePower], a: Int, c: Int) {
  spec divides = point(parts, c) % point(parts, a) == 0

  require are_primes(parts), 0 <= a < count_of(parts), 0 <= c < count_of(parts)

  claim fit(parts, a, c - a) == divides
  claim if divides {
    a <= c and point(parts, c - a) == point(parts, c) / point(parts, a)
  }

  prove a % count_of(parts) == a
  if fit(parts, a, c - a) {
    fit_multiplies(parts, a, c - a)
  } else if divides {
    spec other = point(parts, c) / point(parts, a)
    point_divides(parts, c)
    point_undoes_index(parts, other)
    factors_fit(parts, a, index_of(parts, other))
    indexes_add(parts, point(parts, a), other)
    index_undoes_point(parts, a)
  }
}

pub proof fn ends(parts: [PrimePower], a: Int) {
  decreases parts.size
  claim fit(parts, a, 0),
    point(parts, 0) == 1,
    point(parts, count_of(parts) - 1) == multiplied(parts)

  if parts.last() is some(last) {
    spec rest = parts[..parts.size - 1]
    ends(rest, a)
  }
}

// Each part is its prime's whole share of the product of the parts up to it.
pub proof fn next_part(parts: [PrimePower], at: Int) {
  spec so_far = multiplied(parts[..at + 1])

  require are_primes(parts), 0 <= at < parts.size

  claim exponent_in(so_far, parts[at].prime) == parts[at].exponent
  claim rid_of(so_far, parts[at].prime) == multiplied(parts[..at])
  claim parts[at].prime.power(parts[at].exponent) <= so_far <= multiplied(parts)

  prime_is_new(parts[..at], parts[at].prime)
  puts_together(multiplied(parts[..at]), parts[at].prime, parts[at].exponent)
}
