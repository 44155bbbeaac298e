// Why products and inverses of multiplicative functions are multiplicative.
//
// A function splits at a prime exactly when it's the product of its part on that prime's powers and
// its part on the numbers that the prime doesn't divide. Taking either part respects products.

import ./definitions {
  exponent_in, identity_of, inverse_of, is_prime, power_of, product_at, product_of, rid_of,
  splits_at, splits_up_to, value_at,
}
import ./divisibility { parts_of_product, takes_apart }
import ./laws

type Side = powers | others

spec fn is_on(side: Side, n: Int, prime: Int) -> Bool {
  if side is :powers { rid_of(n, prime) == 1 } else { exponent_in(n, prime) == 0 }
}

spec fn part_on(side: Side, f: [Int], prime: Int) -> [Int] {
  opaque

  claim result.size == f.size
  claim every i in 0..f.size {
    result[i] == if is_on(side, i + 1, prime) { f[i] } else { 0 }
  }

  range_list(0, f.size).map(i => if is_on(side, i + 1, prime) { f[i] } else { 0 })
}

spec fn rejoined(f: [Int], prime: Int) -> [Int] {
  product_of(part_on(:powers, f, prime), part_on(:others, f, prime))
}

proof fn splits_of_parts(side: Side, f: [Int], g: [Int], prime: Int, n: Int, last: Int) {
  require is_prime(prime), n >= 1, last <= n
  decreases last
  claim splits_up_to(part_on(side, f, prime), part_on(side, g, prime), n, last)
    == if is_on(side, n, prime) { splits_up_to(f, g, n, last) } else { 0 }

  if last >= 1 {
    splits_of_parts(side, f, g, prime, n, last - 1)
    if n % last == 0 {
      parts_of_product(last, n / last, prime)
      prove is_on(side, n, prime) == (is_on(side, last, prime) and is_on(side, n / last, prime))
    }
  }
}

proof fn part_of_product(side: Side, f: [Int], g: [Int], prime: Int) {
  spec of_parts = product_of(part_on(side, f, prime), part_on(side, g, prime))

  require is_prime(prime)

  claim part_on(side, product_of(f, g), prime) == of_parts

  prove every i in 0..f.size { part_on(side, product_of(f, g), prime)[i] == of_parts[i] } by {
    splits_of_parts(side, f, g, prime, i + 1, i + 1)
  }
}

// Only one split of n has a power of the prime on one side, and none of it on the other.
proof fn only_one_split(f: [Int], prime: Int, n: Int, last: Int) {
  spec power = prime.power(exponent_in(n, prime))

  require is_prime(prime), n >= 1, last <= n
  decreases last

  claim splits_up_to(part_on(:powers, f, prime), part_on(:others, f, prime), n, last)
    == if last >= power { value_at(f, power) * value_at(f, rid_of(n, prime)) } else { 0 }

  if last >= 1 {
    only_one_split(f, prime, n, last - 1)
    if last == power {
      takes_apart(n, prime)
      divisibility.is_multiple(rid_of(n, prime), power)
      divisibility.parts_of_power(prime, exponent_in(n, prime))
    } else if n % last == 0 {
      parts_of_product(last, n / last, prime)
      takes_apart(last, prime)
    }
  }
}

proof fn splitting_is_rejoining(f: [Int], prime: Int) {
  require is_prime(prime)
  claim splits_at(f, prime) == (value_at(f, 1) == 1 and rejoined(f, prime) == f)

  prove every n in 1..f.size + 1 {
    rejoined(f, prime)[n - 1]
      == value_at(f, prime.power(exponent_in(n, prime))) * value_at(f, rid_of(n, prime))
  } by {
    only_one_split(f, prime, n, n)
    takes_apart(n, prime)
  }
}

proof fn rejoined_product(f: [Int], g: [Int], prime: Int) {
  require is_prime(prime), f.size == g.size
  claim rejoined(product_of(f, g), prime) == product_of(rejoined(f, prime), rejoined(g, prime))

  part_of_product(:powers, f, g, prime)
  part_of_product(:others, f, g, prime)
  laws.regroups(
    part_on(:powers, f, prime),
    part_on(:others, f, prime),
    part_on(:powers, g, prime),
    part_on(:others, g, prime),
  )
}

pub proof fn identity_splits(count: Int, prime: Int) {
  require is_prime(prime), count >= 1
  claim splits_at(identity_of(count), prime)
}

pub proof fn product_splits(f: [Int], g: [Int], prime: Int) {
  require is_prime(prime), f.size == g.size, splits_at(f, prime), splits_at(g, prime)
  claim splits_at(product_of(f, g), prime)

  splitting_is_rejoining(f, prime)
  rejoined_product(f, g, prime)
  laws.first_of_product(f, g)
}

proof fn inverse_splits(f: [Int], prime: Int) {
  require is_prime(prime), splits_at(f, prime)
  claim splits_at(inverse_of(f), prime)

  splitting_is_rejoining(f, prime)
  laws.inverse_cancels(f)
  laws.first_of_product(inverse_of(f), f)
  rejoined_product(inverse_of(f), f, prime)
  identity_splits(f.size, prime)
  laws.quotient_is_unique(rejoined(inverse_of(f), prime), f)
}

pub proof fn power_splits(f: [Int], times: Int, prime: Int) {
  require is_prime(prime), f.size >= 1, splits_at(f, prime)
  decreases max(times, -times)
  claim splits_at(power_of(f, times), prime)

  if times > 0 {
    power_splits(f, times - 1, prime)
    product_splits(power_of(f, times - 1), f, prime)
  } else if times < 0 {
    power_splits(f, times + 1, prime)
    inverse_splits(f, prime)
  }
}

// A prime only splits into 1 and itself.
pub proof fn product_at_prime(f: [Int], g: [Int], prime: Int) {
  require is_prime(prime), prime <= f.size, value_at(f, 1) == 1, value_at(g, 1) == 1
  claim value_at(product_of(f, g), prime) == value_at(f, prime) + value_at(g, prime)
  claim value_at(product_of(f, g), 1) == 1

  prove every last in 1..prime { splits_up_to(f, g, prime, last) == value_at(g, prime) }
}

pub proof fn power_at_prime(f: [Int], times: Int, prime: Int) {
  require is_prime(prime), prime <= f.size, value_at(f, 1) == 1
  decreases max(times, -times)
  claim value_at(power_of(f, times), prime) == times * value_at(f, prime)
  claim value_at(power_of(f, times), 1) == 1

  if times != 0 {
    spec lower = if times > 0 { times - 1 } else { times }
    power_at_prime(f, if times > 0 { times - 1 } else { times + 1 }, prime)
    laws.next_power(f, lower)
    product_at_prime(power_of(f, lower), f, prime)
  }
}
