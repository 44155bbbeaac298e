// Why the bases that are said to be multiplicative are so.

part of base

spec fn is_square(n: Int) -> Bool { 0 <= n <= Int.max_value() and n.isqrt() * n.isqrt() == n }

proof fn has_a_root(root: Int) {
  require root >= 0, root * root <= Int.max_value()
  claim is_square(root * root)
}

pub proof fn square_power(prime: Int, exponent: Int) {
  spec n = prime.power(exponent)

  require is_prime(prime), exponent >= 0, n <= Int.max_value()

  claim Base.squares.value(n) == Int(exponent % 2 == 0)

  if exponent % 2 == 0 {
    power_of_sum(prime, exponent / 2, exponent / 2)
  } else if is_square(n) {
    divisibility.parts_of_product(n.isqrt(), n.isqrt(), prime)
    divisibility.parts_of_power(prime, exponent)
  }
}

proof fn squares_split(n: Int, prime: Int) {
  spec power = prime.power(exponent_in(n, prime))
  spec rest = rid_of(n, prime)

  require is_prime(prime), 1 <= n <= Int.max_value(), power <= n

  claim is_square(n) == (is_square(power) and is_square(rest))

  divisibility.takes_apart(n, prime)
  if is_square(n) {
    divisibility.parts_of_product(n.isqrt(), n.isqrt(), prime)
    square_power(prime, exponent_in(n, prime))
    has_a_root(rid_of(n.isqrt(), prime))
  } else if is_square(power) and is_square(rest) {
    has_a_root(power.isqrt() * rest.isqrt())
  }
}

proof fn rule_splits(base: Base, n: Int, prime: Int) {
  spec power = prime.power(exponent_in(n, prime))
  spec rest = rid_of(n, prime)

  require base is :prime_powers(_), is_prime(prime), 1 <= n <= Int.max_value()
  decreases n

  claim base.over_prime_powers(n) == base.over_prime_powers(power) * base.over_prime_powers(rest)

  divisibility.takes_apart(n, prime)
  prove power <= n
  if n % prime == 0 {
    spec least = least_divisor(n, 2)
    divisibility.least_is_prime(n)
    if least == prime {
      divisibility.parts_of_power(prime, exponent_in(n, prime))
    } else {
      rule_splits(base, rid_of(n, least), prime)
      divisibility.primes_are_apart(n, least, prime)
      divisibility.primes_are_apart(n, prime, least)
      divisibility.takes_apart(rest, least)
      prove rest % least == 0 and rest >= 2
      divisibility.divides_on(least_divisor(rest, 2), rest, n)
      prove least_divisor(rest, 2) == least
      prove rid_of(rest, least) == rid_of(rid_of(n, least), prime)
    }
  }
}

pub proof fn value_splits(base: Base, n: Int, prime: Int) {
  spec power = prime.power(exponent_in(n, prime))
  spec rest = rid_of(n, prime)

  require base.is_multiplicative(), base is not :rough, is_prime(prime), 1 <= n <= Int.max_value()

  claim 1 <= power <= n, base.value(n) == base.value(power) * base.value(rest), base.value(1) == 1

  divisibility.takes_apart(n, prime)
  if base is :power(exponent) { power_of_product(power, rest, exponent) }

  if base is :squares { squares_split(n, prime) }
  if base is :prime_powers(_) { rule_splits(base, n, prime) }
}

pub proof fn splits(base: Base, count: Int, prime: Int) {
  spec f = base.first_values(count)

  require base.is_multiplicative(),
    base is not :rough,
    is_prime(prime),
    1 <= count <= Int.max_value()

  claim splits_at(f, prime)

  prove every n in 1..count + 1 {
    value_at(f, n)
      == value_at(f, prime.power(exponent_in(n, prime))) * value_at(f, rid_of(n, prime))
  } by {
    value_splits(base, n, prime)
  }
}

pub proof fn is_geometric(base: Base, part: PrimePower) {
  spec prime = part.prime
  spec count = part.prime.power(part.exponent)

  require is_prime(part.prime), part.prime.power(part.exponent) <= Int.max_value()

  claim if base is :power(k) {
    series.is_geometric(base.first_values(count), part, prime.power(k), 1)
  }

  claim if base is :squares { series.is_geometric(base.first_values(count), part, 1, 2) }

  prove every i in 0..part.exponent + 1 { prime.power(i) <= count } by {
    power_grows_with_exponent(prime, i, part.exponent)
  }

  prove every i in 0..part.exponent + 1 {
    Base.squares.value(prime.power(i)) == Int(i % 2 == 0)
  } by {
    square_power(prime, i)
  }

  if base is :power(k) {
    value_splits(base, 1, prime)
    prove every i in 1..part.exponent + 1 {
      prime.power(i).power(k) == prime.power(k) * prime.power(i - 1).power(k)
    } by {
      power_of_product(prime, prime.power(i - 1), k)
    }
  }
}

pub proof fn closed_form(base: Base, n: Int) {
  require 0 <= n <= Int.max_value()
  decreases n
  claim if base is :identity { base.sum_to(n) == Int(n >= 1) }
  claim if base is :power(0) { base.sum_to(n) == n }
  claim if base is :power(1) { 2 * base.sum_to(n) == n * n + n }
  claim if base is :squares { base.sum_to(n) == n.isqrt() }
  claim if base is :exponential(ratio) { base.sum_to(n) == power_sums.powers_to(ratio, n) }
  claim if base is :table(table) { base.sum_to(n) == table.sum_to(n) }

  if n >= 1 { closed_form(base, n - 1) }
}

pub proof fn sums_are_totals(base: Base, count: Int) {
  claim every n in 0..count + 1 { base.sum_to(n) == total_to(base.first_values(count), n) }
}
