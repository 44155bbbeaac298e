// Why factors can be merged, and why negating or multiplying their exponents gives the inverse or a
// power.

part of product

proof fn moves_to_end(factors: [Factor], at: Int, count: Int) {
  spec last = factors.size - 1

  require 0 <= at < factors.size
  decreases factors.size

  claim values_of(factors, count)
    == product_of(values_of(factors.without(at), count), factors[at].first_values(count))

  if at < last {
    moves_to_end(factors[..last], at, count)

    laws.exchanges(
      values_of(factors[..last].without(at), count),
      factors[at].first_values(count),
      factors[last].first_values(count),
    )
  }
}

proof fn each_is_invertible(factors: [Factor]) {
  require is_invertible(values_of(factors, 1)), every factor in factors { factor.is_defined() }
  decreases factors.size
  claim are_units(factors)

  if factors.last() is some(last) {
    laws.first_of_product(values_of(factors[..factors.size - 1], 1), last.first_values(1))
    each_is_invertible(factors[..factors.size - 1])
    if last.exponent.value() > 0 {
      laws.first_of_power(last.base.first_values(1), last.exponent.value())
    }
  }
}

proof fn opposites_cancel(a: [Factor], b: [Factor], count: Int) {
  spec last = a.size - 1

  require count >= 1, are_opposite(a, b)
  require are_units(a)
  decreases a.size

  claim product_of(values_of(a, count), values_of(b, count)) == identity_of(count)

  if last >= 0 {
    opposites_cancel(a[..last], b[..last], count)
    spec (f, g) = (values_of(a[..last], count), values_of(b[..last], count))
    spec (x, y) = (a[last].first_values(count), b[last].first_values(count))
    laws.exponents_add(
      a[last].base.first_values(count),
      a[last].exponent.value(),
      b[last].exponent.value(),
    )
    laws.associates(product_of(f, x), g, y)
    laws.exchanges(f, x, g)
    laws.identity_changes_nothing(x)
  }
}

proof fn each_is_raised(a: [Factor], b: [Factor], times: Int, count: Int) {
  spec last = a.size - 1

  require count >= 1, times >= 0, are_scaled(a, b, times)
  require every factor in a { factor.is_defined() }
  decreases a.size

  claim values_of(b, count) == power_of(values_of(a, count), times)

  if last >= 0 {
    each_is_raised(a[..last], b[..last], times, count)
    laws.exponents_multiply(a[last].base.first_values(count), a[last].exponent.value(), times)
    laws.powers_distribute(values_of(a[..last], count), a[last].first_values(count), times)
  } else {
    laws.identity_stays(count, times)
  }
}

proof fn splits_in_two(factors: [Factor], count: Int) {
  decreases factors.size
  claim product_of(values_of(sure_of(factors), count), values_of(others_of(factors), count))
    == values_of(factors, count)

  if factors.last() is some(last) {
    spec rest = factors[..factors.size - 1]
    spec (sure, others) = (values_of(sure_of(rest), count), values_of(others_of(rest), count))
    splits_in_two(rest, count)
    laws.associates(sure, others, last.first_values(count))
    laws.exchanges(sure, others, last.first_values(count))
  } else {
    laws.identity_changes_nothing(identity_of(count))
  }
}

pub proof fn splits(factors: [Factor], count: Int, prime: Int) {
  require is_prime(prime), 1 <= count <= Int.max_value()
  require every factor in factors { factor.is_defined() and factor.base.is_multiplicative() }
  decreases factors.size
  claim splits_at(values_of(factors, count), prime)

  if factors.last() is some(last) {
    splits(factors[..factors.size - 1], count, prime)
    base.splits(last.base, count, prime)
    multiplicative.power_splits(last.base.first_values(count), last.exponent.value(), prime)
    multiplicative.product_splits(
      values_of(factors[..factors.size - 1], count),
      last.first_values(count),
      prime,
    )
  }
}

pub proof fn values_agree(factors: [Factor], count: Int, more: Int) {
  require 0 <= count <= more
  decreases factors.size
  claim laws.agree(values_of(factors, count), values_of(factors, more), count)

  if factors.last() is some(last) {
    spec rest = factors[..factors.size - 1]
    values_agree(rest, count, more)
    laws.powers_agree(
      last.base.first_values(count),
      last.base.first_values(more),
      last.exponent.value(),
    )
    laws.products_agree(
      values_of(rest, count),
      last.first_values(count),
      values_of(rest, more),
      last.first_values(more),
    )
  }
}

spec fn with_sign(factors: [Factor], negative: Bool) -> [Factor] {
  factors.filter(factor => (factor.exponent.value() < 0) == negative)
}

proof fn splits_by_sign(factors: [Factor], count: Int) {
  decreases factors.size
  claim product_of(
    values_of(with_sign(factors, false), count),
    values_of(with_sign(factors, true), count),
  ) == values_of(factors, count)

  if factors.last() is some(last) {
    spec rest = factors[..factors.size - 1]
    spec (above, below) =
      (values_of(with_sign(rest, false), count), values_of(with_sign(rest, true), count))
    splits_by_sign(rest, count)
    laws.associates(above, below, last.first_values(count))
    laws.exchanges(above, below, last.first_values(count))
  } else {
    laws.identity_changes_nothing(identity_of(count))
  }
}
