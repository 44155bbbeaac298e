// Why factors can be merged, and why negating their exponents gives the inverse.

part of product

proof fn moves_to_end(factors: [Factor], at: Int, count: Int) {
  spec last = factors.size - 1

  require 0 <= at < factors.size
  decreases factors.size

  claim values_of(factors, count)
    == product_of(values_of(factors.without(at), count), factors[at].first_values(count))

  if at < last {
    moves_to_end(factors[..last], at, count)

    laws.exchanges(
      values_of(factors[..last].without(at), count),
      factors[at].first_values(count),
      factors[last].first_values(count),
    )
  }
}

proof fn each_is_invertible(factors: [Factor]) {
  require is_invertible(values_of(factors, 1)), every factor in factors { factor.is_defined() }
  decreases factors.size
  claim every factor in factors { factor.base.value(1) == 1 or factor.base.value(1) == -1 }

  if factors.last() is some(last) {
    laws.first_of_product(values_of(factors[..factors.size - 1], 1), last.first_values(1))
    each_is_invertible(factors[..factors.size - 1])
    if last.exponent.value() > 0 {
      laws.first_of_power(last.base.first_values(1), last.exponent.value())
    }
  }
}

proof fn opposites_cancel(a: [Factor], b: [Factor], count: Int) {
  spec last = a.size - 1

  require count >= 1, are_opposite(a, b)
  require every factor in a { factor.base.value(1) == 1 or factor.base.value(1) == -1 }
  decreases a.size

  claim product_of(values_of(a, count), values_of(b, count)) == identity_of(count)

  if last < 0 {
    laws.identity_changes_nothing(identity_of(count))
  } else {
    opposites_cancel(a[..last], b[..last], count)
    spec (f, g) = (values_of(a[..last], count), values_of(b[..last], count))
    spec (x, y) = (a[last].first_values(count), b[last].first_values(count))
    laws.exponents_add(
      a[last].base.first_values(count),
      a[last].exponent.value(),
      b[last].exponent.value(),
    )
    laws.low_powers(a[last].base.first_values(count))
    laws.associates(product_of(f, x), g, y)
    laws.exchanges(f, x, g)
    laws.identity_changes_nothing(x)
  }
}

proof fn splits_in_two(factors: [Factor], count: Int) {
  decreases factors.size
  claim product_of(values_of(sure_of(factors), count), values_of(others_of(factors), count))
    == values_of(factors, count)

  if factors.last() is some(last) {
    spec rest = factors[..factors.size - 1]
    spec (sure, others) = (values_of(sure_of(rest), count), values_of(others_of(rest), count))
    splits_in_two(rest, count)
    laws.associates(sure, others, last.first_values(count))
    laws.exchanges(sure, others, last.first_values(count))
  } else {
    laws.identity_changes_nothing(identity_of(count))
  }
}
