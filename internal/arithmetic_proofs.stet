// Why a product is its positive factors over its negative ones.

part of arithmetic

proof fn sides_balance(factors: [Factor], count: Int) {
  require count >= 1, every factor in factors { factor.is_defined() }
  decreases factors.size
  claim product_of(values_of(factors, count), side_of(factors, true, count))
    == side_of(factors, false, count)
  claim is_invertible(side_of(factors, true, count))

  if factors.last() is some(last) {
    spec rest = factors[..factors.size - 1]
    spec (f, below, x) =
      (values_of(rest, count), side_of(rest, true, count), last.first_values(count))
    spec (base, times) = (last.base.first_values(count), last.exponent.value())
    sides_balance(rest, count)
    laws.exchanges(f, x, below)
    if times < 0 {
      laws.exponents_add(base, times, -times)
      laws.first_of_product(x, power_of(base, -times))
      laws.first_of_product(below, power_of(base, -times))
      laws.associates(product_of(f, x), below, power_of(base, -times))
      laws.cancels(product_of(f, below), x, power_of(base, -times))
    }
  }
}

proof fn is_a_fraction(start: [Int], factors: [Factor]) {
  spec count = start.size
  spec above = product_of(start, side_of(factors, false, count))
  spec below = side_of(factors, true, count)
  spec whole = product_of(start, values_of(factors, count))

  require count >= 1, every factor in factors { factor.is_defined() }

  claim quotient(above, below, count) == whole
  claim if below == identity_of(count) { above == whole }

  sides_balance(factors, count)
  laws.associates(start, values_of(factors, count), below)
  laws.quotient_is_unique(whole, below)
  laws.identity_changes_nothing(whole)
}
