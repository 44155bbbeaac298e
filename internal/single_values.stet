// Finds a product's value at one number, from that number's divisors alone.
//
// A multiplicative product only needs its values at the number's prime powers. Any other is worked
// out at every divisor.

import ./arithmetic
import ./base
import ./definitions { Values, identity_of, is_prime, splits_at, value_at }
import ./divisors
import ./indexes
import ./laws
import ./multiplicative
import ./number { Number, exact }
import ./periodic
import ./primes { PrimePower, are_primes, factors_are_primes, multiplied }
import ./product as products { Factor, Product, values_of }
import ./rough
import ./series { is_series_of }

// Whether one factor is the inverse of a repeating table, which `at` may work out in floats.
pub spec fn inverts_a_period(product: Product) -> Bool {
  any factor in product.factors {
    factor.exponent.value() == -1 and factor.base is :table(table) and table.tail is :repeats
  }
}

// Returns the value at n.
pub fn at(product: Product, n: Int) -> Number {
  require n >= 1
  claim if product.is_defined() and factors_are_primes() and not inverts_a_period(product) {
    result.value() == product.value(n)
  }

  if product.lone_base() is some(base) { return base.at(n) }
  if product.is_multiplicative() { return at_by_prime_powers(product, n) }
  parts = primes.factorize(n)
  if at_by_repeating_inverse(product, parts) is some(value) { return value }

  values = at_divisors(product, parts)
  proof indexes.ends(parts, 0)
  values[values.size - 1]
}

// Returns the value at the product of `parts`, if one factor is a repeating table's inverse that
// periodic.stet can work out more quickly.
fn at_by_repeating_inverse(product: Product, parts: [PrimePower]) -> Number? {
  claim result is none or inverts_a_period(product)

  for i, factor in product.factors {
    table = period_to_invert(factor, parts) else continue
    value = if product.factors.size == 1 {
      periodic.inverse_at(parts, table)
    } else {
      periodic.quotient_at(parts, table, order => at_divisors(product.without(i), order))
    }

    // This table's values may be too large for floats, though a later one's aren't.
    if value is not none { return value }
  }

  none
}

// If the factor is the inverse of a repeating table of Ints, and that's short enough to be worth
// it, returns the table's values.
fn period_to_invert(factor: Factor, parts: [PrimePower]) -> List<Int>? {
  if factor.exponent != Number(-1) { return none }
  :table(table) = factor.base else return none
  period = try table.period()
  if periodic.is_worthwhile(parts, period) { table.first_ints(period) } else { none }
}

// Multiplies the values at n's prime powers.
fn at_by_prime_powers(product: Product, n: Int) -> Number {
  proved require product.is_multiplicative(), n >= 1
  claim if product.is_defined() and factors_are_primes() { result.value() == product.value(n) }

  parts = primes.factorize(n)
  spec (f, is_claimed) = (product.first_values(n), product.is_defined() and factors_are_primes())
  proof if is_claimed {
    products.splits(product.factors, n, 2)
    unfold splits_at(f, 2)
  }

  var value = Number(1)
  for at, part in parts {
    invariant if is_claimed { value.value() == value_at(f, multiplied(parts[..at])) }

    proof if is_claimed {
      indexes.next_part(parts, at)
      products.splits(product.factors, n, part.prime)
      unfold splits_at(f, part.prime)
      products.values_agree(product.factors, part.prime.power(part.exponent), n)
      prove value_at(f, multiplied(parts[..at + 1]))
        == product.value(part.prime.power(part.exponent)) * value.value()
    }

    value = value.mul(
      if part.exponent == 1 {
        at_prime(product, part.prime)
      } else {
        at_powers(product, part)[part.exponent]
      }
    )
  }

  value
}

// A prime only splits into 1 and itself. So where the first values are 1, a product adds the values
// at a prime, and an inverse negates them.
internal fn at_prime(product: Product, prime: Int) -> Number {
  proved require product.is_multiplicative()
  claim if product.is_defined() and is_prime(prime) { result.value() == product.value(prime) }

  var sum = Number(0)
  for at, factor in product.factors {
    proof if product.is_defined() and is_prime(prime) {
      base.value_splits(factor.base, 1, prime)
      multiplicative.power_at_prime(factor.base.first_values(prime), factor.exponent.value(), prime)
      multiplicative.product_at_prime(
        values_of(product.factors[..at], prime),
        factor.first_values(prime),
        prime,
      )
    }

    sum = sum.add(factor.exponent.mul(factor.base.at_prime(prime)))
  }

  sum
}

// Returns the values at a prime's powers, from 0 up to the exponent.
pub fn at_powers(product: Product, part: PrimePower) -> List<Number> {
  spec count = part.prime.power(part.exponent)
  spec is_claimed = product.is_defined()
    and factors_are_primes()
    and is_prime(part.prime)
    and count <= Int.max_value()
  claim if is_claimed {
    is_series_of(exact(result), product.first_values(count), part)
  }

  var values = List.filled(part.exponent + 1, Number(0))
  values[0] = Number(1)
  proof divisors.one_part(part)
  prove every i in 1..part.exponent + 1 { part.prime.power(i) >= 2 }
  for at, factor in product.factors {
    invariant if is_claimed {
      is_series_of(exact(values), values_of(product.factors[..at], count), part)
    }

    // At a prime, a power's values are the series of `1 / (1 - ratio * x)`, and the squares' are
    // that of `1 / (1 - x²)`. A factor that's taken a few times is worked in, once for each.
    (ratio, gap) = match factor.base {
      :power(k) => (Number(part.prime).pow(k), 1)
      :rough => (Number(Int(part.prime > rough.largest_prime)), 1)
      :squares => (Number(1), 2)
      else => return at_divisors(product, [part])
    }

    times = factor.exponent.to_int() else return at_divisors(product, [part])
    if not -8 <= times <= 8 { return at_divisors(product, [part]) }
    proof if is_claimed { base.is_geometric(factor.base, part) }
    spec (f, g) = (
      Values { items: values_of(product.factors[..at], count) },
      Values { items: factor.base.first_values(count) },
    )
    prove if is_claimed {
      is_series_of(exact(values), f.items, part)
        and series.is_geometric(g.items, part, ratio.value(), gap)
    }

    series.work_in(edit values, part, ratio, gap, times)
  }

  values
}

// Returns the values at the divisors of the product of `parts`, in the order of `divisors.list`.
fn at_divisors(product: Product, parts: [PrimePower]) -> List<Number> {
  spec count = multiplied(parts)
  claim if product.is_defined() and factors_are_primes() and are_primes(parts) {
    divisors.is_view_of(parts, exact(result), product.first_values(count))
  }

  points = divisors.Divisors.new(parts)
  proof laws.identity_changes_nothing(product.first_values(count))
  prove arithmetic.shows_or_none(points, none, Values { items: identity_of(count) })
  arithmetic.evaluate(points, product, none)
}
