// A function as a product of powers of base functions.
//
// The order of a convolution doesn't matter, so this flat form loses nothing. Unlike a tree, it
// only grows by its rules when it's combined with itself, and evaluating it needs no recursion.

part product_proofs

import ./arithmetic
import ./base { Base }
import ./definitions {
  Values, identity_of, is_invertible, is_prime, power_of, product_of, splits_at, value_at,
}
import ./divisors
import ./indexes
import ./laws
import ./multiplicative
import ./number { Number, exact }
import ./periodic
import ./primes { PrimePower, are_primes, factors_are_primes, multiplied }
import ./rough
import ./rules { Summed }
import ./series { is_series_of }

// A base function, convolved with itself `exponent` times. If that's negative, it's the inverse
// that's convolved, and the base's first value is 1 or -1.
pub data Factor { base: Base, exponent: Number } where not exponent.is_zero()

pub spec fn Factor.first_values(self, count: Int) -> [Int] {
  power_of(@base.first_values(count), @exponent.value())
}

pub spec fn Factor.is_defined(self) -> Bool {
  @base is not :rough and (@exponent.value() >= 0 or @base.is_unit())
}

// No two factors' bases match, but a rule may come more than once. With no factors, it's the
// identity.
pub type Product { pub readonly factors: List<Factor> }

// The definition of the values at 1 to `count`.
pub spec fn Product.first_values(self, count: Int) -> [Int] { values_of(@factors, count) }

pub spec fn Product.value(self, n: Int) -> Int { value_at(@first_values(n), n) }

pub spec fn values_of(factors: [Factor], count: Int) -> [Int] {
  claim result.size == max(count, 0)

  last = factors.last() else return identity_of(count)
  product_of(values_of(factors[..factors.size - 1], count), last.first_values(count))
}

// Whether each inverse in it exists, and it's made of functions that a caller can name.
pub spec fn Product.is_defined(self) -> Bool {
  every factor in @factors { factor.is_defined() }
}

pub spec fn Product.has_no_inverses(self) -> Bool {
  every factor in @factors { factor.exponent.value() >= 0 }
}

// Whether every base has an inverse.
pub spec fn Product.has_only_units(self) -> Bool { are_units(@factors) }

pub spec fn are_units(factors: [Factor]) -> Bool {
  every factor in factors { factor.base.is_unit() }
}

// Whether it's made of tables and exponentials alone.
pub spec fn Product.is_of_tables(self) -> Bool {
  @is_defined() and every factor in @factors { factor.base is :table(_) | :exponential(_) }
}

pub fn Product.of(take base: Base) -> Product {
  claim result.is_defined() or old base is :rough
  claim result.factors.size <= 1 and every factor in result.factors {
    identical(factor.base, old base) and factor.exponent.value() == 1
  }

  claim every count: Int { result.first_values(count) == (old base).first_values(count) }

  spec given = base
  product = Product {
    factors: if base is :identity { [] } else { [Factor { base, exponent: Number(1) }] },
  }

  prove every count: Int { product.first_values(count) == given.first_values(count) } by {
    laws.low_powers(given.first_values(count))
  }

  product
}

pub fn Product.of_factor(take factor: Factor) -> Product { Product { factors: [factor] } }

const identity: Base = :identity

// Returns the base, if the product is just one copy of one. With no factors, that's the identity.
pub fn Product.lone_base(self) -> read Base? {
  claim if result is some(base) {
    (@is_defined() == (base is not :rough))
      and every count: Int { @first_values(count) == base.first_values(count) }
  }

  if @factors.is_empty() { return identity }
  [factor] = @factors else return none
  if factor.exponent != Number(1) { return none }
  prove every count: Int { @first_values(count) == factor.base.first_values(count) } by {
    laws.low_powers(factor.base.first_values(count))
  }

  factor.base
}

pub fn Product.convolve(self, other: Product) -> Product {
  spec are_defined = @is_defined() and other.is_defined()
  claim if are_defined { result.is_defined() }
  claim if @has_no_inverses() and other.has_no_inverses() { result.has_no_inverses() }
  claim if @is_of_tables() and other.is_of_tables() { result.is_of_tables() }
  claim every count: Int {
    if are_defined and count >= 1 {
      result.first_values(count) == product_of(@first_values(count), other.first_values(count))
    }
  }

  var factors = @factors
  prove every count: Int {
    values_of(factors, count) == product_of(@first_values(count), values_of([], count))
  } by {
    laws.identity_changes_nothing(@first_values(count))
  }

  for at, factor in other.factors {
    invariant if are_defined {
      every each in factors { each.is_defined() }
    }

    // The list stands for this product times the other's factors so far.
    invariant every count: Int {
      if are_defined and count >= 1 {
        values_of(factors, count)
          == product_of(@first_values(count), values_of(other.factors[..at], count))
      }
    }

    multiply_in(edit factors, factor)
    prove every count: Int {
      if are_defined and count >= 1 {
        values_of(factors, count)
          == product_of(@first_values(count), values_of(other.factors[..at + 1], count))
      }
    } by {
      laws.associates(
        @first_values(count),
        values_of(other.factors[..at], count),
        factor.first_values(count),
      )
    }
  }

  Product { factors }
}

// Adds a factor, or merges it with the one that has its base. That cancels both if their exponents
// add up to 0.
fn multiply_in(edit factors: List<Factor>, factor: Factor) {
  spec are_defined = factor.is_defined() and every each in old factors { each.is_defined() }
  claim if are_defined {
    every each in factors { each.is_defined() }
  }

  claim if factor.exponent.value() >= 0
      and every each in old factors { each.exponent.value() >= 0 } {
    every each in factors { each.exponent.value() >= 0 }
  }

  claim every each in factors {
    (any earlier in old factors { identical(each.base, earlier.base) })
      or identical(each.base, factor.base)
  }

  claim every count: Int {
    if are_defined and count >= 1 {
      values_of(factors, count)
        == product_of(values_of(old factors, count), factor.first_values(count))
    }
  }

  // Searching for each copy of a rule would take the square of their number, and find nothing.
  if factor.base.is_rule() { return factors.push(factor) }
  at = factors.find_where(each => each.base.matches(factor.base)) else return factors.push(factor)

  found = factors.remove(at)
  spec (was, others) = (found, factors)
  exponent = found.exponent.add(factor.exponent)
  if not exponent.is_zero() { factors.push(Factor { base: found.base, exponent }) }
  prove every count: Int {
    if are_defined and count >= 1 {
      values_of(factors, count)
        == product_of(values_of(old factors, count), factor.first_values(count))
    }
  } by {
    moves_to_end(old factors, at, count)
    laws.associates(values_of(others, count), was.first_values(count), factor.first_values(count))
    laws.exponents_add(was.base.first_values(count), was.exponent.value(), factor.exponent.value())
    laws.identity_changes_nothing(values_of(others, count))
  }
}

// Returns the product of `times` copies. No factors are compared, so a rule's exponent grows like
// any other.
pub fn Product.convolution_power(self, times: Int) -> Product {
  require times >= 0
  claim if @is_defined() { result.is_defined() }
  claim result.is_multiplicative() == (times == 0 or @is_multiplicative())
  claim every count: Int {
    if @is_defined() and count >= 1 {
      result.first_values(count) == power_of(@first_values(count), times)
    }
  }

  if times == 0 { return Product { factors: [] } }
  power = Product {
    factors: @factors.map(factor => Factor {
      ..factor,
      exponent: factor.exponent.mul(Number(times)),
    }),
  }

  prove every count: Int {
    if @is_defined() and count >= 1 {
      power.first_values(count) == power_of(@first_values(count), times)
    }
  } by {
    each_is_raised(@factors, power.factors, times, count)
  }

  power
}

spec fn are_scaled(a: [Factor], b: [Factor], times: Int) -> Bool {
  a.size == b.size and every i in 0..a.size {
    identical(a[i].base, b[i].base) and b[i].exponent.value() == a[i].exponent.value() * times
  }
}

// The caller has to check that the first value is 1 or -1. Each base's first value divides it, and
// so is 1 or -1 too.
pub fn Product.inverse(self) -> Product {
  spec has_inverse = @is_defined() and (is_invertible(@first_values(1)) or @has_only_units())
  claim are_opposite(@factors, result.factors)
  claim if has_inverse { result.is_defined() and result.has_only_units() }
  claim if has_inverse and @is_of_tables() { result.is_of_tables() }
  claim every count: Int {
    if has_inverse and count >= 1 {
      product_of(@first_values(count), result.first_values(count)) == identity_of(count)
    }
  }

  inverse = Product {
    factors: @factors.map(factor => Factor { ..factor, exponent: factor.exponent.neg() }),
  }

  proof if has_inverse and not @has_only_units() { each_is_invertible(@factors) }
  prove every count: Int {
    if has_inverse and count >= 1 {
      product_of(@first_values(count), inverse.first_values(count)) == identity_of(count)
    }
  } by {
    opposites_cancel(@factors, inverse.factors, count)
  }

  inverse
}

pub spec fn are_opposite(a: [Factor], b: [Factor]) -> Bool {
  a.size == b.size and every i in 0..a.size {
    identical(a[i].base, b[i].base) and b[i].exponent.value() == -a[i].exponent.value()
  }
}

// Products and inverses of multiplicative functions are multiplicative.
pub fn Product.is_multiplicative(self) -> Bool {
  // Values that a caller chose freely are never taken on trust.
  claim if result {
    every factor in @factors {
      factor.base is not :table(_) | :rule(_) | :summed_rule(_, _) | :exponential(_)
    }
  }

  @factors.all(factor => factor.base.is_multiplicative())
}

// Returns a numerator and a denominator, neither of which has an inverse in it.
pub fn Product.as_fraction(self) -> (Product, Product) {
  claim result.0.has_no_inverses() and result.1.has_no_inverses()
  claim result.1.factors.is_empty() == @has_no_inverses()
  claim if @is_of_tables() {
    result.0.is_of_tables() and result.1.is_of_tables() and result.1.has_only_units()
  }

  claim every count: Int {
    if @is_defined() and count >= 1 {
      product_of(@first_values(count), result.1.first_values(count)) == result.0.first_values(count)
    }
  }

  above = Product { factors: @factors.filter(factor => not factor.exponent.to_integer().negative) }
  inverses = Product { factors: @factors.filter(factor => factor.exponent.to_integer().negative) }
  prove identical(above.factors, with_sign(@factors, false))
    and identical(inverses.factors, with_sign(@factors, true))
  prove if @is_defined() { inverses.is_defined() and inverses.has_only_units() }
  below = inverses.inverse()
  prove every count: Int {
    if @is_defined() and count >= 1 {
      product_of(@first_values(count), below.first_values(count)) == above.first_values(count)
    }
  } by {
    splits_by_sign(@factors, count)
    laws.cancels(above.first_values(count), inverses.first_values(count), below.first_values(count))
  }

  (above, below)
}

// Returns the product with the exponent at `index` lowered by one. Convolving with that base's
// inverse wouldn't do, since a rule doesn't cancel.
pub fn Product.with_one_fewer(self, index: Int) -> Product {
  claim if @has_no_inverses() { result.has_no_inverses() }

  var factors = @factors
  exponent = factors[index].exponent.sub(Number(1))
  if exponent.is_zero() { _ = factors.remove(index) } else { factors[index].exponent = exponent }
  Product { factors }
}

// Returns the same function, with each plain rule's totals found at these numbers' quotients, as
// far as `reach`. Only those totals may be asked of it.
pub fn Product.with_rules_summed(self, numbers: [Int], reach: Int) -> Product {
  claim if every factor in @factors { factor.base is not :rule(_) } {
    identical(result.factors, @factors)
  }

  Product {
    factors: @factors.map(factor => {
      :rule(rule) = factor.base else return factor
      Factor {
        ..factor,
        base: :summed_rule(rule, Frozen.of(Summed.new(rule.value, numbers, reach))),
      }
    }),
  }
}

// Returns the product with half the exponents, if they're all even.
pub fn Product.square_root(self) -> Product? {
  claim if @has_no_inverses() and result is some(root) { root.has_no_inverses() }

  var factors = List<Factor>()
  for factor in @factors {
    factors.push(Factor { ..factor, exponent: try factor.exponent.exact_div(Number(2)) })
  }

  Product { factors }
}

pub spec fn sure_of(factors: [Factor]) -> [Factor] {
  factors.filter(factor => factor.base.is_multiplicative())
}

pub spec fn others_of(factors: [Factor]) -> [Factor] {
  factors.filter(factor => not factor.base.is_multiplicative())
}

// Returns the factors that are sure to be multiplicative, and the others.
pub fn Product.split_off_multiplicative(self) -> (Product, Product) {
  claim result.0.is_multiplicative()
  claim identical(result.0.factors, sure_of(@factors)),
    identical(result.1.factors, others_of(@factors))
  claim every count: Int {
    product_of(result.0.first_values(count), result.1.first_values(count)) == @first_values(count)
  }

  prove every count: Int {
    product_of(values_of(sure_of(@factors), count), values_of(others_of(@factors), count))
      == @first_values(count)
  } by {
    splits_in_two(@factors, count)
  }

  (
    Product { factors: @factors.filter(factor => factor.base.is_multiplicative()) },
    Product { factors: @factors.filter(factor => not factor.base.is_multiplicative()) },
  )
}

pub spec fn sizes_of(coefficients: [Int]) -> Int { coefficients.sum(each => max(each, -each)) }

// Returns the coefficients, highest first, of a polynomial that gives the value at each prime above
// `root`. It's none unless the degree is low and the coefficients' sizes add up to at most half of
// `root`.
pub fn Product.polynomial_at_primes(self, root: Int) -> List<Int>? {
  claim if result is some(found) and root >= 0 { found.size <= 9 and 2 * sizes_of(found) <= root }

  var coefficients = List<Int>(), room = root / 2
  for factor in @factors {
    invariant coefficients.size <= 9
    invariant if root >= 0 { room >= 0 and sizes_of(coefficients) + room <= root / 2 }

    degree = match factor.base {
      :squares => continue
      :power(exponent) => exponent
      :rough if root >= rough.largest_prime => 0
      else => return none
    }

    coefficient = try factor.exponent.to_int()
    if degree > 8 or not -room <= coefficient <= room { return none }
    room -= coefficient.abs()
    coefficients.grow_to(degree + 1, 0)
    coefficients[degree] += coefficient
  }

  coefficients.reversed()
}

// A prime only splits into 1 and itself. So where the first values are 1, a product adds the values
// at a prime, and an inverse negates them.
internal fn Product.at_prime(self, prime: Int) -> Number {
  proved require @is_multiplicative()
  claim if @is_defined() and is_prime(prime) { result.value() == @value(prime) }

  var sum = Number(0)
  for at, factor in @factors {
    proof if @is_defined() and is_prime(prime) {
      base.value_splits(factor.base, 1, prime)
      multiplicative.power_at_prime(factor.base.first_values(prime), factor.exponent.value(), prime)
      multiplicative.product_at_prime(
        values_of(@factors[..at], prime),
        factor.first_values(prime),
        prime,
      )
    }

    sum = sum.add(factor.exponent.mul(factor.base.at_prime(prime)))
  }

  sum
}

// Whether one factor is the inverse of a repeating table, which `at` may work out in floats.
pub spec fn Product.inverts_a_period(self) -> Bool {
  any factor in @factors {
    factor.exponent.value() == -1 and factor.base is :table(table) and table.tail is :repeats
  }
}

pub fn Product.at(self, n: Int) -> Number {
  require n >= 1
  claim if @is_defined() and factors_are_primes() and not @inverts_a_period() {
    result.value() == @value(n)
  }

  if @lone_base() is some(base) { return base.at(n) }
  if @is_multiplicative() { return @at_by_prime_powers(n) }
  parts = primes.factorize(n)
  for i, factor in @factors {
    if factor.exponent != Number(-1) { continue }
    :table(table) = factor.base else continue
    period = table.period() else continue
    if not periodic.is_worthwhile(parts, period) { continue }
    values = table.first_ints(period) else continue
    value = if @factors.size == 1 {
      periodic.inverse_at(parts, values)
    } else {
      periodic.quotient_at(parts, values, order => @without(i).at_divisors(order))
    }

    return value else continue
  }

  values = @at_divisors(parts)
  proof indexes.ends(parts, 0)
  values[values.size - 1]
}

fn Product.without(self, index: Int) -> Product {
  Product { factors: @factors[..index].list() + @factors[index + 1..].list() }
}

fn Product.at_by_prime_powers(self, n: Int) -> Number {
  proved require @is_multiplicative(), n >= 1
  claim if @is_defined() and factors_are_primes() { result.value() == @value(n) }

  parts = primes.factorize(n)
  spec (f, is_claimed) = (@first_values(n), @is_defined() and factors_are_primes())
  proof if is_claimed {
    splits(@factors, n, 2)
    unfold splits_at(f, 2)
  }

  var value = Number(1)
  for at, part in parts {
    invariant if is_claimed { value.value() == value_at(f, multiplied(parts[..at])) }

    proof if is_claimed {
      indexes.next_part(parts, at)
      splits(@factors, n, part.prime)
      unfold splits_at(f, part.prime)
      values_agree(@factors, part.prime.power(part.exponent), n)
      prove value_at(f, multiplied(parts[..at + 1]))
        == @value(part.prime.power(part.exponent)) * value.value()
    }

    value = value.mul(
      if part.exponent == 1 { @at_prime(part.prime) } else { @at_powers(part)[part.exponent] }
    )
  }

  value
}

// Returns the values at a prime's powers, from 0 up to the exponent.
pub fn Product.at_powers(self, part: PrimePower) -> List<Number> {
  spec count = part.prime.power(part.exponent)
  spec is_claimed =
    @is_defined() and factors_are_primes() and is_prime(part.prime) and count <= Int.max_value()
  claim if is_claimed { is_series_of(exact(result), @first_values(count), part) }

  var values = List.filled(part.exponent + 1, Number(0))
  values[0] = Number(1)
  proof divisors.one_part(part)
  prove every i in 1..part.exponent + 1 { part.prime.power(i) >= 2 }
  for at, factor in @factors {
    invariant if is_claimed {
      is_series_of(exact(values), values_of(@factors[..at], count), part)
    }

    // At a prime, a power's values are the series of `1 / (1 - ratio * x)`, and the squares' are
    // that of `1 / (1 - x²)`. A factor that's taken a few times is worked in, once for each.
    (ratio, gap) = match factor.base {
      :power(k) => (Number(part.prime).pow(k), 1)
      :rough => (Number(Int(part.prime > rough.largest_prime)), 1)
      :squares => (Number(1), 2)
      else => return @at_divisors([part])
    }

    times = factor.exponent.to_int() else return @at_divisors([part])
    if not -8 <= times <= 8 { return @at_divisors([part]) }
    proof if is_claimed { base.is_geometric(factor.base, part) }
    spec (f, g) = (
      Values { items: values_of(@factors[..at], count) },
      Values { items: factor.base.first_values(count) },
    )
    prove if is_claimed {
      is_series_of(exact(values), f.items, part)
        and series.is_geometric(g.items, part, ratio.value(), gap)
    }

    series.work_in(edit values, part, ratio, gap, times)
  }

  values
}

// Returns the values at the divisors of the product of `parts`, in the order of `divisors.list`.
fn Product.at_divisors(self, parts: [PrimePower]) -> List<Number> {
  spec count = multiplied(parts)
  claim if @is_defined() and factors_are_primes() and are_primes(parts) {
    divisors.is_view_of(parts, exact(result), @first_values(count))
  }

  points = divisors.Divisors.new(parts)
  proof laws.identity_changes_nothing(@first_values(count))
  prove arithmetic.shows_or_none(points, none, Values { items: identity_of(count) })
  arithmetic.evaluate(points, self, none)
}
