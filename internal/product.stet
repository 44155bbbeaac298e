// A function as a product of powers of base functions, and the algebra of such products.
//
// The order of a convolution doesn't matter, so this flat form loses nothing. Unlike a tree, it
// only grows by its rules when it's combined with itself, and evaluating it needs no recursion.

part product_proofs

import ./base { Base }
import ./definitions {
  identity_of, is_invertible, is_prime, power_of, product_of, splits_at, value_at,
}
import ./laws
import ./multiplicative
import ./number { Number }

// A base function, convolved with itself `exponent` times. If that's negative, it's the inverse
// that's convolved, and the base's first value is 1 or -1.
pub data Factor { base: Base, exponent: Number } where not exponent.is_zero()

pub spec fn Factor.first_values(self, count: Int) -> [Int] {
  power_of(@base.first_values(count), @exponent.value())
}

pub spec fn Factor.is_defined(self) -> Bool {
  @base is not :rough and (@exponent.value() >= 0 or @base.is_unit())
}

// No two factors' bases match, but a rule may come more than once. With no factors, it's the
// identity.
pub type Product { pub readonly factors: List<Factor> }

// The definition of the values at 1 to `count`.
pub spec fn Product.first_values(self, count: Int) -> [Int] { values_of(@factors, count) }

pub spec fn Product.value(self, n: Int) -> Int { value_at(@first_values(n), n) }

pub spec fn values_of(factors: [Factor], count: Int) -> [Int] {
  claim result.size == max(count, 0)

  last = factors.last() else return identity_of(count)
  product_of(values_of(factors[..factors.size - 1], count), last.first_values(count))
}

// Whether each inverse in it exists, and it's made of functions that a caller can name.
pub spec fn Product.is_defined(self) -> Bool {
  every factor in @factors { factor.is_defined() }
}

pub spec fn Product.has_no_inverses(self) -> Bool {
  every factor in @factors { factor.exponent.value() >= 0 }
}

// Whether every base has an inverse.
pub spec fn Product.has_only_units(self) -> Bool { are_units(@factors) }

pub spec fn are_units(factors: [Factor]) -> Bool {
  every factor in factors { factor.base.is_unit() }
}

// Whether it's made of tables and exponentials alone.
pub spec fn Product.is_of_tables(self) -> Bool {
  @is_defined() and every factor in @factors { factor.base is :table(_) | :exponential(_) }
}

pub fn Product.of(take base: Base) -> Product {
  claim result.is_defined() or old base is :rough
  claim result.factors.size <= 1 and every factor in result.factors {
    identical(factor.base, old base) and factor.exponent.value() == 1
  }

  claim every count: Int { result.first_values(count) == (old base).first_values(count) }

  spec given = base
  product = Product {
    factors: if base is :identity { [] } else { [Factor { base, exponent: Number(1) }] },
  }

  prove every count: Int { product.first_values(count) == given.first_values(count) } by {
    laws.low_powers(given.first_values(count))
  }

  product
}

pub fn Product.of_factor(take factor: Factor) -> Product { Product { factors: [factor] } }

const identity: Base = :identity

// Returns the base, if the product is just one copy of one. With no factors, that's the identity.
pub fn Product.lone_base(self) -> read Base? {
  claim if result is some(base) {
    (@is_defined() == (base is not :rough))
      and every count: Int { @first_values(count) == base.first_values(count) }
  }

  if @factors.is_empty() { return identity }
  [factor] = @factors else return none
  if factor.exponent != Number(1) { return none }
  prove every count: Int { @first_values(count) == factor.base.first_values(count) } by {
    laws.low_powers(factor.base.first_values(count))
  }

  factor.base
}

pub fn Product.convolve(self, other: Product) -> Product {
  spec are_defined = @is_defined() and other.is_defined()
  claim if are_defined { result.is_defined() }
  claim if @has_no_inverses() and other.has_no_inverses() { result.has_no_inverses() }
  claim if @is_of_tables() and other.is_of_tables() { result.is_of_tables() }
  claim every count: Int {
    if are_defined and count >= 1 {
      result.first_values(count) == product_of(@first_values(count), other.first_values(count))
    }
  }

  var factors = @factors
  prove every count: Int {
    values_of(factors, count) == product_of(@first_values(count), values_of([], count))
  } by {
    laws.identity_changes_nothing(@first_values(count))
  }

  for at, factor in other.factors {
    invariant if are_defined {
      every each in factors { each.is_defined() }
    }

    // The list stands for this product times the other's factors so far.
    invariant every count: Int {
      if are_defined and count >= 1 {
        values_of(factors, count)
          == product_of(@first_values(count), values_of(other.factors[..at], count))
      }
    }

    multiply_in(edit factors, factor)
    prove every count: Int {
      if are_defined and count >= 1 {
        values_of(factors, count)
          == product_of(@first_values(count), values_of(other.factors[..at + 1], count))
      }
    } by {
      laws.associates(
        @first_values(count),
        values_of(other.factors[..at], count),
        factor.first_values(count),
      )
    }
  }

  Product { factors }
}

// Adds a factor, or merges it with the one that has its base. That cancels both if their exponents
// add up to 0.
fn multiply_in(edit factors: List<Factor>, factor: Factor) {
  spec are_defined = factor.is_defined() and every each in old factors { each.is_defined() }
  claim if are_defined {
    every each in factors { each.is_defined() }
  }

  claim if factor.exponent.value() >= 0
      and every each in old factors { each.exponent.value() >= 0 } {
    every each in factors { each.exponent.value() >= 0 }
  }

  claim every each in factors {
    (any earlier in old factors { identical(each.base, earlier.base) })
      or identical(each.base, factor.base)
  }

  claim every count: Int {
    if are_defined and count >= 1 {
      values_of(factors, count)
        == product_of(values_of(old factors, count), factor.first_values(count))
    }
  }

  // Searching for each copy of a rule would take the square of their number, and find nothing.
  if factor.base.is_rule() { return factors.push(factor) }
  at = factors.find_where(each => each.base.matches(factor.base)) else return factors.push(factor)

  found = factors.remove(at)
  spec (was, others) = (found, factors)
  exponent = found.exponent.add(factor.exponent)
  if not exponent.is_zero() { factors.push(Factor { base: found.base, exponent }) }
  prove every count: Int {
    if are_defined and count >= 1 {
      values_of(factors, count)
        == product_of(values_of(old factors, count), factor.first_values(count))
    }
  } by {
    moves_to_end(old factors, at, count)
    laws.associates(values_of(others, count), was.first_values(count), factor.first_values(count))
    laws.exponents_add(was.base.first_values(count), was.exponent.value(), factor.exponent.value())
    laws.identity_changes_nothing(values_of(others, count))
  }
}

// Returns the product of `times` copies. No factors are compared, so a rule's exponent grows like
// any other.
pub fn Product.convolution_power(self, times: Int) -> Product {
  require times >= 0
  claim if @is_defined() { result.is_defined() }
  claim result.is_multiplicative() == (times == 0 or @is_multiplicative())
  claim every count: Int {
    if @is_defined() and count >= 1 {
      result.first_values(count) == power_of(@first_values(count), times)
    }
  }

  if times == 0 { return Product { factors: [] } }
  power = Product {
    factors: @factors.map(factor => Factor {
      ..factor,
      exponent: factor.exponent.mul(Number(times)),
    }),
  }

  prove every count: Int {
    if @is_defined() and count >= 1 {
      power.first_values(count) == power_of(@first_values(count), times)
    }
  } by {
    each_is_raised(@factors, power.factors, times, count)
  }

  power
}

spec fn are_scaled(a: [Factor], b: [Factor], times: Int) -> Bool {
  a.size == b.size and every i in 0..a.size {
    identical(a[i].base, b[i].base) and b[i].exponent.value() == a[i].exponent.value() * times
  }
}

// The caller has to check that the first value is 1 or -1. Each base's first value divides it, and
// so is 1 or -1 too.
pub fn Product.inverse(self) -> Product {
  spec has_inverse = @is_defined() and (is_invertible(@first_values(1)) or @has_only_units())
  claim are_opposite(@factors, result.factors)
  claim if has_inverse { result.is_defined() and result.has_only_units() }
  claim if has_inverse and @is_of_tables() { result.is_of_tables() }
  claim every count: Int {
    if has_inverse and count >= 1 {
      product_of(@first_values(count), result.first_values(count)) == identity_of(count)
    }
  }

  inverse = Product {
    factors: @factors.map(factor => Factor { ..factor, exponent: factor.exponent.neg() }),
  }

  proof if has_inverse and not @has_only_units() { each_is_invertible(@factors) }
  prove every count: Int {
    if has_inverse and count >= 1 {
      product_of(@first_values(count), inverse.first_values(count)) == identity_of(count)
    }
  } by {
    opposites_cancel(@factors, inverse.factors, count)
  }

  inverse
}

pub spec fn are_opposite(a: [Factor], b: [Factor]) -> Bool {
  a.size == b.size and every i in 0..a.size {
    identical(a[i].base, b[i].base) and b[i].exponent.value() == -a[i].exponent.value()
  }
}

// Products and inverses of multiplicative functions are multiplicative.
pub fn Product.is_multiplicative(self) -> Bool {
  // Values that a caller chose freely are never taken on trust.
  claim if result {
    every factor in @factors { factor.base is not :table(_) | :rule(_) | :exponential(_) }
  }

  @factors.all(factor => factor.base.is_multiplicative())
}

// Returns a numerator and a denominator, neither of which has an inverse in it.
pub fn Product.as_fraction(self) -> (Product, Product) {
  claim result.0.has_no_inverses() and result.1.has_no_inverses()
  claim result.1.factors.is_empty() == @has_no_inverses()
  claim if @is_of_tables() {
    result.0.is_of_tables() and result.1.is_of_tables() and result.1.has_only_units()
  }

  claim every count: Int {
    if @is_defined() and count >= 1 {
      product_of(@first_values(count), result.1.first_values(count)) == result.0.first_values(count)
    }
  }

  above = Product { factors: @factors.filter(factor => not factor.exponent.to_integer().negative) }
  inverses = Product { factors: @factors.filter(factor => factor.exponent.to_integer().negative) }
  prove identical(above.factors, with_sign(@factors, false))
    and identical(inverses.factors, with_sign(@factors, true))
  prove if @is_defined() { inverses.is_defined() and inverses.has_only_units() }
  below = inverses.inverse()
  prove every count: Int {
    if @is_defined() and count >= 1 {
      product_of(@first_values(count), below.first_values(count)) == above.first_values(count)
    }
  } by {
    splits_by_sign(@factors, count)
    laws.cancels(above.first_values(count), inverses.first_values(count), below.first_values(count))
  }

  (above, below)
}

// Returns the product of all the factors but the one at `index`.
pub fn Product.without(self, index: Int) -> Product {
  Product { factors: @factors[..index].list() + @factors[index + 1..].list() }
}

// Returns the product with the exponent at `index` lowered by one. Convolving with that base's
// inverse wouldn't do, since a rule doesn't cancel.
pub fn Product.with_one_fewer(self, index: Int) -> Product {
  claim if @has_no_inverses() { result.has_no_inverses() }

  var factors = @factors
  exponent = factors[index].exponent.sub(Number(1))
  if exponent.is_zero() { _ = factors.remove(index) } else { factors[index].exponent = exponent }
  Product { factors }
}

// Returns the product with half the exponents, if they're all even.
pub fn Product.square_root(self) -> Product? {
  claim if @has_no_inverses() and result is some(root) { root.has_no_inverses() }

  var factors = List<Factor>()
  for factor in @factors {
    factors.push(Factor { ..factor, exponent: try factor.exponent.exact_div(Number(2)) })
  }

  Product { factors }
}

pub spec fn sure_of(factors: [Factor]) -> [Factor] {
  factors.filter(factor => factor.base.is_multiplicative())
}

pub spec fn others_of(factors: [Factor]) -> [Factor] {
  factors.filter(factor => not factor.base.is_multiplicative())
}

// Returns the factors that are sure to be multiplicative, and the others.
pub fn Product.split_off_multiplicative(self) -> (Product, Product) {
  claim result.0.is_multiplicative()
  claim identical(result.0.factors, sure_of(@factors)),
    identical(result.1.factors, others_of(@factors))
  claim every count: Int {
    product_of(result.0.first_values(count), result.1.first_values(count)) == @first_values(count)
  }

  prove every count: Int {
    product_of(values_of(sure_of(@factors), count), values_of(others_of(@factors), count))
      == @first_values(count)
  } by {
    splits_in_two(@factors, count)
  }

  (
    Product { factors: @factors.filter(factor => factor.base.is_multiplicative()) },
    Product { factors: @factors.filter(factor => not factor.base.is_multiplicative()) },
  )
}
