// Works a product out in some view of a function, such as its first values or its totals.

part arithmetic_proofs

import big
import ./base { Base }
import ./definitions { Values, identity_of, is_invertible, power_of, product_of, quotient }
import ./laws
import ./product { Factor, Product, values_of }

// The view of each base, and the arithmetic on views.
pub trait Arithmetic {
  type View: Owned + Copy

  // Whether this is a view of the function that has these first values.
  spec shows(self, _view: Self.View, _values: Values) -> Bool { false }

  // How many of those values it depends on.
  spec reach(self) -> Int { 0 }

  // Whether this base's view is claimed to be right.
  spec covers(self, _base: Base) -> Bool { false }

  pure view(self, base: Base) -> Self.View
    claim if @covers(base) {
      @shows(result, Values { items: base.first_values(@reach()) })
    }

  // The same for the base of the product's factor at this index. Rules can't be compared, so that's
  // the only way to tell which one it is.
  pure view_of_factor(self, base: Base, _index: Int) -> Self.View {
    claim if @covers(base) {
      @shows(result, Values { items: base.first_values(@reach()) })
    }

    @view(base)
  }

  // Readies a view to be used more than once.
  pure keep(self, take view: Self.View) -> Self.View {
    claim every f: Values {
      if @shows(old view, f) { @shows(result, f) }
    }

    view
  }

  pure convolve(self, f: Self.View, g: Self.View) -> Self.View
    claim every a: Values {
      every b: Values {
        if a.items.size == @reach() and @shows(f, a) and @shows(g, b) {
          @shows(result, Values { items: product_of(a.items, b.items) })
        }
      }
    }

  pure divide(self, h: Self.View, g: Self.View) -> Self.View
    claim every a: Values {
      every b: Values {
        if a.items.size == @reach() and @shows(h, a) and @shows(g, b) {
          @shows(result, Values { items: quotient(a.items, b.items, @reach()) })
        }
      }
    }
}

// Whether this shows these values, where none stands for the identity.
pub spec fn shows_or_none<A: Arithmetic>(arithmetic: A, view: A.View?, values: Values) -> Bool {
  values.items.size == arithmetic.reach()
    and if view is some(shown) {
      arithmetic.shows(shown, values)
    } else {
      values.items == identity_of(arithmetic.reach())
    }
}

// Returns the view of `start` times the product. However many inverses there are, it divides at
// most once.
pub fn evaluate<A: Arithmetic>(arithmetic: A, product: Product, take start: A.View?) -> A.View {
  spec count = arithmetic.reach()
  spec is_covered = count >= 1
    and product.is_defined()
    and arithmetic.covers(:identity)
    and every factor in product.factors { arithmetic.covers(factor.base) }
  claim every f: Values {
    if is_covered and shows_or_none(arithmetic, old start, f) {
      arithmetic.shows(result, Values { items: product_of(f.items, product.first_values(count)) })
    }
  }

  spec (given, factors) = (start, product.factors)
  spec (above, below) = (side_of(factors, false, count), side_of(factors, true, count))
  prove Base.identity.first_values(count) == identity_of(count)
  numerator =
    multiply_out(arithmetic, product, start, negative: false) else arithmetic.view(:identity)

  found = multiply_out(arithmetic, product, none, negative: true)
  proof laws.identity_changes_nothing(below)

  prove if is_covered { shows_or_none(arithmetic, found, Values { items: below }) }
  prove every f: Values {
    if is_covered and f.items.size == count {
      quotient(product_of(f.items, above), below, count)
          == product_of(f.items, product.first_values(count))
        and (below != identity_of(count)
          or product_of(f.items, above) == product_of(f.items, product.first_values(count)))
    }
  } by {
    is_a_fraction(f.items, factors)
  }

  denominator = found else return numerator
  arithmetic.divide(numerator, denominator)
}

// The product of the factors whose exponents have this sign, as if those were positive.
spec fn side_of(factors: [Factor], negative: Bool, count: Int) -> [Int] {
  claim result.size == max(count, 0)

  last = factors.last() else return identity_of(count)
  rest = side_of(factors[..factors.size - 1], negative, count)
  times = last.exponent.value()
  if (times < 0) != negative { return rest }
  product_of(rest, power_of(last.base.first_values(count), max(times, -times)))
}

// Multiplies `start` by one side of the fraction. Returns none if there's nothing to convolve.
fn multiply_out<A: Arithmetic>(
  arithmetic: A,
  product: Product,
  take start: A.View?,
  negative: Bool,
) -> A.View? {
  spec count = arithmetic.reach()
  spec is_covered = every factor in product.factors { arithmetic.covers(factor.base) }
  claim every f: Values {
    if is_covered and shows_or_none(arithmetic, old start, f) {
      shows_or_none(arithmetic, result, Values {
        items: product_of(f.items, side_of(product.factors, negative, count)),
      })
    }
  }

  spec given = start
  prove every f: Values { product_of(f.items, identity_of(f.items.size)) == f.items }

  var so_far = start
  for at, factor in product.factors {
    invariant every f: Values {
      if is_covered and shows_or_none(arithmetic, given, f) {
        shows_or_none(arithmetic, so_far, Values {
          items: product_of(f.items, side_of(product.factors[..at], negative, count)),
        })
      }
    }

    exponent = factor.exponent.to_integer()
    if exponent.negative != negative { continue }
    next = power(arithmetic, factor.base, at, exponent.magnitude)
    spec (done, more) = (
      side_of(product.factors[..at], negative, count),
      power_of(factor.base.first_values(count), exponent.magnitude.value()),
    )
    proof laws.identity_changes_nothing(more)
    prove every f: Values {
      if f.items.size == count {
        product_of(product_of(f.items, done), more) == product_of(f.items, product_of(done, more))
      }
    } by {
      laws.associates(f.items, done, more)
    }

    so_far = if so_far is some(view) { arithmetic.convolve(view, next) } else { next }
  }

  so_far
}

// Convolves the base of the factor at `index` with itself `exponent` times, by repeated squaring.
fn power<A: Arithmetic>(arithmetic: A, base: Base, index: Int, exponent: big.Nat) -> A.View {
  spec values = base.first_values(arithmetic.reach())
  spec is_covered = arithmetic.reach() >= 0 and arithmetic.covers(base)
  require not exponent.is_zero()
  claim if is_covered {
    arithmetic.shows(result, Values { items: power_of(values, exponent.value()) })
  }

  proof laws.low_powers(values)
  view = arithmetic.view_of_factor(base, index)
  if exponent.bit_length() == 1 { return view }
  once = arithmetic.keep(view)
  var so_far = once
  for bit in reverse 0..exponent.bit_length() - 1 {
    invariant if is_covered {
      arithmetic.shows(so_far, Values {
        items: power_of(values, exponent.value() / big.power(2, bit)),
      })
    }

    spec half = exponent.value() / big.power(2, bit + 1)
    proof laws.divides_in_turn(exponent.value(), big.power(2, bit), 2)
    proof laws.exponents_add(values, half, half)
    so_far = arithmetic.keep(so_far)
    so_far = arithmetic.convolve(so_far, so_far)
    if exponent.has_bit(bit) { so_far = arithmetic.convolve(so_far, once) }
  }

  so_far
}
