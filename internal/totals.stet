// Chooses how to find a product's running total.

part totals_proofs

import ./arithmetic { Arithmetic }
import ./base { Base }
import ./column { Column }
import ./definitions { Values, identity_of, product_of, total_to }
import ./formula { Formula }
import ./hyperbola
import ./laws
import ./listing
import ./number { Number }
import ./operand { Operand, Totals }
import ./product { Factor, Product }
import ./quotients
import ./rough
import ./rows { Rows, sum_of_pairs }
import ./sharing

// Up to this, it's quicker to add up the values than to make lists of totals.
const most_added = 48

// Below this, leaving out the multiples of small primes costs more than it saves.
const least_rough = 1 << 22

// Whether `total` is proved from end to end for this product. The others go through the sieve, the
// rows in floats, a caller's rule or a higher power's formula.
pub spec fn is_proved_for(product: Product) -> Bool {
  product.factors.size <= 1 and every factor in product.factors {
    factor.exponent.value() == 1 and factor.base.has_plain_total()
  }
}

// Returns the sum of the values at 1 to n.
// allow(may-not-terminate): it only calls itself for the squares, and then without them.
pub fn total(product: Product, n: Int) -> Number {
  require n >= 1
  claim if is_proved_for(product) { result.value() == total_to(product.first_values(n), n) }

  proof shortest_totals(product, n)

  // The shortest products need no lists of totals, so they reach much further.
  match product.factors {
    [] => return Number(1)
    [f] if f.exponent == Number(1) => return f.base.total(n)
    [f] if f.base is :squares => return total(at_roots(f), n.isqrt())
    [f] if is_formula_times(f, 2, n) => {
      formula = Formula.new(f.base, n)
      return hyperbola.total_of_pair(formula, formula, n)
    }
    [f] if is_formula_times(f, 3, n) => return hyperbola.total_of_cube(Formula.new(f.base, n), n)
    [f, g] if f.base is :squares and is_formula_times(g, 1, n) =>
      return hyperbola.total_over_squares(at_roots(f), Formula.new(g.base, n), n)
    [g, f] if f.base is :squares and is_formula_times(g, 1, n) =>
      return hyperbola.total_over_squares(at_roots(f), Formula.new(g.base, n), n)
    [f, g] if is_formula_times(f, 1, n) and is_formula_times(g, 1, n) =>
      return hyperbola.total_of_pair(Formula.new(f.base, n), Formula.new(g.base, n), n)
    else => {}
  }

  if n <= most_added {
    values = listing.list(product, n)
    return sharing.sum(n, false, i => values[i])
  }

  (numerator, denominator) = product.as_fraction()
  if denominator.factors.is_empty() { return total_without_inverses(product, n) }
  total_of_fraction(numerator, denominator, n, is_rough: n >= least_rough)
}

fn is_formula_times(factor: Factor, count: Int, n: Int) -> Bool {
  factor.exponent == Number(count) and factor.base.has_total_formula(n)
}

// A power of the squares is 0 except at each `x²`, where it has this function's value at x.
fn at_roots(factor: Factor) -> Product {
  Product.of_factor(Factor { base: :power(0), exponent: factor.exponent })
}

// The last convolution is only needed up to n itself, which takes `√n` steps.
fn total_without_inverses(product: Product, n: Int) -> Number {
  if product.square_root() is some(root) {
    half = operand_of(root, n)
    return sum_of_pairs(half, half, 1, 0, 0)
  }

  odd = product.factors.first_where(factor => factor.exponent.exact_div(Number(2)) is none)
    else panic("a product of even powers has a square root")
  last = Product.of(odd.base)
  sum_of_pairs(operand_of(product.convolve(last.inverse()), n), operand_of(last, n), 1, 0, 0)
}

// Say that q is `h / d`, and write `q'` for q up to the root of n and 0 after it. Then `q - q'` is
// `(h - d * q') / d`. What's divided there is 0 up to the root, so up to n only the first values of
// `1 / d` matter. Calling those c, q's total is that of `q' + c * h - c * d * q'`.
//
// If `is_rough` and d has a factor of all ones, both h and d are first rid of that factor's small
// primes. That leaves c and d with far fewer values that aren't 0.
fn total_of_fraction(h: Product, take d: Product, n: Int, is_rough: Bool) -> Number {
  root = n.isqrt()
  q = Operand.new(n, listing.column_of(h.convolve(d.inverse()), root), none)
  has_ones = is_rough and d.factors.any(factor => factor.base is :power(0))
  sparse = if has_ones {
    d.convolve(Product.of(:power(0)).inverse()).convolve(Product.of(:rough))
  } else {
    d
  }

  c = Operand.new(n, listing.column_of(sparse.inverse(), root), none)
  shifts = rough.signed_divisors[..if has_ones { rough.signed_divisors.size } else { 1 }]

  with_h = total_with_shifts(c, h, shifts)
  q.totals.up_to(root).add(with_h).sub(quotients.total_of_triple(c, operand_of(sparse, n), q))
}

// Returns the total of the product of c, h and the function that has these signs at these numbers.
fn total_with_shifts(c: Operand, h: Product, shifts: [(Int, Int)]) -> Number {
  (n, root) = (c.totals.n, c.totals.root)
  if h.factors.is_empty() {
    return sharing.sum(
      shifts.size,
      false,
      i => c.totals.up_to_quotient(shifts[i].0).mul(Number(shifts[i].1)),
    )
  }

  weighted = shifts.map(((z, sign)) => {
    (Number(sign), Rows { z, limit: n / z, after: 0, last: min(root, n / z) })
  })

  rows.weighted_sum(c, totals_of(h, n), weighted)
}

// These are for a product with no inverses.
fn totals_of(product: Product, n: Int) -> Totals {
  if product.factors is [f] and f.exponent == Number(1) {
    return Totals.new(
      n,
      listing.column_of(product, n.isqrt()),
      f.base.totals(n, operand.high_count(n)),
    )
  }

  operand_of(product, n).into_totals()
}

fn operand_of(product: Product, n: Int) -> Operand {
  claim if n >= 1
      and product.is_defined()
      and every factor in product.factors { factor.base.has_plain_total() } {
    result.totals.n == n and result.totals.are_of(product.first_values(n))
  }

  proof laws.identity_changes_nothing(product.first_values(n))
  prove if n >= 1 {
    arithmetic.shows_or_none(Operands { n }, none, Values { items: identity_of(n) })
  }

  arithmetic.evaluate(Operands { n }, product, none).into_owned()
}

// Shows a function by its totals at the quotients of n.
data Operands { n: Int }

Operands is Arithmetic {
  View = Frozen<Operand>

  spec fn shows(self, view: Frozen<Operand>, f: Values) -> Bool {
    view.totals.n == @n and view.totals.are_of(f.items)
  }

  spec fn reach(self) -> Int { @n }

  spec fn covers(self, base: Base) -> Bool { base.has_plain_total() }

  fn view(self, base: Base) -> Frozen<Operand> {
    values = listing.column_of(Product.of(base), @n.isqrt())
    proof if base.has_plain_total() { totals_of_base(base, values.items(), @n) }
    Frozen.of(Operand.new(@n, values, base.totals(@n, operand.high_count(@n))))
  }

  fn convolve(self, f: Frozen<Operand>, g: Frozen<Operand>) -> Frozen<Operand> {
    Frozen.of(quotients.convolve(f.value, g.value))
  }

  fn divide(self, _h: Frozen<Operand>, _g: Frozen<Operand>) -> Frozen<Operand> {
    panic("the product has no inverses")
  }
}
