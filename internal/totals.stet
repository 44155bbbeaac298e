// Chooses how to find a product's running total.

part totals_proofs

import ./arithmetic { Arithmetic }
import ./base { Base }
import ./column { Column }
import ./definitions { Values, identity_of, product_of, total_to }
import ./formula { Formula }
import ./fractions { head_of }
import ./hyperbola
import ./laws
import ./listing
import ./number { Number, exact }
import ./operand { Operand, Totals }
import ./product { Factor, Product }
import ./regions { rows_to }
import ./rough
import ./rows { Rows, sum_of_pairs }
import ./rules { Summed }
import ./total_arithmetic

// Up to this, it's quicker to add up the values than to make lists of totals.
const most_added = 48

// Below this, leaving out the multiples of small primes costs more than it saves.
const least_rough = 1 << 22

const no_shift: List<(Int, Int)> = [(1, 1)]

// Whether `total` is proved from end to end for this product. The others go through the sieve, the
// rows in floats, a caller's rule or a higher power's formula.
pub spec fn is_proved_for(product: Product) -> Bool {
  (product.is_of_tables() and any factor in product.factors { factor.exponent.value() < 0 })
    or (product.factors.size <= 1 and every factor in product.factors {
      factor.exponent.value() == 1 and factor.base.has_plain_total()
    })
}

// Returns the sum of the values at 1 to n.
// allow(may-not-terminate): it only calls itself for the squares, and then without them.
pub fn total(product: Product, n: Int) -> Number {
  require n >= 1
  claim if is_proved_for(product) { result.value() == total_to(product.first_values(n), n) }

  // The shortest products need no lists of totals, so they reach much further.
  if product.lone_base() is some(lone) {
    proof base.sums_are_totals(lone, n)

    // The product's total is the base's.
    prove if is_proved_for(product) {
      lone.has_plain_total() and total_to(product.first_values(n), n) == lone.sum_to(n)
    }

    return lone.total(n)
  }

  // So what's left to prove is a fraction of tables. Saying so keeps the proof quick.
  prove if is_proved_for(product) { product.is_of_tables() and not product.has_no_inverses() }

  match product.factors {
    [f] if f.base is :squares => return total(at_roots(f), n.isqrt())
    [f] if is_formula_times(f, 2, n) => {
      formula = Formula.new(f.base, n)
      return hyperbola.total_of_pair(formula, formula, n)
    }
    [f] if is_formula_times(f, 3, n) => return hyperbola.total_of_cube(Formula.new(f.base, n), n)
    [f, g] if f.base is :squares and is_formula_times(g, 1, n) =>
      return hyperbola.total_over_squares(at_roots(f), Formula.new(g.base, n), n)
    [g, f] if f.base is :squares and is_formula_times(g, 1, n) =>
      return hyperbola.total_over_squares(at_roots(f), Formula.new(g.base, n), n)
    [f, g] if is_formula_times(f, 1, n) and is_formula_times(g, 1, n) =>
      return hyperbola.total_of_pair(Formula.new(f.base, n), Formula.new(g.base, n), n)
    else => {}
  }

  if n <= most_added { return total_by_adding(product, n) }
  (numerator, denominator) = product.as_fraction()
  if denominator.factors.is_empty() { return total_without_inverses(product, n) }
  total_of_fraction(numerator, denominator, n, is_rough: n >= least_rough)
}

fn total_by_adding(product: Product, count: Size) -> Number {
  claim if product.is_of_tables() {
    result.value() == total_to(product.first_values(count), count)
  }

  values = listing.list(product, count)
  var sum = Number(0)
  for i, value in values {
    invariant sum.value() == total_to(exact(values), i)

    sum = sum.add(value)
  }

  sum
}

// Whether q is `h / d`, and those are made of tables.
spec fn is_fraction(q: Values, h: Product, d: Product, n: Int) -> Bool {
  h.is_of_tables()
    and d.is_of_tables()
    and d.has_only_units()
    and q.items.size == n
    and product_of(q.items, d.first_values(n)) == h.first_values(n)
}

fn is_formula_times(factor: Factor, count: Int, n: Int) -> Bool {
  factor.exponent == Number(count) and factor.base.has_total_formula(n)
}

// A power of the squares is 0 except at each `x²`, where it has this function's value at x.
fn at_roots(factor: Factor) -> Product {
  Product.of_factor(Factor { base: :power(0), exponent: factor.exponent })
}

// The last convolution is only needed up to n itself, which takes `√n` steps.
fn total_without_inverses(product: Product, n: Int) -> Number {
  proved require product.has_no_inverses()

  if product.square_root() is some(root) {
    half = operand_of(root, n)
    return sum_of_pairs(half, half, 1, 0, 0)
  }

  odd = product.factors.find_where(factor => factor.exponent.exact_div(Number(2)) is none)
    else panic("a product of even powers has a square root")
  last = Product.of(product.factors[odd].base)
  sum_of_pairs(operand_of(product.with_one_fewer(odd), n), operand_of(last, n), 1, 0, 0)
}

// Returns the total of `q = h / d`, which is that of `q' + c * h - c * d * q'`. Here `q'` and c are
// the heads of q and of `1 / d`, as fractions.stet explains.
//
// If `is_rough` and d has a factor of all ones, both h and d are first rid of that factor's small
// primes. That leaves c and d with far fewer values that aren't 0.
fn total_of_fraction(h: Product, d: Product, n: Int, is_rough: Bool) -> Number {
  require n >= 1
  proved require h.has_no_inverses(), d.has_no_inverses()
  claim every f: Values {
    if is_fraction(f, h, d, n) { result.value() == total_to(f.items, n) }
  }

  root = n.isqrt()
  inverse = d.inverse()
  spec undoing = inverse.first_values(n)
  whole = h.convolve(inverse)
  q = head_operand(whole, n)
  has_ones = is_rough and d.factors.any(factor => factor.base is :power(0))
  sparse = if has_ones { with_rough_for_ones(d) } else { d }
  c = head_operand(if has_ones { sparse.inverse() } else { inverse }, n)
  with_h = total_with_shifts(c, h, if has_ones { rough.signed_divisors } else { no_shift })
  triple = total_arithmetic.total_of_triple(c, operand_of(sparse, n), q)

  spec is_proved = h.is_of_tables() and d.is_of_tables() and d.has_only_units()
  spec q_head = Values { items: head_of(whole.first_values(n), root) }
  spec c_head = Values { items: head_of(undoing, root) }
  spec divisor = Values { items: d.first_values(n) }
  proof if is_proved {
    operand.root_of(q.totals)
    prove not has_ones and whole.first_values(n) == product_of(h.first_values(n), undoing)
    prove c.totals.are_of(c_head.items) and q.totals.are_of(q_head.items)
    fractions.head_ends(undoing, h.first_values(n), n, root)
    fractions.head_ends(whole.first_values(n), h.first_values(n), n, root)
    regions.total_of_product(c_head.items, h.first_values(n), n)
    prove with_h.value() == total_to(product_of(c_head.items, h.first_values(n)), n)
    prove triple.value()
      == total_to(product_of(c_head.items, product_of(divisor.items, q_head.items)), n)
    prove q.totals.low_total(root) == total_to(q_head.items, n)
  }

  total = q.totals.up_to(root).add(with_h).sub(triple)
  prove every f: Values {
    if is_fraction(f, h, d, n) { total.value() == total_to(f.items, n) }
  } by {
    laws.cancels(f.items, divisor.items, undoing)
    fractions.multiplied_out(f.items, divisor.items, undoing, root)
  }

  total
}

// Replaces one factor of all ones with the rough numbers.
fn with_rough_for_ones(product: Product) -> Product {
  claim if product.has_no_inverses() { result.has_no_inverses() }

  ones = product.factors.find_where(factor => factor.base is :power(0))
    else panic("the product has a factor of all ones")
  product.with_one_fewer(ones).convolve(Product.of(:rough))
}

// Returns the operand of the function that has these values up to the root of n, and zeros after.
fn head_operand(product: Product, n: Int) -> Operand {
  require n >= 1
  claim result.totals.n == n
  claim if product.is_of_tables() {
    result.totals.are_of(head_of(product.first_values(n), n.isqrt()))
  }

  values = listing.column_of(product, n.isqrt())
  proof if product.is_of_tables() { totals_of_head(product, values.items(), n) }
  Operand.new(n, values, none)
}

// Returns the total of the product of c, h and the function that has these signs at these numbers.
// c is 0 past the root.
fn total_with_shifts(c: Operand, h: Product, shifts: [(Int, Int)]) -> Number {
  spec is_proved = h.is_of_tables() and shifts.size == 1 and shifts[0] == (1, 1)
  proved require h.has_no_inverses()
  claim every f: Values {
    if is_proved
        and c.totals.are_of(f.items)
        and total_to(f.items, c.totals.n) == total_to(f.items, c.totals.root) {
      result.value() == rows_to(f.items, h.first_values(c.totals.n), c.totals.n, c.totals.root)
    }
  }

  (n, root) = (c.totals.n, c.totals.root)
  proof operand.root_of(c.totals)
  if h.factors.is_empty() {
    var sum = Number(0)
    for i, shift in shifts {
      invariant if is_proved { sum.value() == i * c.totals.total_over(1) }

      sum = sum.add(c.totals.up_to_quotient(shift.0).mul(Number(shift.1)))
    }

    prove every f: Values {
      if c.totals.are_of(f.items) {
        c.totals.total_over(1) == total_to(f.items, n)
          and rows_to(f.items, identity_of(n), n, root) == total_to(f.items, root)
      }
    } by {
      rows.total_is_right(c.totals, f.items, 1)
      rows_of_identity(f.items, n, root)
    }

    return sum
  }

  weighted = shifts.map(((z, sign)) => {
    (Number(sign), Rows { z, limit: n / z, after: 0, last: min(root, n / z) })
  })

  totals = totals_of(h, n)
  proof if is_proved { rows.same_root(c.totals, totals) }
  prove every f: Values {
    if is_proved and c.totals.are_of(f.items) {
      rows.sum_with_weights(c, totals, weighted) == rows_to(f.items, h.first_values(n), n, root)
    }
  } by {
    rows.rows_are_right(c, totals, f.items, h.first_values(n), 1, root)
  }

  rows.weighted_sum(c, totals, weighted)
}

// Whether the totals at every quotient are proved for this product. The others need a caller's
// rule or a higher power's formula.
pub spec fn has_plain_totals(product: Product) -> Bool {
  product.is_defined() and every factor in product.factors { factor.base.has_plain_total() }
}

// Makes one pass for each plain rule in the product, which finds its totals at the quotients of all
// these numbers, as far as `reach`. There's an item for each factor.
pub fn sum_rules(product: Product, numbers: [Int], reach: Int) -> List<Summed?> {
  product.factors.map(factor => {
    if factor.base is :rule(rule) { Summed.new(rule.value, numbers, reach) } else { none }
  })
}

// Returns the totals at every quotient of n, cut off after `n / first`. It asks for no value past
// there. If it's given what `sum_rules` found, a plain rule needs no further pass.
pub fn totals_of(product: Product, n: Int, first: Int = 1, summed: [Summed?] = []) -> Totals {
  require operand.can_cut_off(n, first)
  claim if has_plain_totals(product) {
    result.n == n and result.are_of(product.first_values(n / first))
  }

  if product.lone_base() is some(lone) {
    values = listing.column_of(product, n.isqrt())
    proof if has_plain_totals(product) { totals_of_base(lone, values.items(), n, n / first) }
    return Totals.new(n, values, high_totals(lone, n, first, summed.first() else none))
  }

  operand_of(product, n, first, summed).into_totals()
}

fn high_totals(base: Base, n: Int, first: Int, summed: read Summed?) -> Column {
  proved require operand.can_cut_off(n, first)
  claim result.cells.size == operand.high_count(n)
  claim if base.has_plain_total() {
    operand.are_high(result.items(), base.first_values(n / first), n, 1)
  }

  last = operand.high_count(n)
  found = if base is :rule(_) and summed is some(pass) {
    pass.at_quotients(n, first, last)
  } else {
    base.totals(n, first, last)
  }

  spec f = Values { items: base.first_values(n / first) }
  proof if base.has_plain_total() {
    high_of_base(base, found.items(), n, first)
    prove operand.is_cut_off(f.items, n, first)
      and operand.are_high(found.items(), f.items, n, first)
  }

  operand.cut_off(found, first)
}

fn operand_of(product: Product, n: Int, first: Int = 1, summed: [Summed?] = []) -> Operand {
  require operand.can_cut_off(n, first)
  claim if has_plain_totals(product) {
    result.totals.n == n and result.totals.are_of(product.first_values(n / first))
  }

  operands = Operands { n, first, summed }
  proof laws.identity_changes_nothing(product.first_values(n / first))
  prove if n >= 1 {
    arithmetic.shows_or_none(operands, none, Values { items: identity_of(n / first) })
  }

  arithmetic.evaluate(operands, product, none).into_owned()
}

fn operand_of_base(base: Base, n: Int, first: Int, summed: read Summed?) -> Operand {
  proved require operand.can_cut_off(n, first)
  claim if base.has_plain_total() {
    result.totals.n == n and result.totals.are_of(base.first_values(n / first))
  }

  values = listing.column_of(Product.of(base), n.isqrt())
  proof if base.has_plain_total() { totals_of_base(base, values.items(), n, n / first) }
  Operand.new(n, values, high_totals(base, n, first, summed))
}

// Shows a function by its totals at the quotients of n, cut off after `n / first`.
data Operands { n: Int, first: Int, summed: [Summed?] } where operand.can_cut_off(n, first)

Operands is Arithmetic {
  View = Frozen<Operand>

  spec fn shows(self, view: Frozen<Operand>, f: Values) -> Bool {
    view.totals.n == @n and f.items.size == @reach() and view.totals.are_of(f.items)
  }

  spec fn reach(self) -> Int { @n / @first }

  spec fn covers(self, base: Base) -> Bool { base.has_plain_total() }

  fn view(self, base: Base) -> Frozen<Operand> {
    Frozen.of(operand_of_base(base, @n, @first, none))
  }

  fn view_of_factor(self, base: Base, index: Int) -> Frozen<Operand> {
    Frozen.of(operand_of_base(base, @n, @first, @summed.get(index) else none))
  }

  fn convolve(self, f: Frozen<Operand>, g: Frozen<Operand>) -> Frozen<Operand> {
    Frozen.of(total_arithmetic.convolve(f.value, g.value, @first))
  }

  fn divide(self, h: Frozen<Operand>, g: Frozen<Operand>) -> Frozen<Operand> {
    Frozen.of(total_arithmetic.divide(h.value, g.value, @first))
  }
}
