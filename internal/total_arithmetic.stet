// Arithmetic on running totals, in about `n^(2/3)` steps and with memory for `√n` numbers.

part total_arithmetic_proofs

import parallel
import ./column { Column }
import ./definitions {
  Values, identity_of, inverse_of, is_invertible, product_of, quotient, quotient_at, total_to,
  value_at,
}
import ./fractions { head_of, is_zero_to, minus }
import ./laws
import ./number { Number, SumOfProducts, exact }
import ./operand { Operand, Totals, are_high, counted, is_cut_off }
import ./pairs
import ./regions { pairs_above, slices_to, wedge_to }
import ./rows { Pairs, Rows, Weighted, add_rows, sum_of_pairs }
import ./splits { Convolution, Quotient }

// Below this, a total takes less time than waking the other cores.
const least_shared = 1 << 20

// Returns the totals of the product of two functions, cut off after `n / first`.
pub fn convolve(f: Operand, g: Operand, first: Int = 1) -> Operand {
  require f.totals.n == g.totals.n, operand.can_cut_off(f.totals.n, first)

  claim result.totals.n == f.totals.n
  claim every a: Values {
    every b: Values {
      if are_of(f, g, a, b) and is_cut_off(a.items, f.totals.n, first) {
        result.totals.are_of(product_of(a.items, b.items))
      }
    }
  }

  (n, root) = (f.totals.n, f.totals.root)
  proof operand.root_of(f.totals)
  proof rows.same_root(f.totals, g.totals)
  high = operand.cut_off(high_totals(f, g, first), first)
  products = Convolution { f: values_of(f.totals), g: values_of(g.totals) }
  values = Column.from_source(root, products)
  prove every a: Values {
    every b: Values {
      if are_of(f, g, a, b) and is_cut_off(a.items, n, first) {
        (every x in 0..root + 1 {
          total_to(values.items(), x) == total_to(product_of(a.items, b.items), x)
        }) and are_high(high.items(), product_of(a.items, b.items), n, 1)
      }
    }
  } by {
    spec both = Values { items: product_of(a.items, b.items) }
    prove is_cut_off(both.items, n, first)
    prove are_high(high.items(), both.items, n, 1)
    prove laws.agree(products.f.items(), a.items, root)
      and laws.agree(products.g.items(), b.items, root)
    laws.product_agrees(values.items(), products.f.items(), products.g.items(), a.items, b.items)
    laws.totals_agree(values.items(), product_of(a.items, b.items), root)
  }

  Operand.new(n, values, high)
}

// Returns the totals of `h / g`, cut off after `n / first`. The first value of g is 1 or -1.
//
// As fractions.stet explains, that's its head, plus the excess times the head of `1 / g`.
pub fn divide(h: Operand, g: Operand, first: Int = 1) -> Operand {
  require h.totals.n == g.totals.n, operand.can_cut_off(h.totals.n, first)

  spec size = h.totals.n / first
  claim result.totals.n == h.totals.n
  claim every a: Values {
    every b: Values {
      if are_of(h, g, a, b) and a.items.size == size and b.items.size == size {
        result.totals.are_of(quotient(a.items, b.items, size))
      }
    }
  }

  (n, root) = (h.totals.n, h.totals.root)
  proof operand.root_of(h.totals)
  proof rows.same_root(h.totals, g.totals)
  (dividend, divisor) = (values_of(h.totals), values_of(g.totals))
  identity = Frozen.of(Column.filled_by(root, i => Number(Int(i == 0))))
  head = head_of_quotient(dividend, divisor, n)
  inverse = head_of_quotient(identity, divisor, n)
  proof rows.same_root(h.totals, inverse.totals)
  proof rows.same_root(h.totals, head.totals)
  excess = excess_of(h, head, g, first)
  tail = high_totals(inverse, excess, first)
  found = with_tail(head.totals, tail, first)
  prove every a: Values {
    every b: Values {
      if are_of(h, g, a, b) and a.items.size == size and b.items.size == size {
        found.totals.are_of(quotient(a.items, b.items, size))
      }
    }
  } by {
    spec (q, one) =
      (Values { items: quotient(a.items, b.items, size) }, Values { items: identity_of(size) })
    spec c_head = Values { items: head_of(inverse_of(b.items), root) }
    spec e = Values { items: fractions.excess_of(a.items, b.items, root) }
    prove laws.agree(dividend.items(), a.items, root) and laws.agree(divisor.items(), b.items, root)
    prove root <= size and laws.agree(identity.items(), one.items, root)
    fractions.tail_from_heads(a.items, b.items, root, 0)
    prove are_of(inverse, excess, c_head, e)
    tail_is_right(tail.items(), a.items, b.items, n, root, first)
    prove found.totals.are_of(q.items)
  }

  found
}

// Returns the totals of the function that's `h / g` up to the root of n, and 0 after it.
fn head_of_quotient(h: Frozen<Column>, g: Frozen<Column>, n: Int) -> Operand {
  spec root = n.isqrt()
  proved require n >= 1
  claim result.totals.n == n, is_invertible(g.items())
  claim every a: Values {
    every b: Values {
      if laws.agree(h.items(), a.items, root)
          and laws.agree(g.items(), b.items, root)
          and root <= a.items.size {
        result.totals.are_of(head_of(quotient(a.items, b.items, a.items.size), root))
      }
    }
  }

  values = Column.from_source(n.isqrt(), Quotient.new(h, g, n.isqrt()))
  spec low = values
  head = Operand.new(n, values, none)
  prove every a: Values {
    every b: Values {
      if laws.agree(h.items(), a.items, root)
          and laws.agree(g.items(), b.items, root)
          and root <= a.items.size {
        head.totals.are_of(head_of(quotient(a.items, b.items, a.items.size), root))
      }
    }
  } by {
    quotients_agree(low.items(), h.items(), g.items(), a.items, b.items)
    operand.root_of(head.totals)
    is_a_head(head.totals, low, quotient(a.items, b.items, a.items.size))
  }

  head
}

// Returns the totals of a function from those of its head, and of its values past the root.
fn with_tail(head: Totals, tail: Column, first: Int) -> Operand {
  proved require operand.can_cut_off(head.n, first), tail.cells.size == head.high_count - first + 1
  claim result.totals.n == head.n
  claim every f: Values {
    if head.are_of(head_of(f.items, head.root))
        and is_cut_off(f.items, head.n, first)
        and is_tail(tail.items(), f.items, head.n, head.root, first) {
      result.totals.are_of(f.items)
    }
  }

  proof operand.root_of(head)
  var sums = Column.zeros(tail.cells.size)
  for i in 0..tail.cells.size {
    invariant every k in 0..i {
      sums.items()[k] == head.low_total(head.root) + tail.items()[k]
    }

    sums.set(i, head.up_to(head.root).add(tail.at(i)))
  }

  values = Column.from_source(head.root, head)
  spec (low, high) = (values, sums.items())
  whole = Operand.new(head.n, values, operand.cut_off(sums, first))
  prove every f: Values {
    if head.are_of(head_of(f.items, head.root))
        and is_cut_off(f.items, head.n, first)
        and is_tail(tail.items(), f.items, head.n, head.root, first) {
      whole.totals.are_of(f.items)
    }
  } by {
    prove every x in 1..head.root + 1 {
      head.low_value(x) == value_at(head_of(f.items, head.root), x)
    }

    prove laws.agree(low.items(), f.items, head.root)
    laws.totals_agree(head_of(f.items, head.root), f.items, head.root)
    prove are_high(high, f.items, head.n, first)
    operand.are_right(whole.totals, low, f.items)
  }

  whole
}

// Returns the totals of `h - f * g`, where that's 0 up to the root.
fn excess_of(h: Operand, f: Operand, g: Operand, first: Int) -> Operand {
  spec size = h.totals.n / first
  proved require h.totals.n == f.totals.n, f.totals.n == g.totals.n
  proved require operand.can_cut_off(h.totals.n, first)
  claim result.totals.n == h.totals.n
  claim every c: Values {
    every a: Values {
      every b: Values {
        if h.totals.are_of(c.items)
            and are_of(f, g, a, b)
            and c.items.size == size
            and a.items.size == size
            and is_zero_to(minus(c.items, product_of(a.items, b.items)), h.totals.root) {
          result.totals.are_of(minus(c.items, product_of(a.items, b.items)))
        }
      }
    }
  }

  (n, root) = (h.totals.n, h.totals.root)
  proof operand.root_of(h.totals)
  proof rows.same_root(h.totals, f.totals)
  near = high_totals(f, g, first)
  var gaps = Column.zeros(near.cells.size)
  for i in 0..near.cells.size {
    invariant gaps.cells.size == near.cells.size
    invariant every k in 0..i {
      gaps.items()[k] == h.totals.total_over(first + k) - near.items()[k]
    }

    gaps.set(i, h.totals.up_to_quotient(first + i).sub(near.at(i)))
  }

  zeros = Column.filled_by(root, _ => Number(0))
  spec (low, high) = (zeros, gaps.items())
  excess = Operand.new(n, zeros, operand.cut_off(gaps, first))
  prove every c: Values {
    every a: Values {
      every b: Values {
        if h.totals.are_of(c.items)
            and are_of(f, g, a, b)
            and c.items.size == size
            and a.items.size == size
            and is_zero_to(minus(c.items, product_of(a.items, b.items)), root) {
          excess.totals.are_of(minus(c.items, product_of(a.items, b.items)))
        }
      }
    }
  } by {
    spec e = Values { items: minus(c.items, product_of(a.items, b.items)) }
    prove are_high(near.items(), product_of(a.items, b.items), n, first)
    prove every i in 0..near.cells.size { high[i] == total_to(e.items, n / (first + i)) } by {
      fractions.totals_subtract(c.items, product_of(a.items, b.items), n / (first + i))
      rows.total_is_right(h.totals, c.items, first + i)
    }

    prove is_cut_off(e.items, n, first) and are_high(high, e.items, n, first)
    operand.are_right(excess.totals, low, e.items)
  }

  excess
}

// Returns the product's totals up to `n / z`, from the first z on, while that's above the root.
// They're shared out among the cores in bands, each of which is a stretch of z.
fn high_totals(f: Operand, g: Operand, first: Int) -> Column {
  require 1 <= first <= f.totals.high_count + 1
  claim result.cells.size == f.totals.high_count - first + 1
  claim every a: Values {
    every b: Values {
      if are_of(f, g, a, b) and f.totals.n / first <= a.items.size {
        are_high(result.items(), product_of(a.items, b.items), f.totals.n, first)
      }
    }
  } by {
    prove are_totals(result.items(), result.cells.size, first, a, b, f.totals.n)
    totals_are_high(result.items(), first, a, b, f.totals.n)
  }

  (n, count) = (f.totals.n, f.totals.high_count)
  var bounds: List<Int> = [first]
  while bounds[bounds.size - 1] <= count {
    invariant bounds.size >= 1 and bounds[0] == first
    invariant every k in 0..bounds.size {
      first <= bounds[k] <= count + 1 and (k == 0 or bounds[k - 1] < bounds[k])
    }

    z = bounds[bounds.size - 1]
    bounds.push(min(z + min(z / 8 + if n < least_shared { count } else { 1 }, 4096), count + 1))
  }

  bands =
    parallel.filled_by(bounds.size - 1, i => totals_in_band(f, g, bounds[i], bounds[i + 1] - 1))
  var high = Column.zeros(count - first + 1)
  for i, band in bands {
    invariant high.cells.size == count - first + 1
    invariant every a: Values {
      every b: Values {
        if are_of(f, g, a, b) { are_totals(high.items(), bounds[i] - first, first, a, b, n) }
      }
    }

    for j, total in band {
      invariant high.cells.size == count - first + 1
      invariant every a: Values {
        every b: Values {
          if are_of(f, g, a, b) {
            are_totals(high.items(), bounds[i] - first + j, first, a, b, n)
          }
        }
      }

      high.set(bounds[i] - first + j, total)
    }
  }

  high
}

// Whether the first `count` items are the sums over the pairs under `n / z`, from the first z on.
spec fn are_totals(items: [Int], count: Int, first: Int, a: Values, b: Values, n: Int) -> Bool {
  first >= 1 and count <= items.size and every i in 0..count {
    items[i] == pairs_above(a.items, b.items, n / (first + i), 0, 0)
  }
}

fn values_of(totals: Totals) -> Frozen<Column> {
  claim result.cells.size == totals.root
  claim every i in 0..totals.root { result.items()[i] == totals.low_value(i + 1) }

  Frozen.of(Column.from_source(totals.root, totals))
}

// Returns the product's totals up to `n / z`, for each z from `first` to `last`.
//
// Once those limits are close together, few pairs lie between one and the next. So only the pairs
// with a small number in them are taken by rows for each total. The rest are each visited once.
fn totals_in_band(f: Operand, g: Operand, first: Int, last: Int) -> List<Number> {
  require 1 <= first <= last, f.totals.n == g.totals.n
  claim result.size == last - first + 1

  // That's so whatever the floats take to be small.
  claim every a: Values {
    every b: Values {
      if are_of(f, g, a, b) {
        are_totals(exact(result), result.size, first, a, b, f.totals.n)
      }
    }
  }

  n = f.totals.n
  (top, bottom) = (n / first, n / last)

  // Visiting a pair takes about six times as long as a row does, and this balances the two.
  sparseness = 12.0 * f.density() * g.density() / (f.density() + g.density())
  small = max((F64(top / first) * sparseness).to_int_clamped(), top / (f.totals.root + 1))
  if small >= bottom.isqrt() {
    return List.filled_by(last - first + 1, i => sum_of_pairs(f, g, first + i, 0, 0))
  }

  prove (small + 1) * (small + 1) <= bottom
  steps = steps_in_band(f, g, first, last, small)
  var totals = List.filled(steps.size, Number(0))
  corner = f.totals.up_to(small).mul(g.totals.up_to(small))
  var rest = sum_of_pairs(f, g, last, small, small).sub(corner)
  for i in reverse 0..steps.size {
    invariant every a: Values {
      every b: Values {
        if are_of(f, g, a, b) {
          rest.value()
              == pairs_above(a.items, b.items, n / min(first + i, last), small, small)
                - corner.value()
            and every k in i..totals.size {
              totals[k].value() == pairs_above(a.items, b.items, n / (first + k), 0, 0)
            }
        }
      }
    }

    rest = rest.add(steps[i].total())
    prove bottom <= n / (first + i)
    totals[i] = rest.add(sum_of_arms(f, g, first + i, small))
  }

  totals
}

// Returns the sum of each function's rows up to `small`, under `n / z`.
inline fn sum_of_arms(f: Operand, g: Operand, z: Int, small: Int) -> Number {
  spec limit = f.totals.n / z
  proved require z >= 1, 0 <= small <= f.totals.root, (small + 1) * (small + 1) <= limit
  claim every a: Values {
    every b: Values {
      if are_of(f, g, a, b) {
        result.value()
          == pairs_above(a.items, b.items, limit, 0, 0)
            - pairs_above(a.items, b.items, limit, small, small)
            + f.totals.low_total(small) * g.totals.low_total(small)
      }
    }
  } by {
    regions.arms_and_rest(a.items, b.items, limit, small)
    rows.rows_are_right(f, g.totals, a.items, b.items, z, small)
    rows.rows_are_right(g, f.totals, b.items, a.items, z, small)
    prove f.totals.low_total(small) == total_to(a.items, small)
      and g.totals.low_total(small) == total_to(b.items, small)
  }

  arm = Rows { z, limit: f.totals.n / z, after: 0, last: small }
  proof if f.totals.n == g.totals.n { rows.same_root(f.totals, g.totals) }
  var sum = SumOfProducts.new()
  add_rows(edit sum, f, g.totals, arm)
  add_rows(edit sum, g, f.totals, arm)
  sum.total()
}

// Item `z - first` is for the pairs that are under `n / z`, but not under the band's next limit.
fn steps_in_band(f: Operand, g: Operand, first: Int, last: Int, small: Int) -> List<SumOfProducts> {
  spec n = f.totals.n
  proved require 1 <= first <= last, small >= 0, small * small <= n / last
  proved require f.totals.n == g.totals.n, n / first / (small + 1) <= f.totals.root

  claim result.size == last - first + 1
  claim every a: Values {
    every b: Values {
      if are_of(f, g, a, b) {
        every k in 0..result.size {
          result[k].value()
            == pairs_above(a.items, b.items, n / (first + k), small, small)
              - pairs_above(a.items, b.items, n / min(first + k + 1, last), small, small)
        }
      }
    }
  } by {
    band_is_in_wedges(a.items, b.items, n, first, last, small)
  }

  proof rows.same_root(f.totals, g.totals)
  prove n / last <= n / first
  prove small <= (n / first).isqrt()
  var steps = List.filled(last - first + 1, SumOfProducts.new())
  add_steps(edit steps, f, g, first, small, slack: 1)
  add_steps(edit steps, g, f, first, small, slack: 0)
  steps
}

// Adds `f(x) * g(y)` to its step, where x is above `small` and y is above `x - slack`.
fn add_steps(
  edit steps: [SumOfProducts],
  f: Operand,
  g: Operand,
  first: Int,
  small: Int,
  slack: Int,
) {
  spec last = first + (old steps).size - 1
  proved require first >= 1, steps.size >= 1, 0 <= slack <= 1
  proved require small >= 0 and f.totals.n / first / (small + 1) <= f.totals.root
  claim every a: Values {
    every b: Values {
      if are_of(f, g, a, b) and small <= (f.totals.n / first).isqrt() {
        every k in 0..steps.size {
          steps[k].value()
            == (old steps)[k].value()
              + wedge_step(
                a.items,
                b.items,
                f.totals.n,
                first + k,
                last,
                slack,
                (f.totals.n / first).isqrt(),
              )
              - wedge_step(a.items, b.items, f.totals.n, first + k, last, slack, small)
        }
      }
    }
  } by {
    terms_are_wedges(f, g, a.items, b.items, first, last, slack, small)
  }

  n = f.totals.n
  (start, end) = (f.count_to(small), f.count_to((n / first).isqrt()))
  proof if small <= (n / first).isqrt() { operand.counts_grow(f, small, (n / first).isqrt()) }
  for i in start..end {
    invariant every k in 0..steps.size {
      steps[k].value()
        == (old steps)[k].value()
          + f.weighted_terms(row_steps(g.totals, n, first + k, last, slack), i)
          - f.weighted_terms(row_steps(g.totals, n, first + k, last, slack), start)
    }

    add_row_of_steps(edit steps, f.value(i), f.places[i], g, n, first, slack)
  }
}

inline fn add_row_of_steps(
  edit steps: [SumOfProducts],
  value: Number,
  x: Int,
  g: Operand,
  n: Int,
  first: Int,
  slack: Int,
) {
  spec last = first + (old steps).size - 1
  proved require first >= 1, steps.size >= 1, 0 <= slack <= 1, 1 <= x <= n
  claim every k in 0..steps.size {
    steps[k].value()
      == (old steps)[k].value() + value.value() * row_step(g.totals, n, first + k, last, slack, x)
  } by {
    row_has_its_step(g, n, x, first, last, first + k, slack)
  }

  limit = n / x
  start = g.count_to(max(x - slack, n / (first + steps.size - 1) / x))
  for j in start..g.count_to(n / first / x) {
    invariant every k in 0..steps.size {
      steps[k].value()
        == (old steps)[k].value() + value.value() * (
          g.weighted_terms(with_quotient(limit, first + k), j)
            - g.weighted_terms(with_quotient(limit, first + k), start)
        )
    }

    steps[limit / g.places[j] - first].add(value, g.value(j))
  }
}

// Returns the total up to n of the product of three functions.
pub fn total_of_triple(f: Operand, g: Operand, h: Operand) -> Number {
  require f.totals.n == g.totals.n, f.totals.n == h.totals.n

  // That's so wherever the floats put the sides.
  claim every a: Values {
    every b: Values {
      every c: Values {
        if are_of(f, g, a, b)
            and h.totals.are_of(c.items)
            and f.totals.n <= min(a.items.size, b.items.size) {
          result.value() == total_to(product_of(a.items, product_of(b.items, c.items)), f.totals.n)
        }
      }
    }
  }

  // One of a triple's numbers has to be within its side of a box whose volume is about n. It's
  // least work when each side has as many terms.
  (n, root) = (f.totals.n, f.totals.root)
  terms = (F64(n) * f.density() * g.density() * h.density()).cbrt()
  f_side = (terms / f.density()).to_int_clamped(0, root)
  g_side = (terms / g.density()).to_int_clamped(root / (f_side + 1), root)
  h_side = n / (f_side + 1) / (g_side + 1)

  total = sum_of_slices(f, f_side, g, h, 0, 0)
    .add(sum_of_slices(g, g_side, f, h, f_side, 0))
    .add(sum_of_slices(h, h_side, f, g, f_side, g_side))
  prove every a: Values {
    every b: Values {
      every c: Values {
        if are_of(f, g, a, b)
            and h.totals.are_of(c.items)
            and n <= min(a.items.size, b.items.size) {
          total.value() == total_to(product_of(a.items, product_of(b.items, c.items)), n)
        }
      }
    }
  } by {
    regions.three_kinds_of_slice(a.items, b.items, c.items, n, f_side, g_side)
  }

  total
}

spec fn are_of(f: Operand, g: Operand, a: Values, b: Values) -> Bool {
  f.totals.n == g.totals.n and f.totals.are_of(a.items) and g.totals.are_of(b.items)
}

// Returns the sum over the triples whose number for `outer` is at most `side`, and whose numbers
// for f and g are above `f_after` and `g_after`.
fn sum_of_slices(
  outer: Operand,
  side: Int,
  f: Operand,
  g: Operand,
  f_after: Int,
  g_after: Int,
) -> Number {
  proved require outer.totals.n == f.totals.n, f.totals.n == g.totals.n
  claim 0 <= side <= outer.totals.root
  claim every a: Values {
    every b: Values {
      every c: Values {
        if are_of(f, g, a, b) and outer.totals.are_of(c.items) {
          result.value() == slices_to(c.items, a.items, b.items, f.totals.n, f_after, g_after, side)
        }
      }
    }
  } by {
    terms_are_slices(outer, c.items, a.items, b.items, f_after, g_after, side)
  }

  var f_rows = List<Weighted>(), g_rows = List<Weighted>(), sum = SumOfProducts.new()
  for i in 0..outer.count_to(side) {
    invariant rows.are_for(f_rows, f, g.totals) and rows.are_for(g_rows, g, f.totals)
    invariant every a: Values {
      every b: Values {
        if are_of(f, g, a, b) {
          sum.value()
              + rows.sum_with_weights(f, g.totals, f_rows)
              + rows.sum_with_weights(g, f.totals, g_rows)
            == outer.weighted_terms(slices_of(a.items, b.items, f.totals.n, f_after, g_after), i)
        }
      }
    }

    (weight, pairs) = (outer.value(i), Pairs.new(f, g, outer.places[i], f_after, g_after))
    prove every a: Values {
      every b: Values {
        if are_of(f, g, a, b) {
          pairs.sum(f, g)
            == value_at(slices_of(a.items, b.items, f.totals.n, f_after, g_after), outer.places[i])
        }
      }
    }

    sum.add(weight, pairs.correction)
    f_rows.push((weight, pairs.f_rows))
    g_rows.push((weight, pairs.g_rows))
  }

  sum.total()
    .add(rows.weighted_sum(f, g.totals, f_rows))
    .add(rows.weighted_sum(g, f.totals, g_rows))
}
