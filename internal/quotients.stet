// Arithmetic on running totals, in about `n^(2/3)` steps and with memory for `√n` numbers.

part quotients_proofs

import parallel
import ./column { Column }
import ./definitions { Values, product_of, total_to, value_at }
import ./number { Number, SumOfProducts }
import ./operand { Operand }
import ./regions { pairs_above, slices_to }
import ./rows { Pairs, Rows, Weighted, add_rows, sum_of_pairs }
import ./splits { Convolution }

// Below this, a total takes less time than waking the other cores.
const least_shared = 1 << 20

// Returns the totals of the product of two functions.
pub fn convolve(f: Operand, g: Operand) -> Operand {
  require f.totals.n == g.totals.n

  (n, root, count) = (f.totals.n, f.totals.root, f.totals.high_count)
  var bounds: List<Int> = [1]
  while bounds[bounds.size - 1] <= count {
    z = bounds[bounds.size - 1]
    bounds.push(min(z + min(z / 8 + if n < least_shared { count } else { 1 }, 4096), count + 1))
  }

  runs = parallel.filled_by(bounds.size - 1, i => totals_in_run(f, g, bounds[i], bounds[i + 1] - 1))
  var high = Column.zeros(count)
  for i, run in runs {
    invariant high.cells.size == count

    for j, total in run {
      invariant high.cells.size == count

      high.set(bounds[i] - 1 + j, total)
    }
  }

  values = Convolution { f: values_of(f), g: values_of(g) }
  Operand.new(n, Column.from_source(root, values), high)
}

fn values_of(f: Operand) -> Frozen<Column> {
  Frozen.of(Column.filled_by(f.totals.root, i => f.totals.at(i + 1)))
}

// Returns the product's totals up to `n / z`, for each z from `first` to `last`.
//
// Once those limits are close together, few pairs lie between one and the next. So only the pairs
// with a small number in them are taken by rows for each total. The rest are each visited once.
fn totals_in_run(f: Operand, g: Operand, first: Int, last: Int) -> List<Number> {
  n = f.totals.n
  (top, bottom) = (n / first, n / last)

  // Visiting a pair takes about six times as long as a row does, and this balances the two.
  sparseness = 12.0 * f.density() * g.density() / (f.density() + g.density())
  small = max((F64(top / first) * sparseness).to_int_clamped(), top / (f.totals.root + 1))
  if small >= bottom.isqrt() {
    return List.filled_by(last - first + 1, i => sum_of_pairs(f, g, first + i, 0, 0))
  }

  // Item `z - first` is for the pairs that are under `n / z`, but not under the next limit.
  var steps = List.filled(last - first + 1, SumOfProducts.new())
  add_steps(edit steps, f, g, first, small, with_equal: true)
  add_steps(edit steps, g, f, first, small, with_equal: false)

  var totals = List.filled(steps.size, Number(0))
  corner = f.totals.up_to(small).mul(g.totals.up_to(small))
  var rest = sum_of_pairs(f, g, last, small, small).sub(corner)
  for i, edit total in reverse totals {
    arm = Rows { z: first + i, limit: n / (first + i), after: 0, last: small }
    rest = rest.add(steps[i].total())
    var sum = SumOfProducts.new()
    add_rows(edit sum, f, g.totals, arm)
    add_rows(edit sum, g, f.totals, arm)
    total = rest.add(sum.total())
  }

  totals
}

// Adds `f(x) * g(y)` to its step, where x is above `small` and y is above x, or else equal to it.
fn add_steps(
  edit steps: [SumOfProducts],
  f: Operand,
  g: Operand,
  first: Int,
  small: Int,
  with_equal: Bool,
) {
  n = f.totals.n
  (top, bottom) = (n / first, n / (first + steps.size - 1))
  for i in f.count_to(small)..f.count_to(top.isqrt()) {
    x = Int(f.places[i])
    (value, limit) = (f.value(i), n / x)
    for j in g.count_to(max(x - Int(with_equal), bottom / x))..g.count_to(top / x) {
      steps[limit / g.places[j] - first].add(value, g.value(j))
    }
  }
}

// Returns the total up to n of the product of three functions.
pub fn total_of_triple(f: Operand, g: Operand, h: Operand) -> Number {
  require f.totals.n == g.totals.n, f.totals.n == h.totals.n

  // That's so wherever the floats put the sides.
  claim every a: Values {
    every b: Values {
      every c: Values {
        if are_of(f, g, a, b)
            and h.totals.are_of(c.items)
            and f.totals.n <= min(a.items.size, b.items.size) {
          result.value() == total_to(product_of(a.items, product_of(b.items, c.items)), f.totals.n)
        }
      }
    }
  }

  // One of a triple's numbers has to be within its side of a box whose volume is about n. It's
  // least work when each side has as many terms.
  (n, root) = (f.totals.n, f.totals.root)
  terms = (F64(n) * f.density() * g.density() * h.density()).cbrt()
  f_side = (terms / f.density()).to_int_clamped(0, root)
  g_side = (terms / g.density()).to_int_clamped(root / (f_side + 1), root)
  h_side = n / (f_side + 1) / (g_side + 1)

  total = sum_of_slices(f, f_side, g, h, 0, 0)
    .add(sum_of_slices(g, g_side, f, h, f_side, 0))
    .add(sum_of_slices(h, h_side, f, g, f_side, g_side))
  prove every a: Values {
    every b: Values {
      every c: Values {
        if are_of(f, g, a, b)
            and h.totals.are_of(c.items)
            and n <= min(a.items.size, b.items.size) {
          total.value() == total_to(product_of(a.items, product_of(b.items, c.items)), n)
        }
      }
    }
  } by {
    regions.three_kinds_of_slice(a.items, b.items, c.items, n, f_side, g_side)
  }

  total
}

spec fn are_of(f: Operand, g: Operand, a: Values, b: Values) -> Bool {
  f.totals.n == g.totals.n and f.totals.are_of(a.items) and g.totals.are_of(b.items)
}

// Returns the sum over the triples whose number for `outer` is at most `side`, and whose numbers
// for f and g are above `f_after` and `g_after`.
fn sum_of_slices(
  outer: Operand,
  side: Int,
  f: Operand,
  g: Operand,
  f_after: Int,
  g_after: Int,
) -> Number {
  proved require outer.totals.n == f.totals.n, f.totals.n == g.totals.n
  claim 0 <= side <= outer.totals.root
  claim every a: Values {
    every b: Values {
      every c: Values {
        if are_of(f, g, a, b) and outer.totals.are_of(c.items) {
          result.value() == slices_to(c.items, a.items, b.items, f.totals.n, f_after, g_after, side)
        }
      }
    }
  } by {
    terms_are_slices(outer, c.items, a.items, b.items, f_after, g_after, side)
  }

  var f_rows = List<Weighted>(), g_rows = List<Weighted>(), sum = SumOfProducts.new()
  for i in 0..outer.count_to(side) {
    invariant rows.are_for(f_rows, f, g.totals) and rows.are_for(g_rows, g, f.totals)
    invariant every a: Values {
      every b: Values {
        if are_of(f, g, a, b) {
          sum.value()
              + rows.sum_with_weights(f, g.totals, f_rows)
              + rows.sum_with_weights(g, f.totals, g_rows)
            == outer.weighted_terms(slices_of(a.items, b.items, f.totals.n, f_after, g_after), i)
        }
      }
    }

    (weight, pairs) = (outer.value(i), Pairs.new(f, g, outer.places[i], f_after, g_after))
    prove every a: Values {
      every b: Values {
        if are_of(f, g, a, b) {
          pairs.sum(f, g)
            == value_at(slices_of(a.items, b.items, f.totals.n, f_after, g_after), outer.places[i])
        }
      }
    }

    sum.add(weight, pairs.correction)
    f_rows.push((weight, pairs.f_rows))
    g_rows.push((weight, pairs.g_rows))
  }

  sum.total()
    .add(rows.weighted_sum(f, g.totals, f_rows))
    .add(rows.weighted_sum(g, f.totals, g_rows))
}
