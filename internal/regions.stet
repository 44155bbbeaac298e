// Why a product's total can be taken by rows and columns under a hyperbola.

import ./definitions { product_of, splits_up_to, total_to, value_at }
import ./laws

// The sum of `f(x) * g(y)`, where x is above `f_after`, y is above `g_after` and `x * y <= limit`.
pub spec fn pairs_above(f: [Int], g: [Int], limit: Int, f_after: Int, g_after: Int) -> Int {
  decreases limit - f_after

  if f_after < 0 or g_after < 0 or f_after >= limit { return 0 }
  x = f_after + 1
  row = total_to(g, max(limit / x, g_after)) - total_to(g, g_after)
  value_at(f, x) * row + pairs_above(f, g, limit, x, g_after)
}

// The sum of `f(x)` times g's total up to `limit / x`, for each x up to `last`.
pub spec fn rows_to(f: [Int], g: [Int], limit: Int, last: Int) -> Int {
  decreases last

  if last < 1 {
    0
  } else {
    rows_to(f, g, limit, last - 1) + value_at(f, last) * total_to(g, limit / last)
  }
}

pub proof fn under_the_curve(limit: Int, x: Int, y: Int) {
  require limit >= 0, x >= 1, y >= 1
  claim (x * y <= limit) == (y <= limit / x), (x * y <= limit) == (x <= limit / y)
}

pub proof fn no_pairs(f: [Int], g: [Int], limit: Int, f_after: Int, g_after: Int) {
  require limit >= 0, f_after >= 0, g_after >= limit / (f_after + 1)
  decreases limit - f_after
  claim pairs_above(f, g, limit, f_after, g_after) == 0

  if f_after < limit { no_pairs(f, g, limit, f_after + 1, g_after) }
}

proof fn first_column(f: [Int], g: [Int], limit: Int, f_after: Int, y: Int) {
  require limit >= 0, f_after >= 0, y >= 1
  decreases limit - f_after
  claim pairs_above(f, g, limit, f_after, y - 1)
    == pairs_above(f, g, limit, f_after, y)
      + value_at(g, y) * (total_to(f, max(limit / y, f_after)) - total_to(f, f_after))

  if f_after < limit {
    first_column(f, g, limit, f_after + 1, y)
    under_the_curve(limit, f_after + 1, y)
  }
}

pub proof fn by_columns(f: [Int], g: [Int], limit: Int, f_after: Int, g_after: Int) {
  require limit >= 0, f_after >= 0, g_after >= 0
  decreases limit - g_after
  claim pairs_above(f, g, limit, f_after, g_after) == pairs_above(g, f, limit, g_after, f_after)

  if g_after < limit {
    first_column(f, g, limit, f_after, g_after + 1)
    by_columns(f, g, limit, f_after, g_after + 1)
  }
}

// Takes off the rows up to `side`, none of which is too short to reach `g_after`.
pub proof fn first_rows(f: [Int], g: [Int], limit: Int, f_after: Int, g_after: Int, side: Int) {
  require limit >= 0,
    0 <= f_after <= side,
    g_after >= 0,
    side == f_after or side <= limit / (g_after + 1)
  decreases side
  claim pairs_above(f, g, limit, f_after, g_after)
    == pairs_above(f, g, limit, side, g_after)
      + rows_to(f, g, limit, side)
      - rows_to(f, g, limit, f_after)
      - (total_to(f, side) - total_to(f, f_after)) * total_to(g, g_after)

  if side > f_after { first_rows(f, g, limit, f_after, g_after, side - 1) }
}

// Dirichlet's hyperbola method: rows up to any side, and columns past it.
pub proof fn rows_and_columns(
  f: [Int],
  g: [Int],
  limit: Int,
  f_after: Int,
  g_after: Int,
  side: Int,
) {
  spec other = max(limit / (side + 1), g_after)

  require limit >= 0,
    0 <= f_after <= side,
    g_after >= 0,
    side == f_after or side <= limit / (g_after + 1)

  claim pairs_above(f, g, limit, f_after, g_after)
    == rows_to(f, g, limit, side)
      - rows_to(f, g, limit, f_after)
      + rows_to(g, f, limit, other)
      - rows_to(g, f, limit, g_after)
      - (total_to(f, side) - total_to(f, f_after)) * total_to(g, g_after)
      - (total_to(g, other) - total_to(g, g_after)) * total_to(f, side)

  first_rows(f, g, limit, f_after, g_after, side)
  by_columns(f, g, limit, side, g_after)
  first_rows(g, f, limit, g_after, side, other)
  no_pairs(f, g, limit, side, other)
}

proof fn rows_gain_splits(f: [Int], g: [Int], n: Int, last: Int) {
  require n >= 1
  decreases last
  claim rows_to(f, g, n, last) == rows_to(f, g, n - 1, last) + splits_up_to(f, g, n, last)

  if last >= 1 { rows_gain_splits(f, g, n, last - 1) }
}

// The running total of a product is the sum over all the pairs.
pub proof fn total_of_product(f: [Int], g: [Int], n: Int) {
  require 0 <= n <= f.size
  decreases n
  claim total_to(product_of(f, g), n) == rows_to(f, g, n, n)
  claim total_to(product_of(f, g), n) == pairs_above(f, g, n, 0, 0)

  first_rows(f, g, n, 0, 0, n)
  if n >= 1 {
    total_of_product(f, g, n - 1)
    rows_gain_splits(f, g, n, n)
  }
}

// The sum of `f(x) * g(y)`, where x is at most `last`, y is above `x - slack` and `x * y <= limit`.
pub spec fn wedge_to(f: [Int], g: [Int], limit: Int, slack: Int, last: Int) -> Int {
  decreases last

  if last < 1 { return 0 }
  row = total_to(g, max(limit / last, last - slack)) - total_to(g, last - slack)
  wedge_to(f, g, limit, slack, last - 1) + value_at(f, last) * row
}

// The pairs on or above the diagonal, and those below it.
pub spec fn wedges(f: [Int], g: [Int], limit: Int, after: Int, last: Int) -> Int {
  wedge_to(f, g, limit, 1, last)
    - wedge_to(f, g, limit, 1, after)
    + wedge_to(g, f, limit, 0, last)
    - wedge_to(g, f, limit, 0, after)
}

pub proof fn two_wedges(f: [Int], g: [Int], limit: Int, after: Int, last: Int) {
  require 0 <= after <= last, 0 <= limit < (last + 1) * (last + 1)
  decreases last - after
  claim pairs_above(f, g, limit, after, after) == wedges(f, g, limit, after, last)

  if after < last {
    two_wedges(f, g, limit, after + 1, last)
    first_column(f, g, limit, after + 1, after + 1)
  } else {
    no_pairs(f, g, limit, last, last)
  }
}

// The pairs with a small number in them are in two arms, which share a corner.
pub proof fn arms_and_rest(f: [Int], g: [Int], limit: Int, small: Int) {
  require small >= 0, (small + 1) * (small + 1) <= limit
  claim pairs_above(f, g, limit, 0, 0)
    == pairs_above(f, g, limit, small, small)
      + rows_to(f, g, limit, small)
      + rows_to(g, f, limit, small)
      - total_to(f, small) * total_to(g, small)

  first_rows(f, g, limit, 0, 0, small)
  by_columns(f, g, limit, small, 0)
  first_rows(g, f, limit, 0, small, small)
}

// The sum of `outer(x) * f(y) * g(z)`, where x is at most `last`, y is above `f_after`, z is above
// `g_after` and `x * y * z <= n`.
pub spec fn slices_to(
  outer: [Int],
  f: [Int],
  g: [Int],
  n: Int,
  f_after: Int,
  g_after: Int,
  last: Int,
) -> Int {
  decreases last

  if last < 1 { return 0 }
  slices_to(outer, f, g, n, f_after, g_after, last - 1)
    + value_at(outer, last) * pairs_above(f, g, n / last, f_after, g_after)
}

// The same where x is above `f_after`, with no last.
spec fn triples_above(
  f: [Int],
  g: [Int],
  h: [Int],
  n: Int,
  f_after: Int,
  g_after: Int,
  h_after: Int,
) -> Int {
  decreases n - f_after

  if f_after < 0 or f_after >= n { return 0 }
  value_at(f, f_after + 1) * pairs_above(g, h, n / (f_after + 1), g_after, h_after)
    + triples_above(f, g, h, n, f_after + 1, g_after, h_after)
}

proof fn first_of_second(f: [Int], g: [Int], h: [Int], n: Int, f_after: Int, y: Int, h_after: Int) {
  require n >= 0, f_after >= 0, y >= 1, h_after >= 0
  decreases n - f_after
  claim triples_above(f, g, h, n, f_after, y - 1, h_after)
    == triples_above(f, g, h, n, f_after, y, h_after)
      + value_at(g, y) * pairs_above(f, h, n / y, f_after, h_after)

  if f_after < n {
    spec x = f_after + 1
    spec row = total_to(h, max(n / x / y, h_after)) - total_to(h, h_after)
    first_of_second(f, g, h, n, x, y, h_after)
    laws.divides_in_turn(n, x, y)
    laws.divides_in_turn(n, y, x)
    prove pairs_above(g, h, n / x, y - 1, h_after)
      == value_at(g, y) * row + pairs_above(g, h, n / x, y, h_after)
  }
}

proof fn last_two_swap(
  f: [Int],
  g: [Int],
  h: [Int],
  n: Int,
  f_after: Int,
  g_after: Int,
  h_after: Int,
) {
  require n >= 0, f_after >= 0, g_after >= 0, h_after >= 0
  decreases n - f_after
  claim triples_above(f, g, h, n, f_after, g_after, h_after)
    == triples_above(f, h, g, n, f_after, h_after, g_after)

  if f_after < n {
    last_two_swap(f, g, h, n, f_after + 1, g_after, h_after)
    by_columns(g, h, n / (f_after + 1), g_after, h_after)
  }
}

proof fn slices_of_second(
  f: [Int],
  g: [Int],
  h: [Int],
  n: Int,
  f_after: Int,
  side: Int,
  h_after: Int,
) {
  require n >= 0, f_after >= 0, side >= 0, h_after >= 0
  decreases side
  claim triples_above(f, g, h, n, f_after, 0, h_after)
    == triples_above(f, g, h, n, f_after, side, h_after)
      + slices_to(g, f, h, n, f_after, h_after, side)

  if side >= 1 {
    slices_of_second(f, g, h, n, f_after, side - 1, h_after)
    first_of_second(f, g, h, n, f_after, side, h_after)
  }
}

proof fn no_triples(
  f: [Int],
  g: [Int],
  h: [Int],
  n: Int,
  f_after: Int,
  g_after: Int,
  h_after: Int,
) {
  require n >= 0, f_after >= 0, g_after >= 0, h_after >= n / (f_after + 1) / (g_after + 1)
  decreases n - f_after
  claim triples_above(f, g, h, n, f_after, g_after, h_after) == 0

  if f_after < n {
    no_pairs(g, h, n / (f_after + 1), g_after, h_after)
    no_triples(f, g, h, n, f_after + 1, g_after, h_after)
  }
}

proof fn slices_of_first(f: [Int], g: [Int], h: [Int], n: Int, side: Int) {
  require 0 <= side <= n <= g.size
  decreases side
  claim triples_above(f, g, h, n, 0, 0, 0)
    == triples_above(f, g, h, n, side, 0, 0) + slices_to(f, g, h, n, 0, 0, side)
  claim slices_to(f, g, h, n, 0, 0, side) == rows_to(f, product_of(g, h), n, side)

  if side >= 1 {
    slices_of_first(f, g, h, n, side - 1)
    total_of_product(g, h, n / side)
  }
}

// Every triple has a number within its side of a box, if the box's volume is enough.
pub proof fn three_kinds_of_slice(f: [Int], g: [Int], h: [Int], n: Int, f_side: Int, g_side: Int) {
  spec h_side = n / (f_side + 1) / (g_side + 1)

  require 0 <= f_side <= n, g_side >= 0, n <= f.size, n <= g.size

  claim total_to(product_of(f, product_of(g, h)), n)
    == slices_to(f, g, h, n, 0, 0, f_side)
      + slices_to(g, f, h, n, f_side, 0, g_side)
      + slices_to(h, f, g, n, f_side, g_side, h_side)

  total_of_product(f, product_of(g, h), n)
  slices_of_first(f, g, h, n, n)
  slices_of_first(f, g, h, n, f_side)
  slices_of_second(f, g, h, n, f_side, g_side, 0)
  last_two_swap(f, g, h, n, f_side, g_side, 0)
  slices_of_second(f, h, g, n, f_side, h_side, g_side)
  last_two_swap(f, g, h, n, f_side, g_side, h_side)
  no_triples(f, g, h, n, f_side, g_side, h_side)
}
