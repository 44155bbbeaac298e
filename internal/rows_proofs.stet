// Why the quick loops give the rows' sums.

part of rows

// Multiplying by x's reciprocal divides by x exactly, if x isn't 1 and `limit * x` fits in a u64.
proof fn reciprocal_divides(limit: Int, x: Int, last: Int) {
  spec reciprocal = ((1 << 64) - 1) / x + 1

  require limit >= 0, 2 <= x <= last, limit * last < 1 << 64

  claim limit * reciprocal / (1 << 64) == limit / x

  // Rounding the reciprocal up adds too little to reach the next quotient.
  prove 0 <= limit * (reciprocal * x - (1 << 64)) < 1 << 64
  prove limit / x * (1 << 64) * x <= limit * reciprocal * x < (limit / x + 1) * (1 << 64) * x
}

spec fn high_sum(terms: [Term], places: [u32], totals: [Int], z: Int, count: Int) -> Int {
  decreases count

  if count < 1 or count > terms.size or count > places.size { return 0 }
  high_sum(terms, places, totals, z, count - 1)
    + terms[count - 1].value * value_at(totals, z * places[count - 1])
}

spec fn low_sum(terms: [Term], totals: [Int], limit: u64, count: Int) -> Int {
  decreases count

  if count < 1 or count > terms.size { return 0 }
  term = terms[count - 1]
  low_sum(terms, totals, limit, count - 1)
    + term.value * value_at(totals, Int(limit.mul_high(term.reciprocal)))
}

proof fn same_weights(f: Operand, weights: [Int], weight: Int, after: Int, last: Int) {
  require 0 <= after <= last, every x in after + 1..last + 1 { value_at(weights, x) == weight }
  decreases last
  claim between(f, weights, after, last)
    == (f.totals.low_total(last) - f.totals.low_total(after)) * weight

  if after < last { same_weights(f, weights, weight, after, last - 1) }
}

pub proof fn same_root(f: Totals, g: Totals) {
  require f.n == g.n
  claim f.root == g.root, f.high_count == g.high_count
}

pub proof fn total_is_right(g: Totals, b: [Int], z: Int) {
  require g.are_of(b), z >= 1
  claim g.total_over(z) == total_to(b, g.n / z)
}

pub proof fn rows_are_right(f: Operand, g: Totals, a: [Int], b: [Int], z: Int, last: Int) {
  require f.totals.are_of(a), g.are_of(b), f.totals.root == g.root, z >= 1, 0 <= last <= g.root
  decreases last
  claim f.weighted_to(totals_over(g, z), last) == rows_to(a, b, g.n / z, last)

  if last >= 1 {
    rows_are_right(f, g, a, b, z, last - 1)
    total_is_right(g, b, z * last)
    prove f.totals.low_value(last) == value_at(a, last)
  }
}

// The sum of the rows whose `z * x` is at most `bound`.
spec fn clipped(f: Operand, g: Totals, rows: Rows, bound: Int) -> Int {
  if rows.z < 1 {
    0
  } else {
    between(f, totals_over(g, rows.z), rows.after, min(rows.last, bound / rows.z))
  }
}

// The same for every `pieces`-th of the weighted rows, from the one at `first`.
spec fn piece_up_to(
  f: Operand,
  g: Totals,
  weighted: [Weighted],
  bound: Int,
  first: Int,
  pieces: Int,
) -> Int {
  decreases weighted.size - first

  if pieces < 1 or first < 0 or first >= weighted.size { return 0 }
  weighted[first].0.value() * clipped(f, g, weighted[first].1, bound)
    + piece_up_to(f, g, weighted, bound, first + pieces, pieces)
}

spec fn all_up_to(f: Operand, g: Totals, weighted: [Weighted], bound: Int) -> Int {
  piece_up_to(f, g, weighted, bound, 0, 1)
}

spec fn pieces_up_to(
  f: Operand,
  g: Totals,
  weighted: [Weighted],
  bound: Int,
  first: Int,
  end: Int,
  pieces: Int,
) -> Int {
  decreases end - first

  if end <= first { return 0 }
  pieces_up_to(f, g, weighted, bound, first, end - 1, pieces)
    + piece_up_to(f, g, weighted, bound, end - 1, pieces)
}

spec fn Band.sum(self, f: Operand, g: Totals, weighted: [Weighted]) -> Int {
  piece_up_to(f, g, weighted, @top, @piece, @pieces)
    - piece_up_to(f, g, weighted, @above, @piece, @pieces)
}

spec fn sum_of_bands(f: Operand, g: Totals, weighted: [Weighted], bands: [Band]) -> Int {
  bands.sum(band => band.sum(f, g, weighted))
}

proof fn pieces_are_all(
  f: Operand,
  g: Totals,
  weighted: [Weighted],
  bound: Int,
  first: Int,
  pieces: Int,
) {
  require first >= 0, pieces >= 1
  decreases weighted.size - first
  claim pieces_up_to(f, g, weighted, bound, first, first + pieces, pieces)
    == piece_up_to(f, g, weighted, bound, first, 1)

  if first < weighted.size {
    pieces_are_all(f, g, weighted, bound, first + 1, pieces)
    prove every end in first + 1..first + pieces + 2 {
      pieces_up_to(f, g, weighted, bound, first, end, pieces)
        == piece_up_to(f, g, weighted, bound, first, pieces)
          + pieces_up_to(f, g, weighted, bound, first + 1, end, pieces)
    }
  } else {
    prove every end in first..first + pieces + 1 {
      pieces_up_to(f, g, weighted, bound, first, end, pieces) == 0
    }
  }
}

proof fn nothing_or_everything(f: Operand, g: Totals, weighted: [Weighted], first: Int) {
  require are_for(weighted, f, g), 0 <= first <= weighted.size
  decreases weighted.size - first
  claim piece_up_to(f, g, weighted, 0, first, 1) == 0
  claim piece_up_to(f, g, weighted, g.n, first, 1) == sum_with_weights(f, g, weighted[first..])

  if first < weighted.size {
    nothing_or_everything(f, g, weighted, first + 1)
    prove clipped(f, g, weighted[first].1, g.n) == weighted[first].1.sum(f, g)
  }
}

proof fn part_in_band(f: Operand, g: Totals, rows: Rows, above: Int, top: Int) {
  spec part = clipped(f, g, rows, top) - clipped(f, g, rows, above)

  require rows.is_for(f, g), 0 <= above <= top

  claim part == between(
    f,
    totals_over(g, rows.z),
    max(rows.after, above / rows.z),
    min(rows.last, top / rows.z),
  )
  claim if rows.z * rows.last <= above or rows.z * (rows.after + 1) > top { part == 0 }
}

proof fn sides_are_enough(
  pairs: Pairs,
  f: Operand,
  g: Operand,
  a: [Int],
  b: [Int],
  z: Int,
  f_after: Int,
  g_after: Int,
) {
  spec limit = f.totals.n / z
  spec side = pairs.f_rows.last
  spec other = pairs.g_rows.last

  require z >= 1, f.totals.n == g.totals.n, f.totals.are_of(a), g.totals.are_of(b)
  require 0 <= f_after <= side <= f.totals.root, 0 <= g_after, other <= g.totals.root
  require side == f_after or side <= limit / (g_after + 1),
    other == max(limit / (side + 1), g_after)
  require pairs.f_rows.z == z,
    pairs.f_rows.after == f_after,
    pairs.g_rows.z == z,
    pairs.g_rows.after == g_after
  require pairs.correction.value()
    == (f.totals.low_total(f_after) - f.totals.low_total(side)) * g.totals.low_total(g_after)
      + (g.totals.low_total(g_after) - g.totals.low_total(other)) * f.totals.low_total(side)

  claim pairs.sum(f, g) == pairs_above(a, b, limit, f_after, g_after)

  same_root(f.totals, g.totals)
  regions.rows_and_columns(a, b, limit, f_after, g_after, side)
  rows_are_right(f, g.totals, a, b, z, f_after)
  rows_are_right(f, g.totals, a, b, z, side)
  rows_are_right(g, f.totals, b, a, z, g_after)
  rows_are_right(g, f.totals, b, a, z, other)
}
