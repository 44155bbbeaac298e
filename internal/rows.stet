// Sums over the pairs under a hyperbola, in which each row is a value times a total.

part rows_proofs

import parallel
import ./column { spilled }
import ./definitions { Values, total_to, value_at }
import ./laws
import ./number { Number, SumOfProducts }
import ./operand { Operand, Term, Totals, counted }
import ./regions { pairs_above, rows_to }

// This many of a function's totals stay in a processor's second-level cache.
const band_size = 1 << 15

// The rows `f(x) * G(limit / x)`, for each x above `after` and up to `last`. `limit` is `n / z`.
pub data Rows { z: Int, limit: Int, after: Int, last: Int }

pub spec fn Rows.is_for(self, f: Operand, g: Totals) -> Bool {
  f.totals.n == g.n
    and f.totals.root == g.root
    and @z >= 1
    and @limit == g.n / @z
    and @after >= 0
    and (@last <= @after or @last <= @limit)
}

// The sum of the rows, by what f and g hold.
pub spec fn Rows.sum(self, f: Operand, g: Totals) -> Int {
  between(f, totals_over(g, @z), @after, @last)
}

pub spec fn between(f: Operand, weights: [Int], after: Int, last: Int) -> Int {
  f.weighted_to(weights, max(after, last)) - f.weighted_to(weights, after)
}

// Item `x - 1` is g's total up to `n / (z * x)`.
pub spec fn totals_over(g: Totals, z: Int) -> [Int] {
  opaque

  claim result.size == g.root
  claim every i in 0..g.root { result[i] == g.total_over(z * (i + 1)) }

  range_list(0, g.root).map(i => g.total_over(z * (i + 1)))
}

pub fn add_rows(edit sum: SumOfProducts, f: Operand, g: Totals, rows: Rows) {
  claim if rows.is_for(f, g) { sum.value() == (old sum).value() + rows.sum(f, g) }

  Rows { z, limit, after, last } = rows
  var term = f.count_to(after)
  end = f.count_to(last)
  spec (weights, is_right) = (totals_over(g, z), rows.is_for(f, g))
  proof {
    operand.terms_are_enough(f, weights, after)
    operand.places_up_to(f, after)
    operand.places_up_to(f, last)
    operand.counts_grow(f, min(after, last), max(after, last))
  }

  if term >= end { return }

  // First come the rows whose quotients are above the root.
  if z * f.places[term] <= g.high_count {
    last_high = min(last, g.high_count / z)
    high_end = f.count_to(last_high)
    proof if is_right {
      regions.under_the_curve(g.high_count, z, f.places[term])
      operand.terms_are_enough(f, weights, last_high)
      operand.places_up_to(f, last_high)
      prove every i in high_end..end { f.places[i] >= 2 and z * f.places[i] > g.high_count }
    }

    add_high_rows(edit sum, f, g, z, after, last_high)
    term = high_end
  } else {
    prove if is_right {
      every i in term..end { f.places[i] >= f.places[term] + Int(i > term) }
    } by {
      operand.places_up_to(f, f.places[term])
    }

    if f.places[term] == 1 {
      sum.add(f.value(term), g.up_to(limit))
      term += 1
    }
  }

  prove if is_right {
    sum.value()
      == (old sum).value() + f.weighted_terms(weights, term) - f.weighted_to(weights, after)
  }

  add_low_rows(edit sum, f, g, rows, term, end)
}

inline fn add_high_rows(
  edit sum: SumOfProducts,
  f: Operand,
  g: Totals,
  z: Int,
  after: Int,
  last: Int,
) {
  spec weights = totals_over(g, z)
  spec is_right = f.totals.root == g.root and z >= 1 and after <= last <= g.high_count / z
  claim if is_right {
    sum.value() == (old sum).value() + between(f, weights, after, last)
  }

  (start, end) = (f.count_to(after), f.count_to(last))
  proof if is_right {
    operand.terms_are_enough(f, weights, after)
    operand.places_up_to(f, last)
    prove every x in 1..last + 1 { z * x <= g.high_count }
  }

  if g.high is some(high) {
    prove if is_right {
      every i in start..end {
        value_at(weights, f.places[i]) == value_at(high.items(), z * f.places[i])
      }
    }

    if high_rows(f.terms[start..end], f.places[start..end], high.cells, z) is some(quick) {
      prove if is_right {
        every i in start..end + 1 {
          high_sum(f.terms[start..end], f.places[start..end], high.cells, z, i - start)
            == f.weighted_terms(weights, i) - f.weighted_terms(weights, start)
        }
      }

      sum.add_wide(quick)
    } else {
      for i in start..end {
        invariant if is_right {
          sum.value()
            == (old sum).value() + f.weighted_terms(weights, i) - f.weighted_terms(weights, start)
        }

        sum.add(f.value(i), high.at(z * f.places[i] - 1))
      }
    }
  } else {
    proof if is_right { same_weights(f, weights, g.low_total(g.root), after, last) }
    sum.add(f.totals.up_to(last).sub(f.totals.up_to(after)), g.up_to(g.root))
  }
}

// Adds the rows for the terms from `start` up to `end`, none of which is at 1.
inline fn add_low_rows(
  edit sum: SumOfProducts,
  f: Operand,
  g: Totals,
  rows: Rows,
  start: Int,
  end: Int,
) {
  spec weights = totals_over(g, rows.z)
  spec is_right = rows.is_for(f, g)
    and 0 <= start <= end <= f.places.size
    and every i in start..end {
      2 <= f.places[i] <= rows.last and rows.z * f.places[i] > g.high_count
    }

  claim if is_right {
    sum.value()
      == (old sum).value() + f.weighted_terms(weights, end) - f.weighted_terms(weights, start)
  }

  limit = rows.limit
  proof if is_right {
    prove every i in start..end {
      value_at(weights, f.places[i]) == g.low_total(limit / f.places[i])
    } by {
      laws.divides_in_turn(g.n, rows.z, f.places[i])
    }
  }

  if f.has_spills or g.has_low_spills or u64(limit).mul_high(u64(rows.last)) != 0 {
    for i in start..end {
      invariant if is_right {
        sum.value()
          == (old sum).value() + f.weighted_terms(weights, i) - f.weighted_terms(weights, start)
      }

      sum.add(f.value(i), g.up_to(limit / f.places[i]))
    }

    return
  }

  terms = f.terms[start..end]
  proof if is_right {
    prove every i in start..end {
      Int(u64(limit).mul_high(f.terms[i].reciprocal)) == limit / f.places[i]
    } by {
      reciprocal_divides(limit, f.places[i], rows.last)
    }

    prove every i in start..end + 1 {
      low_sum(terms, g.low.cells, u64(limit), i - start)
        == f.weighted_terms(weights, i) - f.weighted_terms(weights, start)
    }
  }

  if low_rows(terms, g.low.cells, u64(limit)) is some(quick) {
    sum.add_wide(quick)
  } else {
    for i, each in terms {
      invariant sum.value() == (old sum).value() + low_sum(terms, g.low.cells, u64(limit), i)

      sum.add(Number(each.value), Number(total_for(each, g.low.cells, u64(limit))))
    }
  }
}

// These two return none if something doesn't fit in an Int.
fn high_rows(terms: [Term], places: [u32], totals: [Int], z: Int) -> Int? {
  require terms.size == places.size
  claim if result is some(sum) {
    sum == high_sum(terms, places, totals, z, terms.size) and every i in 0..terms.size {
      terms[i].value != spilled and value_at(totals, z * places[i]) != spilled
    }
  }

  var sum = 0
  for i, term in terms {
    total = totals[z * places[i] - 1]
    if total == spilled or term.value == spilled { return none }
    sum = try sum.checked_add(try total.checked_mul(term.value))
  }

  sum
}

// Most of a total's time is spent here. It has no vectors, but `simd` gets it a copy with the newer
// multiplication and keeps it from sharing its caller's registers.
simd fn low_rows(terms: [Term], totals: [Int], limit: u64) -> Int? {
  claim if result is some(sum) { sum == low_sum(terms, totals, limit, terms.size) }

  var sum = 0, at = 0
  while at + 4 <= terms.size {
    four = terms[at..at + 4]
    for k in 0..4 {
      invariant sum == low_sum(terms, totals, limit, at + k)

      sum = try sum.checked_add(try total_for(four[k], totals, limit).checked_mul(four[k].value))
    }

    at += 4
  }

  for k, term in terms[at..] {
    invariant sum == low_sum(terms, totals, limit, at + k)

    sum = try sum.checked_add(try total_for(term, totals, limit).checked_mul(term.value))
  }

  sum
}

inline fn total_for(term: Term, totals: [Int], limit: u64) -> Int {
  totals[Int(limit.mul_high(term.reciprocal)) - 1]
}

// The rows whose `z * x` is above one number and up to another, or one of several pieces of them.
data Band { above: Int, top: Int, piece: Int = 0, pieces: Int = 1 }
  where 0 <= above <= top, pieces >= 1

// Some rows, each with a weight.
pub type Weighted = (Number, Rows)

pub spec fn are_for(weighted: [Weighted], f: Operand, g: Totals) -> Bool {
  every each in weighted { each.1.is_for(f, g) }
}

pub spec fn sum_with_weights(f: Operand, g: Totals, weighted: [Weighted]) -> Int {
  weighted.sum(each => each.0.value() * each.1.sum(f, g))
}

// Returns the sum of some rows' sums, each times its weight.
//
// One row after another reads totals that are far apart. So this goes through g's totals a band at
// a time, and takes from all the rows the parts that fall in that band.
pub fn weighted_sum(f: Operand, g: Totals, weighted: [Weighted]) -> Number {
  claim if are_for(weighted, f, g) { result.value() == sum_with_weights(f, g, weighted) }

  // Most rows are in the first few bands, so those are shared by several cores.
  is_long = g.root > band_size / 8
  var bands = List<Band>(), y = 0
  while y < g.root {
    invariant sum_of_bands(f, g, weighted, bands)
      == all_up_to(f, g, weighted, g.n) - all_up_to(f, g, weighted, g.n / (y + 1))

    pieces = if is_long { 16 >> min(y / band_size, 4) } else { 1 }
    next = min(y + band_size, g.root)
    (above, top) = (g.n / (next + 1), g.n / (y + 1))
    spec before = sum_of_bands(f, g, weighted, bands)
    for piece in 0..pieces {
      invariant sum_of_bands(f, g, weighted, bands)
        == before
          + pieces_up_to(f, g, weighted, top, 0, piece, pieces)
          - pieces_up_to(f, g, weighted, above, 0, piece, pieces)

      bands.push(Band { above, top, piece, pieces })
    }

    proof pieces_are_all(f, g, weighted, top, 0, pieces)
    proof pieces_are_all(f, g, weighted, above, 0, pieces)
    y = next
  }

  high_step = if g.high is none { g.high_count + 1 } else { 2 * band_size }
  var above = 0
  while above < g.high_count {
    invariant sum_of_bands(f, g, weighted, bands)
      == all_up_to(f, g, weighted, g.n)
        - all_up_to(f, g, weighted, g.high_count)
        + all_up_to(f, g, weighted, above)
        - all_up_to(f, g, weighted, 0)

    top = min(above + high_step, g.high_count)
    bands.push(Band { above, top })
    above = top
  }

  proof if are_for(weighted, f, g) { nothing_or_everything(f, g, weighted, 0) }
  sums = if is_long {
    parallel.filled_by(bands.size, i => sum_in_band(f, g, weighted, bands[i]))
  } else {
    List.filled_by(bands.size, i => sum_in_band(f, g, weighted, bands[i]))
  }

  var total = Number(0)
  for i, sum in sums {
    invariant if are_for(weighted, f, g) {
      total.value() == sum_of_bands(f, g, weighted, bands[..i])
    }

    total = total.add(sum)
  }

  total
}

fn sum_in_band(f: Operand, g: Totals, weighted: [Weighted], band: Band) -> Number {
  claim if are_for(weighted, f, g) { result.value() == band.sum(f, g, weighted) }

  Band { above, top, piece, pieces } = band
  var total = SumOfProducts.new(), i = piece
  while i < weighted.size {
    invariant if are_for(weighted, f, g) {
      total.value()
          + piece_up_to(f, g, weighted, top, i, pieces)
          - piece_up_to(f, g, weighted, above, i, pieces)
        == band.sum(f, g, weighted)
    }

    (weight, rows) = weighted[i]
    i += pieces
    proof if rows.is_for(f, g) { part_in_band(f, g, rows, above, top) }
    if rows.z * rows.last <= above or rows.z * (rows.after + 1) > top { continue }
    var sum = SumOfProducts.new()
    part = Rows {
      ..rows,
      after: max(rows.after, above / rows.z),
      last: min(rows.last, top / rows.z),
    }

    add_rows(edit sum, f, g, part)
    total.add(weight, sum.total())
  }

  total.total()
}

// The sum of `f(x) * g(y)` where `x * y <= n / z`, as some rows of each function and a correction.
pub data Pairs { f_rows: Rows, g_rows: Rows, correction: Number }

pub spec fn Pairs.sum(self, f: Operand, g: Operand) -> Int {
  @f_rows.sum(f, g.totals) + @g_rows.sum(g, f.totals) + @correction.value()
}

// Only x above `f_after` and y above `g_after` count. Those are at most the root.
pub fn Pairs.new(f: Operand, g: Operand, z: Int, f_after: Int, g_after: Int) -> Pairs {
  spec is_right = f.totals.n == g.totals.n and z >= 1
  claim if is_right {
    result.f_rows.is_for(f, g.totals) and result.g_rows.is_for(g, f.totals)
  }

  // That's so wherever the floats put the side.
  claim every a: Values {
    every b: Values {
      if is_right and f.totals.are_of(a.items) and g.totals.are_of(b.items) {
        result.sum(f, g) == pairs_above(a.items, b.items, f.totals.n / z, f_after, g_after)
      }
    }
  } by {
    sides_are_enough(result, f, g, a.items, b.items, z, f_after, g_after)
  }

  (limit, root) = (f.totals.n / z, f.totals.root)

  // The pairs are taken by rows up to some x, and by columns past it. The sparser function gets the
  // longer side.
  balanced = (F64(limit) * g.density() / f.density()).sqrt().to_int_clamped()
  side = max(min(balanced, min(root, limit / (g_after + 1))), max(f_after, limit / (root + 1)))
  other_side = max(limit / (side + 1), g_after)

  proof if is_right { same_root(f.totals, g.totals) }

  // Each row and column starts at 1, so what's outside its own part is taken out.
  (f_side, g_before) = (f.totals.up_to(side), g.totals.up_to(g_after))
  Pairs {
    f_rows: Rows { z, limit, after: f_after, last: side },
    g_rows: Rows { z, limit, after: g_after, last: other_side },
    correction: f.totals.up_to(f_after)
      .sub(f_side)
      .mul(g_before)
      .add(g_before.sub(g.totals.up_to(other_side)).mul(f_side)),
  }
}

pub fn sum_of_pairs(f: Operand, g: Operand, z: Int, f_after: Int, g_after: Int) -> Number {
  claim every a: Values {
    every b: Values {
      if f.totals.n == g.totals.n
          and z >= 1
          and f.totals.are_of(a.items)
          and g.totals.are_of(b.items) {
        result.value() == pairs_above(a.items, b.items, f.totals.n / z, f_after, g_after)
      }
    }
  }

  pairs = Pairs.new(f, g, z, f_after, g_after)
  var sum = SumOfProducts.new()
  add_rows(edit sum, f, g.totals, pairs.f_rows)
  add_rows(edit sum, g, f.totals, pairs.g_rows)
  sum.total().add(pairs.correction)
}
