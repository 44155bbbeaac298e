// Sums over the pairs under a hyperbola, in which each row is a value times a total.

import ./column { spilled }
import ./number { Number, SumOfProducts }
import ./operand { Operand, Term, Totals }
import ./sharing

// This many of a function's totals stay in a processor's second-level cache.
const band_size = 1 << 15

// The rows `f(x) * G(limit / x)`, for each x above `after` and up to `last`. `limit` is `n / z`.
pub data Rows { z: Int, limit: Int, after: Int, last: Int }

pub fn add_rows(edit sum: SumOfProducts, f: Operand, g: Totals, rows: Rows) {
  Rows { z, limit, after, last } = rows
  var term = f.count_to(after)
  end = f.count_to(last)
  if term >= end { return }

  // First come the rows whose quotients are above the root.
  if z * f.places[term] <= g.high_count {
    last_high = min(last, g.high_count / z)
    high_end = f.count_to(last_high)
    if g.high is some(high) {
      if high_rows(f.terms[term..high_end], f.places[term..high_end], high.cells, z)
          is some(quick) {
        sum.add_wide(quick)
      } else {
        for i in term..high_end { sum.add(f.value(i), high.at(z * f.places[i] - 1)) }
      }
    } else {
      sum.add(f.totals.up_to(last_high).sub(f.totals.up_to(after)), g.up_to(g.root))
    }

    term = high_end
  } else if f.places[term] == 1 {
    sum.add(f.value(term), g.up_to(limit))
    term += 1
  }

  // Multiplying by x's reciprocal divides by x exactly, if x isn't 1 and `limit * x` fits in a u64.
  if f.has_spills or g.has_low_spills or u64(limit).mul_high(u64(last)) != 0 {
    for i in term..end { sum.add(f.value(i), g.up_to(limit / f.places[i])) }
  } else if low_rows(f.terms[term..end], g.low.cells, u64(limit)) is some(quick) {
    sum.add_wide(quick)
  } else {
    for each in f.terms[term..end] {
      sum.add(Number(each.value), Number(total_for(each, g.low.cells, u64(limit))))
    }
  }
}

// These two return none if something doesn't fit in an Int.
fn high_rows(terms: [Term], places: [u32], totals: [Int], z: Int) -> Int? {
  require terms.size == places.size

  var sum = 0
  for i, term in terms {
    total = totals[z * places[i] - 1]
    if total == spilled or term.value == spilled { return none }
    sum = try sum.checked_add(try total.checked_mul(term.value))
  }

  sum
}

// Most of a total's time is spent here. It has no vectors, but `simd` gets it a copy with the newer
// multiplication and keeps it from sharing its caller's registers.
simd fn low_rows(terms: [Term], totals: [Int], limit: u64) -> Int? {
  var sum = 0, at = 0
  while at + 4 <= terms.size {
    four = terms[at..at + 4]
    for k in 0..4 {
      sum = try sum.checked_add(try total_for(four[k], totals, limit).checked_mul(four[k].value))
    }

    at += 4
  }

  for term in terms[at..] {
    sum = try sum.checked_add(try total_for(term, totals, limit).checked_mul(term.value))
  }

  sum
}

inline fn total_for(term: Term, totals: [Int], limit: u64) -> Int {
  totals[Int(limit.mul_high(term.reciprocal)) - 1]
}

// The rows whose `z * x` is above one number and up to another, or one of several pieces of them.
data Band { above: Int, top: Int, piece: Int = 0, pieces: Int = 1 }

// Returns the sum of some rows' sums, each times its weight.
//
// One row after another reads totals that are far apart. So this goes through g's totals a band at
// a time, and takes from all the rows the parts that fall in that band.
pub fn weighted_sum(f: Operand, g: Totals, weighted: [(Number, Rows)]) -> Number {
  // Most rows are in the first few bands, so those are shared by several cores.
  is_long = g.root > band_size / 8
  var bands = List<Band>()
  for y in 0..g.root by band_size {
    pieces = if is_long { 16 >> min(y / band_size, 4) } else { 1 }
    (above, top) = (g.n / (min(y + band_size, g.root) + 1), g.n / (y + 1))
    for piece in 0..pieces { bands.push(Band { above, top, piece, pieces }) }
  }

  high_step = if g.high is none { g.high_count + 1 } else { 2 * band_size }
  for above in 0..g.high_count by high_step {
    bands.push(Band { above, top: min(above + high_step, g.high_count) })
  }

  sharing.sum(bands.size, is_long, band => {
    Band { above, top, piece, pieces } = bands[band]
    var total = SumOfProducts.new()
    for i in piece..weighted.size by pieces {
      (weight, rows) = weighted[i]
      if rows.z * rows.last <= above or rows.z * (rows.after + 1) > top { continue }
      var sum = SumOfProducts.new()
      part = Rows {
        ..rows,
        after: max(rows.after, above / rows.z),
        last: min(rows.last, top / rows.z),
      }

      add_rows(edit sum, f, g, part)
      total.add(weight, sum.total())
    }

    total.total()
  })
}

// The sum of `f(x) * g(y)` where `x * y <= n / z`, as some rows of each function and a correction.
pub data Pairs { f_rows: Rows, g_rows: Rows, correction: Number }

// Only x above `f_after` and y above `g_after` count. Those are at most the root.
pub fn Pairs.new(f: Operand, g: Operand, z: Int, f_after: Int, g_after: Int) -> Pairs {
  (limit, root) = (f.totals.n / z, f.totals.root)

  // The pairs are taken by rows up to some x, and by columns past it. The sparser function gets the
  // longer side.
  balanced = (F64(limit) * g.density() / f.density()).sqrt().to_int_clamped()
  side = max(min(balanced, min(root, limit / (g_after + 1))), max(f_after, limit / (root + 1)))
  other_side = max(limit / (side + 1), g_after)

  // Each row and column starts at 1, so what's outside its own part is taken out.
  (f_side, g_before) = (f.totals.up_to(side), g.totals.up_to(g_after))
  Pairs {
    f_rows: Rows { z, limit, after: f_after, last: side },
    g_rows: Rows { z, limit, after: g_after, last: other_side },
    correction: f.totals.up_to(f_after)
      .sub(f_side)
      .mul(g_before)
      .add(g_before.sub(g.totals.up_to(other_side)).mul(f_side)),
  }
}

pub fn sum_of_pairs(f: Operand, g: Operand, z: Int, f_after: Int, g_after: Int) -> Number {
  pairs = Pairs.new(f, g, z, f_after, g_after)
  var sum = SumOfProducts.new()
  add_rows(edit sum, f, g.totals, pairs.f_rows)
  add_rows(edit sum, g, f.totals, pairs.g_rows)
  sum.total().add(pairs.correction)
}
