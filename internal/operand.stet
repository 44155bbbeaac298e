// A function's running totals at the quotients of one number, and the sums that they give.
//
// A product's total up to n is the sum of `f(x) * G(n / x)`, where G is g's total. Those quotients
// take only about `2 √n` different values, and a quotient of one of them is another.

import parallel
import ./column { Column, block_size, spilled }
import ./number { Number, SumOfProducts }

// Returns how many of `n / 1`, `n / 2` and so on are above the square root of n.
pub fn high_count(n: Int) -> Int { n / (n.isqrt() + 1) }

pub type Totals {
  pub readonly n: Int,
  pub readonly root: Int,
  pub readonly high_count: Int,
  // Item `x - 1` is the total up to x, as far as the root.
  pub readonly low: Column,
  // Item `z - 1` is the total up to `n / z`, while that's above the root. It's none for a function
  // that's 0 past the root.
  pub readonly high: Column?,
  has_low_spills: Bool,
}

// `values` are those at 1 to the square root of n.
pub fn Totals.new(n: Int, take values: Column, take high: Column?) -> Totals {
  require n >= 1

  var low = values
  low.accumulate()
  has_low_spills = low.has_spills()
  Totals { n, root: n.isqrt(), high_count: high_count(n), low, high, has_low_spills }
}

// Returns the total up to x, which is at most the root.
pub inline fn Totals.up_to(self, x: Int) -> Number {
  if x == 0 { Number(0) } else { @low.at(x - 1) }
}

pub inline fn Totals.at(self, x: Int) -> Number { @up_to(x).sub(@up_to(x - 1)) }

// Returns the total up to `n / z`.
pub inline fn Totals.up_to_quotient(self, z: Int) -> Number {
  if z > @high_count { return @up_to(@n / z) }
  if @high is some(high) { high.at(z - 1) } else { @up_to(@root) }
}

// A value that isn't 0, and `2^64 / x` rounded up for the x that it's at.
pub data Term { value: Int, reciprocal: u64 }

// Multiplying by x's reciprocal divides by x exactly, if `dividend * x` fits in a u64 and x
// isn't 1.
pub inline fn can_use_reciprocal(dividend: Int, x: Int) -> Bool {
  u64(dividend).mul_high(u64(x)) == 0
}

// Totals, along with a list of the values up to the root that aren't 0.
pub type Operand {
  pub readonly totals: Totals,
  pub readonly places: List<u32>,
  pub readonly terms: List<Term>,
  // Item `x - 1` is how many terms there are up to x.
  counts: List<u32>,
  has_spills: Bool,
}

pub fn Operand.new(n: Int, take values: Column, take high: Column?) -> Operand {
  require n >= 1

  var bounds: List<Int> = [0]
  for count in parallel.filled_by(values.spills.size, block => {
    values.cells.chunk_up_to(block, block_size).count(cell => cell != 0)
  }) {
    bounds.push(bounds[bounds.size - 1] + count)
  }

  var counts = List.filled(values.cells.size, u32(0))
  var places = List.filled(bounds[bounds.size - 1], u32(0))
  counts.parallel_chunks(block_size, (start, edit chunk) => {
    var count = u32(bounds[start / block_size])
    for i, edit item in chunk {
      count += u32(values.cells[start + i] != 0)
      item = count
    }
  })

  parallel.parts(edit places, bounds, (block, edit part) => {
    // Each place is written before it's known to be wanted, since a branch would be a guess.
    var x = block * block_size, found = 0
    while found < part.size {
      part[found] = u32(x + 1)
      found += Int(values.cells[x] != 0)
      x += 1
    }
  })

  terms = parallel.map(places, x => Term {
    value: values.cells[x - 1],
    reciprocal: u64.max_value() / x +% 1,
  })

  has_spills = values.has_spills()
  Operand { totals: Totals.new(n, values, high), places, terms, counts, has_spills }
}

pub fn Operand.into_totals(take self) -> Totals { @totals }

// Returns how many terms there are up to x, which is at most the root.
pub inline fn Operand.count_to(self, x: Int) -> Int {
  if x == 0 { 0 } else { @counts[x - 1] }
}

// Returns the share of the values that aren't 0, or a little more.
pub fn Operand.density(self) -> F64 { F64(@terms.size + 1) / F64(@totals.root + 1) }

pub inline fn Operand.value(self, term: Int) -> Number {
  if @terms[term].value != spilled { Number(@terms[term].value) } else { @totals.at(@places[term]) }
}

// Adds `f(x) * G(n / z / x)`, for each x above `after` and up to `last`. `limit` is `n / z`.
pub fn add_rows(
  edit sum: SumOfProducts,
  f: Operand,
  g: Totals,
  z: Int,
  limit: Int,
  after: Int,
  last: Int,
) {
  var term = f.count_to(after)
  end = f.count_to(last)
  if term >= end { return }

  // First come the rows whose quotients are above the root.
  if z * f.places[term] <= g.high_count {
    last_high = min(last, g.high_count / z)
    high_end = f.count_to(last_high)
    if g.high is some(high) {
      for i in term..high_end { sum.add(f.value(i), high.at(z * f.places[i] - 1)) }
    } else {
      sum.add(f.totals.up_to(last_high).sub(f.totals.up_to(after)), g.up_to(g.root))
    }

    term = high_end
  }

  if term < end and f.places[term] == 1 {
    sum.add(f.value(term), g.up_to(limit))
    term += 1
  }

  if not f.has_spills
      and not g.has_low_spills
      and last <= limit
      and can_use_reciprocal(limit, last)
      and low_rows(f.terms[term..end], g.low.cells, u64(limit)) is some(rows) {
    sum.add_wide(rows)
  } else {
    for i in term..end { sum.add(f.value(i), g.up_to(limit / f.places[i])) }
  }
}

// Nearly all of a total's time is spent here. Returns none if the sum doesn't fit.
inline fn low_rows(terms: [Term], totals: [Int], limit: u64) -> i128? {
  var sum: i128 = 0
  for term in terms {
    sum = try sum.checked_add(i128(term.value) * totals[Int(limit.mul_high(term.reciprocal)) - 1])
  }

  sum
}

// Returns the sum of `f(x) * g(y)` where `x * y <= n / z`, x is above `f_after` and y is above
// `g_after`. Those are at most the root.
pub fn sum_of_pairs(f: Operand, g: Operand, z: Int, f_after: Int, g_after: Int) -> Number {
  (limit, root) = (f.totals.n / z, f.totals.root)
  largest = limit / (g_after + 1)
  if largest <= f_after { return Number(0) }

  // The pairs lie under a hyperbola, and are taken by rows up to some x and by columns past it. The
  // sparser function gets the longer side.
  balanced = (F64(limit) * g.density() / f.density()).sqrt().to_int_clamped()
  side = balanced.clamp(max(f_after, limit / (root + 1)), min(root, largest))
  other_side = max(limit / (side + 1), g_after)

  var sum = SumOfProducts.new()
  add_rows(edit sum, f, g.totals, z, limit, f_after, side)
  add_rows(edit sum, g, f.totals, z, limit, g_after, other_side)

  // Each row and column started at 1, so what's outside its own part is taken out.
  (f_side, g_before) = (f.totals.up_to(side), g.totals.up_to(g_after))
  sum.add(f.totals.up_to(f_after).sub(f_side), g_before)
  sum.add(g_before.sub(g.totals.up_to(other_side)), f_side)
  sum.total()
}
