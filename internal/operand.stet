// A function's running totals at the quotients of one number, and the sums that they give.
//
// A product's total up to n is the sum of `f(x) * G(n / x)`, where G is g's total. Those quotients
// take only about `2 √n` different values, and a quotient of one of them is another.

import parallel
import ./column { Column, block_size, spilled }
import ./number { Number }

// Returns how many of `n / 1`, `n / 2` and so on are above the square root of n.
pub fn high_count(n: Int) -> Int { n / (n.isqrt() + 1) }

pub type Totals {
  pub readonly n: Int,
  pub readonly root: Int,
  pub readonly high_count: Int,
  // Item `x - 1` is the total up to x, as far as the root.
  pub readonly low: Column,
  // Item `z - 1` is the total up to `n / z`, while that's above the root. It's none for a function
  // that's 0 past the root.
  pub readonly high: Column?,
  pub readonly has_low_spills: Bool,
}

// `values` are those at 1 to the square root of n.
pub fn Totals.new(n: Int, take values: Column, take high: Column?) -> Totals {
  require n >= 1

  var low = values
  low.accumulate()
  has_low_spills = low.has_spills()
  Totals { n, root: n.isqrt(), high_count: high_count(n), low, high, has_low_spills }
}

// Returns the total up to x, which is at most the root.
pub inline fn Totals.up_to(self, x: Int) -> Number {
  if x == 0 { Number(0) } else { @low.at(x - 1) }
}

pub inline fn Totals.at(self, x: Int) -> Number { @up_to(x).sub(@up_to(x - 1)) }

// Returns the total up to `n / z`.
pub inline fn Totals.up_to_quotient(self, z: Int) -> Number {
  if z > @high_count { return @up_to(@n / z) }
  if @high is some(high) { high.at(z - 1) } else { @up_to(@root) }
}

// A value that isn't 0, and `2^64 / x` rounded up for the x that it's at.
pub data Term { value: Int, reciprocal: u64 }

// Totals, along with a list of the values up to the root that aren't 0.
pub type Operand {
  pub readonly totals: Totals,
  pub readonly places: List<u32>,
  pub readonly terms: List<Term>,
  // Item `x - 1` is how many terms there are up to x.
  counts: List<u32>,
  pub readonly has_spills: Bool,
}

pub fn Operand.new(n: Int, take values: Column, take high: Column?) -> Operand {
  require n >= 1

  var bounds: List<Int> = [0]
  for count in parallel.filled_by(values.spills.size, block => {
    values.cells.chunk_up_to(block, block_size).count(cell => cell != 0)
  }) {
    bounds.push(bounds[bounds.size - 1] + count)
  }

  var counts = List.filled(values.cells.size, u32(0))
  var places = List.filled(bounds[bounds.size - 1], u32(0))
  counts.parallel_chunks(block_size, (start, edit chunk) => {
    var count = u32(bounds[start / block_size])
    for i, edit item in chunk {
      count += u32(values.cells[start + i] != 0)
      item = count
    }
  })

  parallel.parts(edit places, bounds, (block, edit part) => {
    // Each place is written before it's known to be wanted, since a branch would be a guess.
    var x = block * block_size, found = 0
    while found < part.size {
      part[found] = u32(x + 1)
      found += Int(values.cells[x] != 0)
      x += 1
    }
  })

  terms = parallel.map(places, x => Term {
    value: values.cells[x - 1],
    reciprocal: u64.max_value() / x +% 1,
  })

  has_spills = values.has_spills()
  Operand { totals: Totals.new(n, values, high), places, terms, counts, has_spills }
}

pub fn Operand.into_totals(take self) -> Totals { @totals }

// Returns how many terms there are up to x, which is at most the root.
pub inline fn Operand.count_to(self, x: Int) -> Int {
  if x == 0 { 0 } else { @counts[x - 1] }
}

// Returns the share of the values that aren't 0, or a little more.
pub fn Operand.density(self) -> F64 { F64(@terms.size + 1) / F64(@totals.root + 1) }

pub inline fn Operand.value(self, term: Int) -> Number {
  if @terms[term].value != spilled { Number(@terms[term].value) } else { @totals.at(@places[term]) }
}
