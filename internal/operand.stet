// A function's running totals at the quotients of one number, and the sums that they give.
//
// A product's total up to n is the sum of `f(x) * G(n / x)`, where G is g's total. Those quotients
// take only about `2 √n` different values, and a quotient of one of them is another.

part operand_proofs

import parallel
import ./column { Column, Source, block_size, spilled }
import ./definitions { Values, is_quotient_of, total_to, value_at }
import ./laws
import ./number { Number }
import ./regions

// Returns how many of `n / 1`, `n / 2` and so on are above the square root of n.
pub fn high_count(n: Int) -> Int { n / (n.isqrt() + 1) }

// Returns each different `n / z` that's above 0, smallest first.
pub fn quotients_of(n: Int) -> List<Int> {
  require n >= 1
  claim every i in 1..result.size { result[i - 1] < result[i] }
  claim every i in 0..result.size { is_quotient_of(n, result[i]) } by { place_has_a_quotient(n, i) }
  claim every d in 1..n + 1 { result.has(n / d) } by { prove result[place_of(n, d)] == n / d }

  root = n.isqrt()
  size = root + high_count(n)
  List.filled_by(size, i => if i < root { i + 1 } else { n / (size - i) })
}

// Whether the totals at n's quotients can be cut off after `n / first`, which has to be above the
// root unless it's n itself.
pub fn can_cut_off(n: Int, first: Int) -> Bool {
  claim if result { n >= 1 and 1 <= first <= n and n.isqrt() <= n / first <= n }

  n >= 1 and (first == 1 or 1 < first <= high_count(n))
}

// Whether f is cut off there, as far as the totals up to n can tell.
pub spec fn is_cut_off(f: [Int], n: Int, first: Int) -> Bool {
  n >= 1 and first >= 1 and min(f.size, n) == n / first
}

// Whether these are f's totals up to `n / z`, from the first z on.
pub spec fn are_high(totals: [Int], f: [Int], n: Int, first: Int) -> Bool {
  first >= 1 and every i in 0..totals.size { totals[i] == total_to(f, n / (first + i)) }
}

// Takes a function's totals up to `n / z` from the first z on, and returns them from 1 on, as if
// its values past `n / first` were 0. A product's totals that far don't depend on those values.
pub fn cut_off(take totals: Column, first: Int) -> Column {
  require first == 1 or (first > 1 and not totals.cells.is_empty())
  claim result.cells.size == (old totals).cells.size + first - 1
  claim every f: Values {
    every n: Int {
      if is_cut_off(f.items, n, first) and are_high((old totals).items(), f.items, n, first) {
        are_high(result.items(), f.items, n, 1)
      }
    }
  }

  if first == 1 { return totals }
  size = totals.cells.size + first - 1
  var cut = Column.zeros(size)
  for i in 0..size {
    invariant cut.cells.size == size
    invariant every k in 0..i { cut.items()[k] == totals.items()[max(k + 1 - first, 0)] }

    cut.set(i, totals.at(max(i + 1 - first, 0)))
  }

  cut
}

pub type Totals {
  pub readonly n: Int,
  pub readonly root: Int,
  pub readonly high_count: Int,
  // Item `x - 1` is the total up to x, as far as the root.
  pub readonly low: Column,
  // Item `z - 1` is the total up to `n / z`, while that's above the root. It's none for a function
  // that's 0 past the root.
  pub readonly high: Column?,
  pub readonly has_low_spills: Bool,
}
  claim @n >= 1 and @root >= 1 and @root * @root <= @n < (@root + 1) * (@root + 1)
  claim @high_count == @n / (@root + 1) and @low.cells.size == @root
  claim if @high is some(high) { high.cells.size == @high_count }
  claim @has_low_spills or @low.items() == @low.cells

// What it has for the total up to x, for the value at x, and for the total up to `n / z`.
pub spec fn Totals.low_total(self, x: Int) -> Int { value_at(@low.items(), x) }

pub spec fn Totals.low_value(self, x: Int) -> Int { @low_total(x) - @low_total(x - 1) }

pub spec fn Totals.total_over(self, z: Int) -> Int {
  if z > @high_count { return @low_total(@n / z) }
  if @high is some(high) { value_at(high.items(), z) } else { @low_total(@root) }
}

// Whether those are right for f.
pub spec fn Totals.are_of(self, f: [Int]) -> Bool {
  (every x in 0..@root + 1 { @low_total(x) == total_to(f, x) })
    and every z in 1..@high_count + 1 { @total_over(z) == total_to(f, @n / z) }
}

// Whether it was made from these values and high totals.
pub spec fn Totals.is_from(self, n: Int, values: Column, high: Column?) -> Bool {
  @n == n
    and identical(@high, high)
    and every x in 0..@root + 1 { @low_total(x) == total_to(values.items(), x) }
}

// `values` are those at 1 to the square root of n.
internal fn Totals.new(n: Int, take values: Column, take high: Column?) -> Totals {
  require n >= 1
  proved require values.cells.size == n.isqrt()
  proved require if high is some(totals) { totals.cells.size == high_count(n) }
  claim result.is_from(n, old values, old high)

  var low = values
  low.accumulate()
  has_low_spills = low.has_spills()
  Totals { n, root: n.isqrt(), high_count: high_count(n), low, high, has_low_spills }
}

// Returns the total up to x, which is at most the root.
pub inline fn Totals.up_to(self, x: Int) -> Number {
  claim 0 <= x <= @root and result.value() == @low_total(x)

  if x == 0 { Number(0) } else { @low.at(x - 1) }
}

pub inline fn Totals.at(self, x: Int) -> Number {
  claim result.value() == @low_value(x)

  @up_to(x).sub(@up_to(x - 1))
}

// Returns the total up to `n / z`.
pub inline fn Totals.up_to_quotient(self, z: Int) -> Number {
  claim result.value() == @total_over(z)

  if z > @high_count { return @up_to(@n / z) }
  if @high is some(high) { high.at(z - 1) } else { @up_to(@root) }
}

// Gives the values up to the root.
pub Totals is Source {
  fn produce(self, start: Int, size: Int, emit: fn(Int, Number)) {
    for i in 0..size { emit(i, @at(start + i + 1)) }
  }

  spec fn may_give(self, i: Int, item: Int) -> Bool { item == @low_value(i + 1) }
}

// A value that isn't 0, and `2^64 / x` rounded up for the x that it's at.
pub data Term { value: Int, reciprocal: u64 }

// Totals, along with a list of the values up to the root that aren't 0.
pub type Operand {
  pub readonly totals: Totals,
  pub readonly places: List<u32>,
  pub readonly terms: List<Term>,
  // Item `x - 1` is how many terms there are up to x.
  pub readonly counts: List<u32>,
  pub readonly has_spills: Bool,
}
  claim @counts.size == @totals.root and @terms.size == @places.size
  claim @places.size == counted(@counts, @totals.root)
  // No value is left out unless it's 0.
  claim every x in 1..@totals.root + 1 {
    counted(@counts, x) == counted(@counts, x - 1) + 1
      or (counted(@counts, x) == counted(@counts, x - 1) and @totals.low_value(x) == 0)
  }
  claim every i, x in @places {
    1 <= x <= @totals.root and counted(@counts, x) == i + 1 and counted(@counts, x - 1) == i
  }
  claim every i, term in @terms {
    (term.value == @totals.low_value(@places[i]) or (term.value == spilled and @has_spills))
      and (@places[i] < 2 or term.reciprocal == u64.max_value() / @places[i] + 1)
  }

pub spec fn counted(counts: [u32], x: Int) -> Int {
  if 1 <= x <= counts.size { Int(counts[x - 1]) } else { 0 }
}

internal fn Operand.new(n: Int, take values: Column, take high: Column?) -> Operand {
  require n >= 1, values.spills.size == values.cells.size.ceil_div(block_size)
  proved require values.cells.size == n.isqrt()
  proved require if high is some(totals) { totals.cells.size == high_count(n) }
  claim result.totals.is_from(n, old values, old high)

  bounds = terms_before_blocks(values.cells, values.spills.size)
  var counts = List.filled(values.cells.size, u32(0))
  var places = List.filled(bounds[bounds.size - 1], u32(0))
  counts.parallel_chunks(block_size, (start, edit chunk) => {
    invariant every k in 0..min(start, counts.size) { counts[k] == terms_in(values.cells, k + 1) }

    count_terms(edit chunk, values.cells, start, bounds[start / block_size])
  })

  parallel.parts(edit places, bounds, (block, edit part) => {
    invariant 0 <= block < bounds.size
      and every k in 0..min(bounds[block], places.size) { is_place(values.cells, k, places[k]) }

    find_terms(edit part, values.cells, block * block_size)
  })

  terms = parallel.map(places, x => Term {
    value: values.cells[x - 1],
    reciprocal: u64.max_value() / x +% 1,
  })

  has_spills = values.has_spills()
  spec (cells, items) = (values.cells, values.items())
  totals = Totals.new(n, values, high)
  prove every x in 0..cells.size + 1 { counted(counts, x) == terms_in(cells, x) }
  prove every x in 1..cells.size + 1 { totals.low_value(x) == items[x - 1] }
  Operand { totals, places, terms, counts, has_spills }
}

fn terms_before_blocks(cells: [Int], blocks: Size) -> List<Int> {
  proved require blocks == cells.size.ceil_div(block_size)
  claim result.size == blocks + 1
  claim every k in 0..blocks + 1 {
    result[k] == terms_in(cells, min(k * block_size, cells.size))
  }

  in_blocks = parallel.filled_by(
    blocks,
    block => cells.chunk_up_to(block, block_size).count(cell => cell != 0),
  )
  var bounds: List<Int> = [0]
  for block, count in in_blocks {
    invariant bounds.size == block + 1
    invariant every k in 0..block + 1 {
      bounds[k] == terms_in(cells, min(k * block_size, cells.size))
    }

    bounds.push(bounds[block] + count)
  }

  bounds
}

inline fn count_terms(edit counts: [u32], cells: [Int], start: Int, before: Int) {
  claim if start >= 0 and before == terms_in(cells, start) {
    every k in 0..counts.size { counts[k] == terms_in(cells, start + k + 1) }
  }

  var count = u32(before)
  for i, edit item in counts {
    invariant if start >= 0 and before == terms_in(cells, start) {
      count == terms_in(cells, start + i)
        and every k in 0..i { counts[k] == terms_in(cells, start + k + 1) }
    }

    count += u32(cells[start + i] != 0)
    item = count
  }
}

inline fn find_terms(edit places: [u32], cells: [Int], start: Int) {
  claim every k in 0..places.size { is_place(cells, terms_in(cells, start) + k, places[k]) }

  // Each place is written before it's known to be wanted, since a branch would be a guess.
  var x = start, found = 0
  while found < places.size {
    invariant 0 <= found <= places.size and terms_in(cells, x) == terms_in(cells, start) + found

    places[found] = u32(x + 1)
    found += Int(cells[x] != 0)
    x += 1
  }
}

pub fn Operand.into_totals(take self) -> Totals { @totals }

// Returns how many terms there are up to x, which is at most the root.
pub inline fn Operand.count_to(self, x: Int) -> Int {
  claim 0 <= x <= @totals.root and result == counted(@counts, x)

  if x == 0 { 0 } else { @counts[x - 1] }
}

// Returns the share of the values that aren't 0, or a little more.
pub fn Operand.density(self) -> F64 { F64(@terms.size + 1) / F64(@totals.root + 1) }

pub inline fn Operand.value(self, term: Int) -> Number {
  claim 0 <= term < @places.size and result.value() == @totals.low_value(@places[term])

  if @terms[term].value != spilled { Number(@terms[term].value) } else { @totals.at(@places[term]) }
}
