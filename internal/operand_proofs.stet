// What an operand's counts and places stand for.

part of operand

// How many of the first `end` cells aren't 0.
spec fn terms_in(cells: [Int], end: Int) -> Int {
  decreases end
  claim result >= 0

  if end < 1 { 0 } else { terms_in(cells, end - 1) + Int(value_at(cells, end) != 0) }
}

// Whether the term with this index is at x.
spec fn is_place(cells: [Int], term: Int, x: Int) -> Bool {
  value_at(cells, x) != 0 and terms_in(cells, x - 1) == term
}

// The sum of `f(x) * weights(x)` for each x up to `last`.
pub spec fn Operand.weighted_to(self, weights: [Int], last: Int) -> Int {
  decreases last

  if last < 1 {
    0
  } else {
    @weighted_to(weights, last - 1) + @totals.low_value(last) * value_at(weights, last)
  }
}

// The same sum over the first `count` terms.
pub spec fn Operand.weighted_terms(self, weights: [Int], count: Int) -> Int {
  decreases count

  if count < 1 or count > @places.size { return 0 }
  x = Int(@places[count - 1])
  @weighted_terms(weights, count - 1) + @totals.low_value(x) * value_at(weights, x)
}

pub proof fn counts_grow(f: Operand, x: Int, y: Int) {
  require 0 <= x <= y <= f.totals.root
  decreases y
  claim counted(f.counts, x) <= counted(f.counts, y)

  if x < y { counts_grow(f, x, y - 1) }
}

// The terms that are counted at x are those whose places are up to it.
pub proof fn places_up_to(f: Operand, x: Int) {
  require 0 <= x <= f.totals.root
  claim counted(f.counts, x) <= f.places.size
  claim every i in 0..f.places.size { (i < counted(f.counts, x)) == (f.places[i] <= x) } by {
    if f.places[i] <= x {
      counts_grow(f, f.places[i], x)
    } else {
      counts_grow(f, x, f.places[i] - 1)
    }
  }

  counts_grow(f, x, f.totals.root)
}

// Leaving out the zeros changes no such sum.
pub proof fn terms_are_enough(f: Operand, weights: [Int], x: Int) {
  require 0 <= x <= f.totals.root
  decreases x
  claim f.weighted_terms(weights, counted(f.counts, x)) == f.weighted_to(weights, x)

  if x >= 1 {
    terms_are_enough(f, weights, x - 1)
    if counted(f.counts, x) > counted(f.counts, x - 1) {
      places_up_to(f, x)
      places_up_to(f, x - 1)
    }
  }
}

pub proof fn root_of(totals: Totals) {
  claim totals.root == totals.n.isqrt(), totals.high_count == high_count(totals.n)
  claim totals.root <= totals.n, 0 <= totals.high_count <= totals.n
}

// Totals that are made from the right values and high totals are right.
pub proof fn are_right(totals: Totals, values: Column, f: [Int]) {
  require totals.is_from(totals.n, values, totals.high), laws.agree(values.items(), f, totals.root)
  require totals.high is some(high) and are_high(high.items(), f, totals.n, 1)
  claim totals.are_of(f)
}

spec fn quotient_count(n: Int) -> Int {
  if 1 <= n <= Int.max_value() { n.isqrt() + n / (n.isqrt() + 1) } else { 0 }
}

// In the rising list of n's quotients, what's at place i, and where `n / d` is.
spec fn quotient_at_place(n: Int, i: Int) -> Int {
  if not 0 <= i < quotient_count(n) { return 0 }
  if i < n.isqrt() { i + 1 } else { n / (quotient_count(n) - i) }
}

spec fn place_of(n: Int, d: Int) -> Int {
  if not 1 <= d <= n <= Int.max_value() { return 0 }
  if n / d <= n.isqrt() { n / d - 1 } else { quotient_count(n) - d }
}

proof fn gives_a_quotient(n: Int, d: Int) {
  require 1 <= d <= n
  claim is_quotient_of(n, n / d)
}

proof fn place_has_a_quotient(n: Int, i: Int) {
  require 0 <= i < quotient_count(n)
  claim is_quotient_of(n, quotient_at_place(n, i))

  gives_a_quotient(n, if i < n.isqrt() { n / (i + 1) } else { quotient_count(n) - i })
}

// A quotient of n comes back from dividing n by it twice, and no other number does.
pub proof fn comes_back(n: Int, x: Int) {
  require x >= 1
  claim is_quotient_of(n, x) == (x <= n and n / (n / x) == x)

  if x <= n { gives_a_quotient(n, n / x) }
}
