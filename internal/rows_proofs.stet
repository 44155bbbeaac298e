// Why the quick loops give the rows' sums.

part of rows

// Multiplying by x's reciprocal divides by x exactly, if x isn't 1 and `limit * x` fits in a u64.
proof fn reciprocal_divides(limit: Int, x: Int, last: Int) {
  spec reciprocal = ((1 << 64) - 1) / x + 1

  require limit >= 0, 2 <= x <= last, limit * last < 1 << 64

  claim limit * reciprocal / (1 << 64) == limit / x

  spec excess = reciprocal * x - (1 << 64)
  prove 0 <= excess < x
  prove 0 <= limit * excess < 1 << 64
  prove limit * reciprocal * x == limit * (1 << 64) + limit * excess
  prove limit / x * (1 << 64) * x <= limit * reciprocal * x < (limit / x + 1) * (1 << 64) * x
  prove limit / x * (1 << 64) <= limit * reciprocal < (limit / x + 1) * (1 << 64)
}

spec fn high_sum(terms: [Term], places: [u32], totals: [Int], z: Int, count: Int) -> Int {
  decreases count

  if count < 1 or count > terms.size or count > places.size { return 0 }
  high_sum(terms, places, totals, z, count - 1)
    + terms[count - 1].value * value_at(totals, z * places[count - 1])
}

spec fn low_sum(terms: [Term], totals: [Int], limit: u64, count: Int) -> Int {
  decreases count

  if count < 1 or count > terms.size { return 0 }
  term = terms[count - 1]
  low_sum(terms, totals, limit, count - 1)
    + term.value * value_at(totals, Int(limit.mul_high(term.reciprocal)))
}

proof fn same_weights(f: Operand, weights: [Int], weight: Int, after: Int, last: Int) {
  require 0 <= after <= last, every x in after + 1..last + 1 { value_at(weights, x) == weight }
  decreases last
  claim between(f, weights, after, last)
    == (f.totals.low_total(last) - f.totals.low_total(after)) * weight

  if after < last { same_weights(f, weights, weight, after, last - 1) }
}

pub proof fn same_root(f: Totals, g: Totals) {
  require f.n == g.n
  claim f.root == g.root, f.high_count == g.high_count
}

pub proof fn total_is_right(g: Totals, b: [Int], z: Int) {
  require g.are_of(b), z >= 1
  claim g.total_over(z) == total_to(b, g.n / z)

  regions.under_the_curve(g.n, z, g.root + 1)
}

pub proof fn rows_are_right(f: Operand, g: Totals, a: [Int], b: [Int], z: Int, last: Int) {
  require f.totals.are_of(a), g.are_of(b), f.totals.root == g.root, z >= 1, 0 <= last <= g.root
  decreases last
  claim f.weighted_to(totals_over(g, z), last) == rows_to(a, b, g.n / z, last)

  if last >= 1 {
    rows_are_right(f, g, a, b, z, last - 1)
    total_is_right(g, b, z * last)
    laws.divides_in_turn(g.n, z, last)
    prove f.totals.low_value(last) == value_at(a, last)
  }
}
