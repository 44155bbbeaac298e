// Why steps and slices add up to a product's totals.

part of total_arithmetic

// Item `x - 1` is the sum over the pairs under `n / x`.
spec fn slices_of(f: [Int], g: [Int], n: Int, f_after: Int, g_after: Int) -> [Int] {
  opaque

  claim result.size == max(n, 0)
  claim every i in 0..n {
    result[i] == pairs_above(f, g, n / (i + 1), f_after, g_after)
  }

  range_list(0, n).map(i => pairs_above(f, g, n / (i + 1), f_after, g_after))
}

proof fn terms_are_slices(
  outer: Operand,
  values: [Int],
  f: [Int],
  g: [Int],
  f_after: Int,
  g_after: Int,
  side: Int,
) {
  spec weights = slices_of(f, g, outer.totals.n, f_after, g_after)

  require outer.totals.are_of(values), 0 <= side <= outer.totals.root

  claim outer.weighted_terms(weights, operand.counted(outer.counts, side))
    == slices_to(values, f, g, outer.totals.n, f_after, g_after, side)

  operand.terms_are_enough(outer, weights, side)
  prove every x in 1..side + 1 { outer.totals.low_value(x) == value_at(values, x) }
}

// The part of a wedge that's under `n / z`, but not under the next limit of a band.
spec fn wedge_step(f: [Int], g: [Int], n: Int, z: Int, last: Int, slack: Int, end: Int) -> Int {
  if z < 1 or last < 1 { return 0 }
  wedge_to(f, g, n / z, slack, end) - wedge_to(f, g, n / min(z + 1, last), slack, end)
}

// The same for the sum of g's values in row x.
spec fn row_step(g: Totals, n: Int, z: Int, last: Int, slack: Int, x: Int) -> Int {
  if z < 1 or last < 1 or x < 1 { return 0 }
  g.low_total(max(n / z / x, x - slack)) - g.low_total(max(n / min(z + 1, last) / x, x - slack))
}

spec fn row_steps(g: Totals, n: Int, z: Int, last: Int, slack: Int) -> [Int] {
  opaque

  claim result.size == max(n, 0)
  claim every i in 0..n { result[i] == row_step(g, n, z, last, slack, i + 1) }

  range_list(0, n).map(i => row_step(g, n, z, last, slack, i + 1))
}

// Has 1 at each y where `limit / y` is z, and 0 elsewhere.
spec fn with_quotient(limit: Int, z: Int) -> [Int] {
  opaque

  claim result.size == max(limit, 0)
  claim every i in 0..limit { result[i] == Int(limit / (i + 1) == z) }

  range_list(0, limit).map(i => Int(limit / (i + 1) == z))
}

proof fn same_quotients(g: Operand, limit: Int, z: Int, end: Int) {
  require limit >= 0, z >= 1, end >= 0
  decreases end
  claim g.weighted_to(with_quotient(limit, z), end)
    == g.totals.low_total(min(end, limit / z)) - g.totals.low_total(min(end, limit / (z + 1)))

  if end >= 1 {
    same_quotients(g, limit, z, end - 1)
    regions.under_the_curve(limit, z, end)
    regions.under_the_curve(limit, z + 1, end)
  }
}

proof fn row_has_its_step(g: Operand, n: Int, x: Int, first: Int, last: Int, z: Int, slack: Int) {
  spec weights = with_quotient(n / x, z)
  spec after = max(x - slack, n / last / x)
  spec end = n / first / x

  require 1 <= x <= n,
    1 <= first <= z <= last,
    0 <= slack <= 1,
    after <= g.totals.root,
    end <= g.totals.root

  claim g.weighted_terms(weights, max(counted(g.counts, after), counted(g.counts, end)))
      - g.weighted_terms(weights, counted(g.counts, after))
    == row_step(g.totals, n, z, last, slack, x)

  operand.terms_are_enough(g, weights, end)
  operand.counts_grow(g, min(after, end), max(after, end))
  same_quotients(g, n / x, z, after)
  same_quotients(g, n / x, z, end)
  laws.quotients_swap(n, x, z, z + 1)
  laws.quotients_swap(n, x, first, z)
  if z < last { laws.quotients_swap(n, x, z + 1, last) }
}

proof fn rows_are_a_wedge(
  f: Operand,
  g: Operand,
  a: [Int],
  b: [Int],
  z: Int,
  last: Int,
  slack: Int,
  after: Int,
  end: Int,
) {
  spec n = f.totals.n
  spec weights = row_steps(g.totals, n, z, last, slack)

  require f.totals.are_of(a), g.totals.are_of(b), f.totals.root == g.totals.root
  require 1 <= z <= last,
    0 <= slack <= 1,
    0 <= after <= end <= f.totals.root,
    n / z / (after + 1) <= f.totals.root
  decreases end

  claim f.weighted_to(weights, end) - f.weighted_to(weights, after)
    == wedge_step(a, b, n, z, last, slack, end) - wedge_step(a, b, n, z, last, slack, after)

  if after < end {
    rows_are_a_wedge(f, g, a, b, z, last, slack, after, end - 1)
    laws.quotients_swap(n, z, after + 1, end)
    laws.quotients_swap(n, end, z, min(z + 1, last))
    prove f.totals.low_value(end) == value_at(a, end)
    prove value_at(weights, end)
      == total_to(b, max(n / z / end, end - slack))
        - total_to(b, max(n / min(z + 1, last) / end, end - slack))
  }
}

proof fn terms_are_wedges(
  f: Operand,
  g: Operand,
  a: [Int],
  b: [Int],
  first: Int,
  last: Int,
  slack: Int,
  small: Int,
) {
  spec n = f.totals.n
  spec end = (n / first).isqrt()

  require first >= 1,
    f.totals.n == g.totals.n,
    f.totals.are_of(a),
    g.totals.are_of(b),
    0 <= slack <= 1
  require 0 <= small <= end <= f.totals.root, n / first / (small + 1) <= f.totals.root

  claim every z in first..last + 1 {
    f.weighted_terms(row_steps(g.totals, n, z, last, slack), counted(f.counts, end))
        - f.weighted_terms(row_steps(g.totals, n, z, last, slack), counted(f.counts, small))
      == wedge_step(a, b, n, z, last, slack, end) - wedge_step(a, b, n, z, last, slack, small)
  } by {
    operand.terms_are_enough(f, row_steps(g.totals, n, z, last, slack), end)
    rows_are_a_wedge(f, g, a, b, z, last, slack, small, end)
  }
}

proof fn band_is_in_wedges(f: [Int], g: [Int], n: Int, first: Int, last: Int, small: Int) {
  spec end = (n / first).isqrt()

  require 1 <= n <= Int.max_value(), 1 <= first <= last, small >= 0, small * small <= n / last

  claim small <= end
  claim every k in 0..last - first + 1 {
    pairs_above(f, g, n / (first + k), small, small)
        - pairs_above(f, g, n / min(first + k + 1, last), small, small)
      == wedge_step(f, g, n, first + k, last, 1, end)
        - wedge_step(f, g, n, first + k, last, 1, small)
        + wedge_step(g, f, n, first + k, last, 0, end)
        - wedge_step(g, f, n, first + k, last, 0, small)
  } by {
    regions.two_wedges(f, g, n / (first + k), small, end)
    regions.two_wedges(f, g, n / min(first + k + 1, last), small, end)
  }
}

// The first values of a quotient come from the first values of its two sides.
proof fn quotients_agree(found: [Int], h: [Int], g: [Int], long_h: [Int], long_g: [Int]) {
  require found.size <= long_h.size
  require laws.agree(h, long_h, found.size), laws.agree(g, long_g, found.size)
  require every i in 0..found.size { found[i] == quotient_at(h, g, i + 1) }
  claim laws.agree(found, quotient(long_h, long_g, long_h.size), found.size)

  pairs.same_start(h, g, long_h, long_g, found.size)
  pairs.quotient_has_its_values(long_h, long_g, long_h.size)
}

// With no high totals, f's first values give the totals of its head.
proof fn is_a_head(totals: Totals, values: Column, f: [Int]) {
  spec head = head_of(f, totals.root)

  require totals.is_from(totals.n, values, none), laws.agree(values.items(), f, totals.root)

  claim totals.are_of(head)

  laws.totals_agree(values.items(), head, totals.root)
  fractions.head_ends(f, f, totals.n, totals.root)
}

proof fn totals_are_high(items: [Int], first: Int, a: Values, b: Values, n: Int) {
  require n >= 1, are_totals(items, items.size, first, a, b, n), n / first <= a.items.size
  claim are_high(items, product_of(a.items, b.items), n, first)

  prove every i in 0..items.size {
    items[i] == total_to(product_of(a.items, b.items), n / (first + i))
  } by {
    regions.total_of_product(a.items, b.items, n / (first + i))
  }
}

// Whether these are the sums of f's values past the root and up to `n / z`, from the first z on.
spec fn is_tail(sums: [Int], f: [Int], n: Int, root: Int, first: Int) -> Bool {
  first >= 1
    and every i in 0..sums.size { sums[i] == total_to(f, n / (first + i)) - total_to(f, root) }
}

proof fn tail_is_right(sums: [Int], h: [Int], g: [Int], n: Int, root: Int, first: Int) {
  spec q = quotient(h, g, h.size)
  spec tail = product_of(head_of(inverse_of(g), root), fractions.excess_of(h, g, root))

  require first >= 1, h.size == n / first, g.size == h.size, is_invertible(g)
  require 0 <= root <= h.size, 0 <= n < (root + 1) * (root + 1)
  require sums.size <= n / (root + 1) - first + 1, are_high(sums, tail, n, first)

  claim is_tail(sums, q, n, root, first)

  fractions.head_ends(q, q, n, root)
  prove every i in 0..sums.size { sums[i] == total_to(q, n / (first + i)) - total_to(q, root) } by {
    regions.under_the_curve(n, first + i, root + 1)
    fractions.tail_from_heads(h, g, root, n / (first + i))
  }
}
