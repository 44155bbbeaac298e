// Why steps and slices add up to a product's totals.

part of quotients

// Item `x - 1` is the sum over the pairs under `n / x`.
spec fn slices_of(f: [Int], g: [Int], n: Int, f_after: Int, g_after: Int) -> [Int] {
  opaque

  claim result.size == max(n, 0)
  claim every i in 0..n {
    result[i] == pairs_above(f, g, n / (i + 1), f_after, g_after)
  }

  range_list(0, n).map(i => pairs_above(f, g, n / (i + 1), f_after, g_after))
}

proof fn terms_are_slices(
  outer: Operand,
  values: [Int],
  f: [Int],
  g: [Int],
  f_after: Int,
  g_after: Int,
  side: Int,
) {
  spec weights = slices_of(f, g, outer.totals.n, f_after, g_after)

  require outer.totals.are_of(values), 0 <= side <= outer.totals.root

  claim outer.weighted_terms(weights, operand.counted(outer.counts, side))
    == slices_to(values, f, g, outer.totals.n, f_after, g_after, side)

  operand.terms_are_enough(outer, weights, side)
  prove every x in 1..side + 1 { outer.totals.low_value(x) == value_at(values, x) }
  prove every x in 0..side + 1 {
    outer.weighted_to(weights, x) == slices_to(values, f, g, outer.totals.n, f_after, g_after, x)
  }
}
