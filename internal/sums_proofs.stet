// Why the terms of a run can be taken together.

part of sums

// Terms with one weight come to the sum of their values, times that weight.
proof fn one_weight(f: [Int], weights: [Int], done: Int, end: Int) {
  spec weight = value_at(weights, done + 1)

  require 0 <= done <= end, every d in done + 1..end + 1 { value_at(weights, d) == weight }
  decreases end

  claim terms_to(f, weights, end)
    == terms_to(f, weights, done) + (total_to(f, end) - total_to(f, done)) * weight

  if done < end { one_weight(f, weights, done, end - 1) }
}

// Whether each limit's totals are f's, as far as `least`.
spec fn are_kept(kept: Map<Int, Totals>, f: [Int], least: Int) -> Bool {
  every limit, each in kept { are_within(each, limit, f, least) }
}

spec fn are_within(kept: Totals, limit: Int, f: [Int], least: Int) -> Bool {
  every z in 1..limit + 1 {
    limit / z > least or kept.total_over(z) == total_to(f, limit / z)
  }
}

// Every quotient that's at most `least` is within the cut.
proof fn cut_is_far_enough(kept: Totals, function: Product, least: Int, first: Int) {
  spec (n, reach) = (kept.n, kept.n / first)
  spec f = function.first_values(least)

  require least >= 1, first == kept.n / (least + 1) + 1, kept.are_of(function.first_values(reach))

  claim are_within(kept, n, f, least)

  product.values_agree(function.factors, reach, least)
  prove every z in 1..n + 1 { n / z > least or kept.total_over(z) == total_to(f, n / z) } by {
    regions.under_the_curve(n, z, least + 1)
    rows.total_is_right(kept, function.first_values(reach), z)
  }
}
