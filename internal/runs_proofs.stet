// Why the terms of a run can be taken together.

part of runs

// Whether d gives this quotient, and `last` is the last number that does.
spec fn is_in_run(limit: Int, quotient: Int, last: Int, d: Int) -> Bool {
  quotient >= 1 and limit >= 1 and last == limit / quotient and limit / (quotient + 1) < d <= last
}

proof fn run_goes_on(limit: Int, quotient: Int, last: Int, d: Int) {
  require is_in_run(limit, quotient, last, d)
  claim every x in d..last + 1 { limit / x == quotient }

  claim 1 <= last <= limit, limit / last == quotient
}

proof fn same_quotients(limits: [Int], quotients: [Int], lasts: [Int], done: Int, end: Int) {
  require quotients.size == limits.size, lasts.size == limits.size, done >= 0
  require every k in 0..limits.size {
    is_in_run(limits[k], quotients[k], lasts[k], done + 1) and end <= lasts[k]
  }

  claim every d in done + 1..end + 1 { limits.map(limit => limit / d) == quotients }
}

proof fn one_weight<E>(
  f: [Int],
  limits: [Int],
  weight: fn([Int]) -> Number fails E,
  done: Int,
  end: Int,
) {
  require 0 <= done <= end,
    every d in done + 1..end + 1 {
      weight_at(weight, limits, d) == weight_at(weight, limits, done + 1)
    }

  decreases end
  claim terms_to(f, limits, weight, end)
    == terms_to(f, limits, weight, done)
      + (total_to(f, end) - total_to(f, done)) * weight_at(weight, limits, done + 1)

  if done < end { one_weight(f, limits, weight, done, end - 1) }
}

// The terms after `done` and up to `end` come to the sum of their values, times one weight.
proof fn run_is_one_term<E>(
  limits: [Int],
  weight: fn([Int]) -> Number fails E,
  quotients: [Int],
  lasts: [Int],
  done: Int,
  end: Int,
) {
  require quotients.size == limits.size, lasts.size == limits.size, 0 <= done < end
  require every k in 0..limits.size {
    is_in_run(limits[k], quotients[k], lasts[k], done + 1) and end <= lasts[k]
  }

  claim limits.map(limit => limit / (done + 1)) == quotients
  claim every f: Values {
    terms_to(f.items, limits, weight, end)
      == terms_to(f.items, limits, weight, done)
        + (total_to(f.items, end) - total_to(f.items, done)) * weight_at(weight, limits, done + 1)
  } by {
    one_weight(f.items, limits, weight, done, end)
  }

  same_quotients(limits, quotients, lasts, done, end)
}

// Whether each limit's totals are f's, as far as `least`.
spec fn are_kept(kept: Map<Int, Totals>, f: [Int], least: Int) -> Bool {
  every limit, each in kept { are_within(each, limit, f, least) }
}

spec fn are_within(kept: Totals, limit: Int, f: [Int], least: Int) -> Bool {
  every z in 1..limit + 1 {
    limit / z > least or kept.total_over(z) == total_to(f, limit / z)
  }
}

// Every quotient that's at most `least` is within the cut.
proof fn cut_is_far_enough(kept: Totals, function: Product, least: Int, first: Int) {
  spec (n, reach) = (kept.n, kept.n / first)
  spec f = function.first_values(least)

  require least >= 1, first == kept.n / (least + 1) + 1, kept.are_of(function.first_values(reach))

  claim are_within(kept, n, f, least)

  product.values_agree(function.factors, reach, least)
  prove every z in 1..n + 1 { n / z > least or kept.total_over(z) == total_to(f, n / z) } by {
    regions.under_the_curve(n, z, least + 1)
    rows.total_is_right(kept, function.first_values(reach), z)
  }
}
