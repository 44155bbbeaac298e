// Why adding up pairs of factors gives the sum over divisors.

import ./definitions { is_invertible, is_quotient, product_at, splits_up_to, value_at }

// The product's value at n, without the two splits that have a 1.
pub spec fn proper_at(f: [Int], g: [Int], n: Int) -> Int {
  splits_up_to(f, g, n, n - 1) - value_at(f, 1) * value_at(g, n)
}

// The terms of the splits of n whose smaller factor is `a`.
pub spec fn pair(f: [Int], g: [Int], n: Int, a: Int) -> Int {
  if a < 1 or n % a != 0 or n / a < a { return 0 }
  mirror = if n / a == a { 0 } else { value_at(f, n / a) * value_at(g, a) }
  value_at(f, a) * value_at(g, n / a) + mirror
}

// The terms of the splits of n whose smaller factor is from 2 to `last`.
pub spec fn pairs_up_to(f: [Int], g: [Int], n: Int, last: Int) -> Int {
  decreases last

  if last < 2 { 0 } else { pairs_up_to(f, g, n, last - 1) + pair(f, g, n, last) }
}

pub proof fn whole_from_proper(f: [Int], g: [Int], n: Int) {
  require n >= 2
  claim product_at(f, g, n)
    == proper_at(f, g, n) + value_at(f, 1) * value_at(g, n) + value_at(f, n) * value_at(g, 1)
}

// The only divisor whose partner is `a` is `n / a`.
proof fn one_partner(f: [Int], g: [Int], n: Int, a: Int, last: Int) {
  require n >= 1, a >= 1, n / (a + 1) <= last <= n / a
  decreases last
  claim splits_up_to(f, g, n, last) - splits_up_to(f, g, n, n / (a + 1))
    == if last * a == n { value_at(f, last) * value_at(g, a) } else { 0 }

  if last > n / (a + 1) { one_partner(f, g, n, a, last - 1) }
}

// The pairs so far cover the divisors up to `last`, and those above `n / (last + 1)`.
proof fn pairs_close_in(f: [Int], g: [Int], n: Int, last: Int) {
  require n >= 2, last >= 1
  decreases last
  claim pairs_up_to(f, g, n, last)
      + value_at(f, 1) * value_at(g, n)
      + value_at(f, n) * value_at(g, 1)
    == product_at(f, g, n)
      + splits_up_to(f, g, n, last)
      - splits_up_to(f, g, n, max(last, n / (last + 1)))

  one_partner(f, g, n, last, n / last)
  if last > 1 {
    pairs_close_in(f, g, n, last - 1)
    prove if n / last > last { n / (last + 1) >= last } else { n / (last + 1) <= last }
  }
}

pub proof fn pairs_are_proper(f: [Int], g: [Int], n: Int, last: Int) {
  require n >= 2, last >= 1, (last + 1) * (last + 1) > n
  claim pairs_up_to(f, g, n, last) == proper_at(f, g, n)

  pairs_close_in(f, g, n, last)
}

// Apart from n itself, no divisor is more than half of n.
pub proof fn same_proper_splits(f: [Int], other: [Int], g: [Int], n: Int, last: Int) {
  require last < n, every a in 1..n / 2 + 1 { value_at(f, a) == value_at(other, a) }
  decreases last
  claim splits_up_to(f, g, n, last) == splits_up_to(other, g, n, last)

  if last >= 1 {
    prove if n % last == 0 { last <= n / 2 }
    same_proper_splits(f, other, g, n, last - 1)
  }
}

pub proof fn quotient_grows(quotient: [Int], next: Int, h: [Int], g: [Int]) {
  spec n = quotient.size + 1

  require n >= 2, is_quotient(quotient, h, g), is_invertible(g)
  require next == (value_at(h, n) - splits_up_to(quotient, g, n, n - 1)) * value_at(g, 1)

  claim is_quotient(quotient + [next], h, g)

  // The new value is in none of the earlier sums, and in just one term of its own.
  prove every m in 1..n + 1 { product_at(quotient + [next], g, m) == value_at(h, m) } by {
    same_proper_splits(quotient, quotient + [next], g, m, m - 1)
  }
}

// The terms of the splits of n whose smaller factor is from `least`, which is 1 or 2, to `last`.
pub spec fn between(f: [Int], g: [Int], n: Int, least: Int, last: Int) -> Int {
  pairs_up_to(f, g, n, last) + if least <= 1 <= last { pair(f, g, n, 1) } else { 0 }
}

// The same with no last.
pub spec fn all_from(f: [Int], g: [Int], n: Int, least: Int) -> Int {
  if least == 1 { product_at(f, g, n) } else { proper_at(f, g, n) }
}

pub proof fn root_is_far_enough(f: [Int], g: [Int], n: Int, least: Int, root: Int) {
  require 1 <= least <= 2, n >= least, root >= 1, (root + 1) * (root + 1) > n
  claim between(f, g, n, least, root) == all_from(f, g, n, least)

  if n >= 2 {
    pairs_are_proper(f, g, n, root)
    whole_from_proper(f, g, n)
  } else {
    prove every last in 0..root + 1 { pairs_up_to(f, g, n, last) == 0 }
  }
}
