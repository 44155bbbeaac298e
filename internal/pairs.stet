// Why adding up pairs of factors gives the sum over divisors, and why a quotient can be found a
// value at a time.

import ./definitions {
  is_invertible, is_quotient, product_at, quotient, quotient_at, splits_up_to, value_at,
}

// The product's value at n, without the two splits that have a 1.
pub spec fn proper_at(f: [Int], g: [Int], n: Int) -> Int {
  splits_up_to(f, g, n, n - 1) - value_at(f, 1) * value_at(g, n)
}

// The terms of the splits of n whose smaller factor is `a`.
pub spec fn pair(f: [Int], g: [Int], n: Int, a: Int) -> Int {
  if a < 1 or n % a != 0 or n / a < a { return 0 }
  mirror = if n / a == a { 0 } else { value_at(f, n / a) * value_at(g, a) }
  value_at(f, a) * value_at(g, n / a) + mirror
}

// The terms of the splits of n whose smaller factor is from 2 to `last`.
pub spec fn pairs_up_to(f: [Int], g: [Int], n: Int, last: Int) -> Int {
  decreases last

  if last < 2 { 0 } else { pairs_up_to(f, g, n, last - 1) + pair(f, g, n, last) }
}

// The only divisor whose partner is `a` is `n / a`.
proof fn one_partner(f: [Int], g: [Int], n: Int, a: Int, last: Int) {
  require n >= 1, a >= 1, n / (a + 1) <= last <= n / a
  decreases last
  claim splits_up_to(f, g, n, last) - splits_up_to(f, g, n, n / (a + 1))
    == if last * a == n { value_at(f, last) * value_at(g, a) } else { 0 }

  if last > n / (a + 1) { one_partner(f, g, n, a, last - 1) }
}

// The pairs so far cover the divisors up to `last`, and those above `n / (last + 1)`.
proof fn pairs_close_in(f: [Int], g: [Int], n: Int, last: Int) {
  require n >= 2, last >= 1
  decreases last
  claim pairs_up_to(f, g, n, last)
      + value_at(f, 1) * value_at(g, n)
      + value_at(f, n) * value_at(g, 1)
    == product_at(f, g, n)
      + splits_up_to(f, g, n, last)
      - splits_up_to(f, g, n, max(last, n / (last + 1)))

  one_partner(f, g, n, last, n / last)
  if last > 1 {
    pairs_close_in(f, g, n, last - 1)
    prove if n / last > last { n / (last + 1) >= last } else { n / (last + 1) <= last }
  }
}

pub proof fn pairs_are_proper(f: [Int], g: [Int], n: Int, last: Int) {
  require n >= 2, last >= 1, (last + 1) * (last + 1) > n
  claim pairs_up_to(f, g, n, last) == proper_at(f, g, n)

  pairs_close_in(f, g, n, last)
}

// Apart from n itself, no divisor is more than half of n.
pub proof fn same_proper_splits(f: [Int], other: [Int], g: [Int], n: Int, last: Int) {
  require last < n, every a in 1..n / 2 + 1 { value_at(f, a) == value_at(other, a) }
  decreases last
  claim splits_up_to(f, g, n, last) == splits_up_to(other, g, n, last)

  if last >= 1 { same_proper_splits(f, other, g, n, last - 1) }
}

pub proof fn quotient_grows(quotient: [Int], next: Int, h: [Int], g: [Int]) {
  spec n = quotient.size + 1

  require n >= 2, is_quotient(quotient, h, g), is_invertible(g)
  require next == (value_at(h, n) - splits_up_to(quotient, g, n, n - 1)) * value_at(g, 1)

  claim is_quotient(quotient + [next], h, g)

  // The new value is in none of the earlier sums, and in just one term of its own.
  prove every m in 1..n + 1 { product_at(quotient + [next], g, m) == value_at(h, m) }
}

// The terms of the splits of n whose smaller factor is from `least`, which is 1 or 2, to `last`.
pub spec fn between(f: [Int], g: [Int], n: Int, least: Int, last: Int) -> Int {
  pairs_up_to(f, g, n, last) + if least <= 1 <= last { pair(f, g, n, 1) } else { 0 }
}

// The same with no last.
pub spec fn all_from(f: [Int], g: [Int], n: Int, least: Int) -> Int {
  if least == 1 { product_at(f, g, n) } else { proper_at(f, g, n) }
}

pub proof fn root_is_far_enough(f: [Int], g: [Int], n: Int, least: Int, root: Int) {
  require 1 <= least <= 2, n >= least, root >= 1, (root + 1) * (root + 1) > n
  claim between(f, g, n, least, root) == all_from(f, g, n, least)

  if n >= 2 { pairs_are_proper(f, g, n, root) }
}

pub proof fn quotient_is_right(h: [Int], g: [Int], count: Int) {
  require is_invertible(g)
  decreases count
  claim is_quotient(quotient(h, g, count), h, g)

  if count >= 1 {
    quotient_is_right(h, g, count - 1)
    if count >= 2 {
      quotient_grows(quotient(h, g, count - 1), quotient_at(h, g, count), h, g)
    }
  }
}

pub proof fn quotient_has_its_values(h: [Int], g: [Int], count: Int) {
  decreases count
  claim every i in 0..count { quotient(h, g, count)[i] == quotient_at(h, g, i + 1) }

  if count >= 1 { quotient_has_its_values(h, g, count - 1) }
}

// A quotient's value at n follows from those up to half of n.
pub proof fn quotient_from_half(known: [Int], h: [Int], g: [Int], n: Int) {
  require n >= 1, n / 2 <= known.size
  require every i in 0..n / 2 { known[i] == quotient_at(h, g, i + 1) }
  claim quotient_at(h, g, n) == (value_at(h, n) - splits_up_to(known, g, n, n - 1)) * value_at(g, 1)

  quotient_has_its_values(h, g, n - 1)
  same_proper_splits(known, quotient(h, g, n - 1), g, n, n - 1)
}

pub proof fn only_one_quotient(q: [Int], h: [Int], g: [Int], count: Int) {
  require is_invertible(g), is_quotient(q, h, g), count <= q.size
  decreases count
  claim every i in 0..count { q[i] == quotient_at(h, g, i + 1) }

  if count >= 1 {
    only_one_quotient(q, h, g, count - 1)
    quotient_from_half(q, h, g, count)
  }
}

// A product's value at n only depends on the values up to n.
pub proof fn same_splits(f: [Int], g: [Int], other_f: [Int], other_g: [Int], n: Int, last: Int) {
  require last <= n
  require every a in 1..n + 1 {
    value_at(f, a) == value_at(other_f, a) and value_at(g, a) == value_at(other_g, a)
  }

  decreases last
  claim splits_up_to(f, g, n, last) == splits_up_to(other_f, other_g, n, last)

  if last >= 1 { same_splits(f, g, other_f, other_g, n, last - 1) }
}

pub proof fn still_a_quotient(q: [Int], h: [Int], g: [Int], other_h: [Int], other_g: [Int]) {
  require is_quotient(q, h, g)
  require every a in 1..q.size + 1 {
    value_at(h, a) == value_at(other_h, a) and value_at(g, a) == value_at(other_g, a)
  }

  claim is_quotient(q, other_h, other_g)
}

// So does a quotient's.
pub proof fn same_quotient(h: [Int], g: [Int], other_h: [Int], other_g: [Int], n: Int) {
  require every a in 1..n + 1 {
    value_at(h, a) == value_at(other_h, a) and value_at(g, a) == value_at(other_g, a)
  }

  decreases n
  claim quotient(h, g, n) == quotient(other_h, other_g, n)

  if n >= 1 {
    same_quotient(h, g, other_h, other_g, n - 1)
    same_splits(quotient(h, g, n - 1), g, quotient(h, g, n - 1), other_g, n, n - 1)
  }
}

pub proof fn same_start(f: [Int], g: [Int], other_f: [Int], other_g: [Int], count: Int) {
  require every a in 1..count + 1 {
    value_at(f, a) == value_at(other_f, a) and value_at(g, a) == value_at(other_g, a)
  }

  claim every i in 0..count {
    product_at(f, g, i + 1) == product_at(other_f, other_g, i + 1)
  }

  claim every i in 0..count {
    quotient_at(f, g, i + 1) == quotient_at(other_f, other_g, i + 1)
  } by {
    same_quotient(f, g, other_f, other_g, i + 1)
  }
}
