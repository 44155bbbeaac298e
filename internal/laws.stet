// The laws that let a recipe reorder its factors, merge them and cancel them.

import ./definitions {
  identity_of, inverse_of, is_invertible, power_of, product_at, product_of, quotient, splits_up_to,
  total_to, value_at,
}
import ./pairs { pairs_up_to }

pub proof fn commutes(f: [Int], g: [Int]) {
  require f.size == g.size
  claim product_of(f, g) == product_of(g, f)

  prove every i in 0..f.size { product_of(f, g)[i] == product_of(g, f)[i] } by {
    commutes_at(f, g, i + 1)
  }
}

// The splits of n can be taken in pairs, which look the same from either side.
pub proof fn commutes_at(f: [Int], g: [Int], n: Int) {
  require n >= 1
  claim product_at(f, g, n) == product_at(g, f, n)

  pairs.root_is_far_enough(f, g, n, 1, n)
  pairs.root_is_far_enough(g, f, n, 1, n)
  prove every last in 0..n + 1 { pairs_up_to(f, g, n, last) == pairs_up_to(g, f, n, last) }
}

pub proof fn identity_changes_nothing(f: [Int]) {
  claim product_of(identity_of(f.size), f) == f, product_of(f, identity_of(f.size)) == f

  prove every i in 0..f.size { product_of(identity_of(f.size), f)[i] == f[i] } by {
    prove every last in 1..i + 2 { splits_up_to(identity_of(f.size), f, i + 1, last) == f[i] }
  }

  commutes(f, identity_of(f.size))
}

// The sum of `g(b) * weights(a * b)` for each b up to `last`.
spec fn weighted_row(g: [Int], weights: [Int], a: Int, last: Int) -> Int {
  decreases last

  if last < 1 { return 0 }
  weighted_row(g, weights, a, last - 1) + value_at(g, last) * value_at(weights, a * last)
}

// The sum of `f(a) * g(b) * weights(a * b)`, where a is at most `last` and `a * b` at most n.
spec fn weighted_rows(f: [Int], g: [Int], weights: [Int], n: Int, last: Int) -> Int {
  decreases last

  if last < 1 { return 0 }
  weighted_rows(f, g, weights, n, last - 1)
    + value_at(f, last) * weighted_row(g, weights, last, n / last)
}

pub proof fn quotient_steps(n: Int, a: Int) {
  require n >= 1, a >= 1
  claim n / a == (n - 1) / a + if n % a == 0 { 1 } else { 0 }
}

// Going from `n - 1` to n brings in just the splits of n.
proof fn rows_gain_splits(f: [Int], g: [Int], weights: [Int], n: Int, last: Int) {
  require n >= 1
  decreases last
  claim weighted_rows(f, g, weights, n, last)
    == weighted_rows(f, g, weights, n - 1, last)
      + splits_up_to(f, g, n, last) * value_at(weights, n)

  if last >= 1 {
    rows_gain_splits(f, g, weights, n, last - 1)
    quotient_steps(n, last)
  }
}

proof fn product_by_rows(f: [Int], g: [Int], weights: [Int], n: Int) {
  require 0 <= n <= f.size
  decreases n
  claim weighted_row(product_of(f, g), weights, 1, n) == weighted_rows(f, g, weights, n, n)

  if n >= 1 {
    product_by_rows(f, g, weights, n - 1)
    rows_gain_splits(f, g, weights, n, n)
  }
}

// Has `h(n / m)` at each divisor m of n, and 0 elsewhere.
spec fn mirrored(h: [Int], n: Int) -> [Int] {
  opaque

  claim result.size == max(n, 0)
  claim every i in 0..n {
    result[i] == if n % (i + 1) == 0 { value_at(h, n / (i + 1)) } else { 0 }
  }

  range_list(0, n).map(i => if n % (i + 1) == 0 { value_at(h, n / (i + 1)) } else { 0 })
}

pub proof fn divides_in_turn(n: Int, a: Int, b: Int) {
  require n >= 0, a >= 1, b >= 1
  claim n / (a * b) == n / a / b
  claim (n % (a * b) == 0) == (n % a == 0 and n / a % b == 0)
}

proof fn mirrored_row(g: [Int], h: [Int], n: Int, a: Int, last: Int) {
  require n >= 1, a >= 1, last <= n / a
  decreases last
  claim weighted_row(g, mirrored(h, n), a, last)
    == if n % a == 0 { splits_up_to(g, h, n / a, last) } else { 0 }

  if last >= 1 {
    mirrored_row(g, h, n, a, last - 1)
    divides_in_turn(n, a, last)
  }
}

proof fn mirrored_rows(f: [Int], g: [Int], h: [Int], n: Int, last: Int) {
  require 1 <= n <= g.size, last <= n
  decreases last
  claim weighted_rows(f, g, mirrored(h, n), n, last) == splits_up_to(f, product_of(g, h), n, last)

  if last >= 1 {
    mirrored_rows(f, g, h, n, last - 1)
    mirrored_row(g, h, n, last, n / last)
  }
}

pub proof fn associates(f: [Int], g: [Int], h: [Int]) {
  require f.size == g.size
  claim product_of(product_of(f, g), h) == product_of(f, product_of(g, h))

  prove every i in 0..f.size {
    product_of(product_of(f, g), h)[i] == product_of(f, product_of(g, h))[i]
  } by {
    mirrored_row(product_of(f, g), h, i + 1, 1, i + 1)
    product_by_rows(f, g, mirrored(h, i + 1), i + 1)
    mirrored_rows(f, g, h, i + 1, i + 1)
  }
}

// The last two of three factors can change places.
pub proof fn exchanges(f: [Int], g: [Int], h: [Int]) {
  require f.size == g.size, g.size == h.size
  claim product_of(product_of(f, g), h) == product_of(product_of(f, h), g)

  associates(f, g, h)
  commutes(g, h)
}

pub proof fn regroups(a: [Int], b: [Int], c: [Int], d: [Int]) {
  require a.size == b.size, b.size == c.size, c.size == d.size
  claim product_of(product_of(a, b), product_of(c, d))
    == product_of(product_of(a, c), product_of(b, d))

  associates(product_of(a, b), c, d)
  exchanges(a, b, c)
}

pub proof fn first_of_product(f: [Int], g: [Int]) {
  claim value_at(product_of(f, g), 1) == value_at(f, 1) * value_at(g, 1)
  claim is_invertible(product_of(f, g)) == (is_invertible(f) and is_invertible(g))
}

pub proof fn quotient_undoes(h: [Int], g: [Int]) {
  require is_invertible(g)
  claim product_of(quotient(h, g, h.size), g) == h

  pairs.quotient_is_right(h, g, h.size)
}

pub proof fn quotient_is_unique(f: [Int], g: [Int]) {
  require is_invertible(g)
  claim quotient(product_of(f, g), g, f.size) == f

  pairs.only_one_quotient(f, product_of(f, g), g, f.size)
  pairs.quotient_has_its_values(product_of(f, g), g, f.size)
}

pub proof fn inverse_cancels(f: [Int]) {
  require is_invertible(f)
  claim product_of(inverse_of(f), f) == identity_of(f.size)
  claim product_of(f, inverse_of(f)) == identity_of(f.size)

  quotient_undoes(identity_of(f.size), f)
  commutes(f, inverse_of(f))
}

// Multiplying by f and then by g changes nothing, if they're each other's inverses.
pub proof fn cancels(h: [Int], f: [Int], g: [Int]) {
  require h.size == f.size, product_of(f, g) == identity_of(f.size)
  claim product_of(product_of(h, f), g) == h

  associates(h, f, g)
  identity_changes_nothing(h)
}

// Whether `power_of` means anything.
pub spec fn has_power(f: [Int], times: Int) -> Bool { times >= 0 or is_invertible(f) }

pub proof fn next_power(f: [Int], times: Int) {
  require has_power(f, times)
  claim power_of(f, times + 1) == product_of(power_of(f, times), f)

  if times < 0 {
    inverse_cancels(f)
    cancels(power_of(f, times + 1), inverse_of(f), f)
  }
}

pub proof fn previous_power(f: [Int], times: Int) {
  require is_invertible(f)
  claim power_of(f, times - 1) == product_of(power_of(f, times), inverse_of(f))

  inverse_cancels(f)
  cancels(power_of(f, times - 1), f, inverse_of(f))
}

pub proof fn low_powers(f: [Int]) {
  claim power_of(f, 0) == identity_of(f.size), power_of(f, 1) == f

  identity_changes_nothing(f)
}

pub proof fn exponents_add(f: [Int], a: Int, b: Int) {
  require has_power(f, a), has_power(f, b)
  decreases max(b, -b)
  claim product_of(power_of(f, a), power_of(f, b)) == power_of(f, a + b)

  if b == 0 {
    identity_changes_nothing(power_of(f, a))
  } else if b > 0 {
    exponents_add(f, a, b - 1)
    next_power(f, b - 1)
    associates(power_of(f, a), power_of(f, b - 1), f)
  } else {
    exponents_add(f, a, b + 1)
    previous_power(f, b + 1)
    associates(power_of(f, a), power_of(f, b + 1), inverse_of(f))
  }
}

pub proof fn exponents_multiply(f: [Int], a: Int, times: Int) {
  require has_power(f, a), times >= 0
  decreases times
  claim power_of(power_of(f, a), times) == power_of(f, a * times)

  if times > 0 {
    exponents_multiply(f, a, times - 1)
    exponents_add(f, a * (times - 1), a)
  }
}

pub proof fn powers_distribute(f: [Int], g: [Int], times: Int) {
  require f.size == g.size, times >= 0
  decreases times
  claim power_of(product_of(f, g), times) == product_of(power_of(f, times), power_of(g, times))

  if times > 0 {
    powers_distribute(f, g, times - 1)
    regroups(power_of(f, times - 1), power_of(g, times - 1), f, g)
  } else {
    identity_changes_nothing(identity_of(f.size))
  }
}

pub proof fn identity_stays(count: Int, times: Int) {
  require count >= 0, times >= 0
  decreases times
  claim power_of(identity_of(count), times) == identity_of(count)

  if times > 0 {
    identity_stays(count, times - 1)
    identity_changes_nothing(identity_of(count))
  }
}

pub proof fn first_is_raised(f: [Int], times: Int) {
  require f.size >= 1, times >= 0
  decreases times
  claim value_at(power_of(f, times), 1) == value_at(f, 1).power(times)

  if times > 0 { first_is_raised(f, times - 1) }
}

pub proof fn first_of_power(f: [Int], times: Int) {
  require times >= 1, is_invertible(power_of(f, times))
  claim is_invertible(f)

  first_of_product(power_of(f, times - 1), f)
}

// Whether f and g have the same values from 1 to `count`.
pub spec fn agree(f: [Int], g: [Int], count: Int) -> Bool {
  every n in 1..count + 1 { value_at(f, n) == value_at(g, n) }
}

// Working out more values doesn't change the earlier ones.
pub proof fn products_agree(f: [Int], g: [Int], long_f: [Int], long_g: [Int]) {
  require f.size <= long_f.size, agree(f, long_f, f.size), agree(g, long_g, f.size)
  claim agree(product_of(f, g), product_of(long_f, long_g), f.size)

  pairs.same_start(f, g, long_f, long_g, f.size)
}

pub proof fn powers_agree(f: [Int], long: [Int], times: Int) {
  require f.size <= long.size, agree(f, long, f.size)
  decreases max(times, -times)
  claim agree(power_of(f, times), power_of(long, times), f.size)

  if times > 0 {
    powers_agree(f, long, times - 1)
    products_agree(power_of(f, times - 1), f, power_of(long, times - 1), long)
  } else if times < 0 {
    powers_agree(f, long, times + 1)
    pairs.same_start(identity_of(f.size), f, identity_of(long.size), long, f.size)
    pairs.quotient_has_its_values(identity_of(f.size), f, f.size)
    pairs.quotient_has_its_values(identity_of(long.size), long, long.size)
    products_agree(
      power_of(f, times + 1),
      inverse_of(f),
      power_of(long, times + 1),
      inverse_of(long),
    )
  }
}

pub proof fn product_agrees(found: [Int], f: [Int], g: [Int], long_f: [Int], long_g: [Int]) {
  require found.size <= long_f.size, agree(f, long_f, found.size), agree(g, long_g, found.size)
  require every i in 0..found.size { found[i] == product_at(f, g, i + 1) }
  claim agree(found, product_of(long_f, long_g), found.size)
}

pub proof fn totals_agree(f: [Int], g: [Int], count: Int) {
  require agree(f, g, count)
  claim every n in 0..count + 1 { total_to(f, n) == total_to(g, n) }
}

// Two divisions can go in either order, and a larger divisor leaves no more.
pub proof fn quotients_swap(n: Int, x: Int, low: Int, high: Int) {
  require n >= 0, x >= 1, 1 <= low <= high
  claim n / low / x == n / x / low, n / high / x == n / x / high, 0 <= n / x / high <= n / x / low

  divides_in_turn(n, x, low)
  divides_in_turn(n, low, x)
  divides_in_turn(n, x, high)
  divides_in_turn(n, high, x)
}
