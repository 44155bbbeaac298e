// Totals of short products of formulas, by Dirichlet's hyperbola method. They need no lists.
//
// A product's total up to n is the sum of `f(x) * G(n / x)`, where G is g's total. Past `√n` many x
// share a quotient, so those are grouped by it, which is the same sum with f and g exchanged.

import ./column { Source }
import ./floats { rounder, whole }
import ./formula { Formula }
import ./listing { Recipe }
import ./number { Number, SumOfProducts }
import ./power_sums { Polynomial }
import ./product { Product }
import ./sharing

// A core is given this many rows at a time, and takes their quotients a batch at a time.
const share_size = 1 << 15
const batch_size = 512
const lanes = 32

// Returns the total up to n of the product of f and g, in about `√n` steps.
pub fn total_of_pair(f: Formula, g: Formula, n: Int) -> Number {
  require n >= 1

  // In each pair whose product is at most n, one number or both are at most the root.
  root = n.isqrt()
  f_small = sum_of_rows(f, g, n, 0, root)
  g_small = if f.base.matches(g.base) { f_small } else { sum_of_rows(g, f, n, 0, root) }
  f_small.add(g_small).sub(f.total(root).mul(g.total(root)))
}

// Returns the total up to n of f convolved with itself twice, in about `n^(2/3)` steps.
pub fn total_of_cube(f: Formula, n: Int) -> Number {
  require n >= 1

  // Each triple is counted by its least number x, which may come once, twice or three times.
  cube_root = (1 << 21).partition_point(x => x * x * x <= n) - 1
  sharing.sum(cube_root, n > share_size * share_size, i => {
    x = i + 1
    (value, limit) = (f.base.at(x), n / x)
    if value.is_zero() { return value }
    root = limit.isqrt()
    (below, side) = (f.total(x), f.total(root).sub(f.total(x)))
    arm = sum_of_rows(f, f, limit, x, root).sub(side.mul(below))
    once = arm.add(arm).sub(side.mul(side))
    twice = value.mul(f.total(limit / x).sub(below))
    value.mul(once.add(twice).mul(Number(3)).add(value.mul(value)))
  })
}

// Returns the total up to n of the product of g and a function that's 0 except at the squares,
// where its value at `x²` is that of `roots` at x. It takes about `√n` steps.
pub fn total_over_squares(roots: Product, g: Formula, n: Int) -> Number {
  require n >= 1

  count = n.isqrt()
  recipe = Recipe.new(roots, count)
  sharing.sum(count.ceil_div(column.block_size), true, block => {
    start = block * column.block_size
    var sum = SumOfProducts.new()
    recipe.produce(start, min(column.block_size, count - start), (i, value) => {
      x = start + i + 1
      sum.add(value, g.total(n / (x * x)))
    })

    sum.total()
  })
}

// Returns the sum of `f(x) * G(n / x)`, for each x above `after` and up to `last`.
fn sum_of_rows(f: Formula, g: Formula, n: Int, after: Int, last: Int) -> Number {
  require 0 <= after <= last, last * last <= n

  // The first rows have the largest numbers and are the slowest, so their shares are smaller.
  first_size = if after == 0 and last > share_size { share_size } else { 0 }
  first_shares = first_size / batch_size
  sharing.sum(first_shares + (last - after - first_size).ceil_div(share_size), true, i => {
    if i < first_shares {
      return sum_of_share(f, g, n, i * batch_size, (i + 1) * batch_size)
    }

    start = after + first_size + (i - first_shares) * share_size
    sum_of_share(f, g, n, start, min(start + share_size, last))
  })
}

fn sum_of_share(f: Formula, g: Formula, n: Int, after: Int, last: Int) -> Number {
  if f.period is some(weights)
      and g.period is some(values)
      and can_add_in_floats(values, n, after, last) {
    return sum_of_periods(weights, values, n, after, last)
  }

  var sum = Number(0)
  for start in after..last by batch_size {
    sum = sum.add(sum_of_batch(f, g, n, start, min(batch_size, last - start)))
  }

  sum
}

// An Int as the sum of two floats.
data Dividend { near: F64, rest: F64 }

// Returns the part of n that a float may have no bits for.
inline fn rest_of(n: Int) -> Int {
  claim if n >= 0 { n - result < 1 << 53 or (n - result) % 1024 == 0 }

  if n < 1 << 53 { 0 } else { n & 1023 }
}

inline fn Dividend.new(n: Int) -> Dividend {
  rest = rest_of(n)
  Dividend { near: F64(n - rest), rest: F64(rest) }
}

// Returns the quotient, rounded down, if `has_room_to_divide`. The first guess is then at most 1
// too large, and its exact remainder shows if it is.
inline fn Dividend.over(self, x: F64) -> F64 {
  guess = (@near / x + rounder) - rounder
  if guess.mul_add(x, -@near) > @rest { guess - 1.0 } else { guess }
}

// Whether the float that's divided is within a quarter of `n / x`, and small enough for its own
// rounding to be less than that. Rounding it to a whole number then can't land below the quotient.
spec fn has_room_to_divide(n: Int, x: Int) -> Bool {
  x >= 1 and 0 <= n <= Int.max_value() and 4 * rest_of(n) < x and n < x * (1 << 50)
}

// Whether this many rows can share a lane. No row's total is more than its quotient times the sizes
// of a period's values, and their sum has to be below 2^51. Counting periods in a quotient takes
// another five bits.
spec fn has_room_to_add(values: [Int], quotient: Int, rows: Int) -> Bool {
  rows * quotient * values.sum(value => max(value, -value)) < 1 << 51 and quotient < 1 << 46
}

inline fn can_divide_in_floats(n: Int, least_divisor: Int) -> Bool {
  claim if result and n >= 0 and least_divisor >= 1 {
    every x: Int {
      if x >= least_divisor { has_room_to_divide(n, x) }
    }
  }

  n / least_divisor < 1 << 50 and (n < 1 << 53 or least_divisor > 4096)
}

fn can_add_in_floats(values: [Int], n: Int, after: Int, last: Int) -> Bool {
  require n >= 0, 0 <= after <= last
  claim if result {
    every x in after + 1..last + 1 {
      has_room_to_divide(n, x) and has_room_to_add(values, n / x, (last - after).ceil_div(lanes))
    }
  }

  steps = (last - after) / lanes + 1
  gain = values.sum(value => value.abs()) + 32
  largest = n / (after + 1)
  prove gain >= 32
  prove every x in after + 1..last + 1 {
    0 <= n / x <= largest
      and (last - after).ceil_div(lanes) * (n / x) * (gain - 32) <= steps * largest * gain
  }

  can_divide_in_floats(n, after + 1) and (i128(largest) + 1) * steps * gain < 1 << 51
}

// Both functions repeat. The rows with the same weight are taken together, so zeros cost nothing.
simd fn sum_of_periods(weights: [Int], values: [Int], n: Int, after: Int, last: Int) -> Number {
  proved require every x in after + 1..last + 1 {
    has_room_to_divide(n, x) and has_room_to_add(values, n / x, (last - after).ceil_div(lanes))
  }

  dividend = Dividend.new(n)
  (stride, end, reciprocal) = (F64(lanes * weights.size), F64(last), 1.0 / F64(values.size))
  var total: i128 = 0
  for first in after + 1..=min(after + weights.size, last) {
    weight = weights[(first - 1) % weights.size]
    if weight == 0 { continue }
    var x = [0.0; lanes], sums = [0.0; lanes], quotients = [0.0; lanes]
    for k in 0..lanes { x[k] = F64(k).mul_add(F64(weights.size), F64(first)) }
    for _ in 0..=(last - first) / (lanes * weights.size) {
      for k in 0..lanes {
        quotient = dividend.over(x[k])
        quotients[k] = if x[k] <= end { quotient } else { 0.0 }
        x[k] += stride
      }

      if values.size == 1 {
        for k in 0..lanes { sums[k] = quotients[k].mul_add(F64(values[0]), sums[k]) }
        continue
      }

      // Up to q, the value at place j comes `(q + period - 1 - j) / period` times, rounded down.
      for j, value in values {
        if value == 0 { continue }
        shift = F64(values.size - 1 - 2 * j) * 0.5 * reciprocal
        for k in 0..lanes {
          times = (quotients[k].mul_add(reciprocal, shift) + rounder) - rounder
          sums[k] = times.mul_add(F64(value), sums[k])
        }
      }
    }

    var sum = 0
    for k in 0..lanes { sum += whole(sums[k]) }
    total += i128(sum) * weight
  }

  Number.from_i128(total)
}

// Does the `size` rows after `start`.
fn sum_of_batch(f: Formula, g: Formula, n: Int, start: Int, size: Int) -> Number {
  require 1 <= size <= batch_size, n >= 0, start >= 0

  var quotients = [0; batch_size], weights = [0; batch_size]
  if size >= lanes and can_divide_in_floats(n, start + 1) {
    divide_batch(n, start, edit quotients)
  } else {
    for i in 0..size { quotients[i] = n / (start + i + 1) }
  }

  if g.power_sum is some(power_sum)
      and power_sum.polynomial is some(polynomial)
      and fill_weights(f, start, edit weights[..size]) is some(largest)
      and quotients[0].checked_pow(polynomial.coefficients.size - 2)?.checked_mul(largest)
        is some(top)
      and top.bit_width() + quotients[0].bit_width() <= 116 {
    return sum_by_moments(polynomial, edit weights[..size], quotients[..size])
  }

  var sum = SumOfProducts.new()
  for i, quotient in quotients[..size] {
    weight = f.base.at(start + i + 1)
    if not weight.is_zero() { sum.add(weight, g.total(quotient)) }
  }

  sum.total()
}

simd fn divide_batch(n: Int, start: Int, edit quotients: [Int; batch_size]) {
  proved require every x: Int {
    if x > start { has_room_to_divide(n, x) }
  }

  dividend = Dividend.new(n)
  var x = [0.0; lanes]
  for k in 0..lanes { x[k] = F64(start + 1) + F64(k) }
  for row in 0..batch_size / lanes {
    for k in 0..lanes {
      quotients[row * lanes + k] = whole(dividend.over(x[k]))
      x[k] += F64(lanes)
    }
  }
}

// Fills in the values after `start`, if they're Ints. Returns a bound on their size, of at least 1.
fn fill_weights(f: Formula, start: Int, edit weights: [Int]) -> Int? {
  if f.base is :power(exponent) {
    largest = try (start + weights.size).checked_pow(exponent)
    weights.fill(1)
    if largest == 1 { return 1 }
    for _ in 0..exponent {
      for i, edit weight in weights { weight *= start + i + 1 }
    }

    return largest
  }

  var largest = 1
  for i, edit weight in weights {
    weight = try f.base.at(start + i + 1).to_int()
    largest = max(largest, try weight.checked_mul(weight.sign()))
  }

  largest
}

// The total of a power is a polynomial, so the rows only need a sum for each of its terms. That
// keeps the large numbers out of the loops.
fn sum_by_moments(polynomial: Polynomial, edit terms: [Int], quotients: [Int]) -> Number {
  require terms.size == quotients.size

  var sum = Number(0)
  for degree in 1..polynomial.coefficients.size {
    if degree > 1 {
      for i, edit term in terms { term *= quotients[i] }
    }

    var moment: i128 = 0
    for i, term in terms { moment += i128(term) * quotients[i] }
    sum = sum.add(polynomial.coefficients[degree].mul(Number.from_i128(moment)))
  }

  polynomial.finish(sum)
}
