// The laws that let a function keep its constant apart from its product.

import ./definitions {
  multiple_of, power_of, product_of, splits_up_to, terms_to, total_to, value_at,
}
import ./divisibility

proof fn of_splits(f: [Int], a: Int, g: [Int], b: Int, n: Int, last: Int) {
  decreases last
  claim splits_up_to(multiple_of(f, a), multiple_of(g, b), n, last)
    == a * b * splits_up_to(f, g, n, last)

  if last >= 1 { of_splits(f, a, g, b, n, last - 1) }
}

pub proof fn of_product(f: [Int], a: Int, g: [Int], b: Int) {
  claim product_of(multiple_of(f, a), multiple_of(g, b)) == multiple_of(product_of(f, g), a * b)

  prove every i in 0..f.size {
    product_of(multiple_of(f, a), multiple_of(g, b))[i] == multiple_of(product_of(f, g), a * b)[i]
  } by {
    of_splits(f, a, g, b, i + 1, i + 1)
  }
}

pub proof fn of_power(f: [Int], constant: Int, times: Int) {
  require times >= 0
  decreases times
  claim power_of(multiple_of(f, constant), times)
    == multiple_of(power_of(f, times), constant.power(times))

  if times > 0 {
    of_power(f, constant, times - 1)
    of_product(power_of(f, times - 1), constant.power(times - 1), f, constant)
  }
}

pub proof fn of_total(f: [Int], constant: Int, n: Int) {
  decreases n
  claim total_to(multiple_of(f, constant), n) == constant * total_to(f, n)

  if n >= 1 { of_total(f, constant, n - 1) }
}

pub proof fn of_terms(f: [Int], constant: Int, weights: [Int], last: Int) {
  decreases last
  claim terms_to(multiple_of(f, constant), weights, last) == constant * terms_to(f, weights, last)

  if last >= 1 { of_terms(f, constant, weights, last - 1) }
}

// A constant's power is 1 only in these ways.
pub proof fn power_is_one(constant: Int, times: Int) {
  require times >= 0
  decreases times
  claim (constant.power(times) == 1)
    == (times == 0 or constant == 1 or (constant == -1 and times % 2 == 0))
  claim (constant.power(times) == -1) == (constant == -1 and times % 2 == 1)

  if times > 0 { power_is_one(constant, times - 1) }
}

// Whether f is 0 at each divisor of `multiple` below `start`. With 0, that's each number.
pub spec fn is_zero_below(f: [Int], start: Int, multiple: Int) -> Bool {
  every n in 1..start { multiple % n != 0 or value_at(f, n) == 0 }
}

proof fn zero_splits(f: [Int], a: Int, g: [Int], b: Int, multiple: Int, n: Int, last: Int) {
  require a >= 1, b >= 1, is_zero_below(f, a, multiple), is_zero_below(g, b, multiple)
  require 1 <= n < a * b, multiple >= 0, multiple % n == 0
  decreases last
  claim splits_up_to(f, g, n, last) == 0

  if last >= 1 {
    zero_splits(f, a, g, b, multiple, n, last - 1)
    prove last < a or n / last < b

    // Both factors of a split divide n, and so the multiple.
    if n % last == 0 {
      divisibility.divides_on(last, n, multiple)
      divisibility.divides_on(n / last, n, multiple)
    }
  }
}

pub proof fn zeros_of_product(f: [Int], a: Int, g: [Int], b: Int, multiple: Int) {
  require a >= 1,
    b >= 1,
    multiple >= 0,
    is_zero_below(f, a, multiple),
    is_zero_below(g, b, multiple)
  claim is_zero_below(product_of(f, g), a * b, multiple)

  prove every n in 1..a * b {
    if multiple % n == 0 { value_at(product_of(f, g), n) == 0 }
  } by {
    zero_splits(f, a, g, b, multiple, n, n)
  }
}

pub proof fn zeros_of_power(f: [Int], start: Int, times: Int, multiple: Int) {
  require start >= 1, multiple >= 0, is_zero_below(f, start, multiple), times >= 0
  decreases times
  claim is_zero_below(power_of(f, times), start.power(times), multiple)

  if times > 0 {
    zeros_of_power(f, start, times - 1, multiple)
    zeros_of_product(power_of(f, times - 1), start.power(times - 1), f, start, multiple)
  }
}
