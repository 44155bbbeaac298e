// The laws that let a function keep its constant apart from its product.

import ./definitions {
  multiple_of, power_of, product_of, splits_up_to, terms_to, total_to, value_at,
}

proof fn of_splits(f: [Int], a: Int, g: [Int], b: Int, n: Int, last: Int) {
  decreases last
  claim splits_up_to(multiple_of(f, a), multiple_of(g, b), n, last)
    == a * b * splits_up_to(f, g, n, last)

  if last >= 1 { of_splits(f, a, g, b, n, last - 1) }
}

pub proof fn of_product(f: [Int], a: Int, g: [Int], b: Int) {
  claim product_of(multiple_of(f, a), multiple_of(g, b)) == multiple_of(product_of(f, g), a * b)

  prove every i in 0..f.size {
    product_of(multiple_of(f, a), multiple_of(g, b))[i] == multiple_of(product_of(f, g), a * b)[i]
  } by {
    of_splits(f, a, g, b, i + 1, i + 1)
  }
}

pub proof fn of_power(f: [Int], constant: Int, times: Int) {
  require times >= 0
  decreases times
  claim power_of(multiple_of(f, constant), times)
    == multiple_of(power_of(f, times), constant.power(times))

  if times > 0 {
    of_power(f, constant, times - 1)
    of_product(power_of(f, times - 1), constant.power(times - 1), f, constant)
  }
}

pub proof fn of_total(f: [Int], constant: Int, n: Int) {
  decreases n
  claim total_to(multiple_of(f, constant), n) == constant * total_to(f, n)

  if n >= 1 { of_total(f, constant, n - 1) }
}

pub proof fn of_terms(f: [Int], constant: Int, weights: [Int], last: Int) {
  decreases last
  claim terms_to(multiple_of(f, constant), weights, last) == constant * terms_to(f, weights, last)

  if last >= 1 { of_terms(f, constant, weights, last - 1) }
}

// A constant's power is 1 only in these ways.
pub proof fn power_is_one(constant: Int, times: Int) {
  require times >= 0
  decreases times
  claim (constant.power(times) == 1)
    == (times == 0 or constant == 1 or (constant == -1 and times % 2 == 0))
  claim (constant.power(times) == -1) == (constant == -1 and times % 2 == 1)

  if times > 0 { power_is_one(constant, times - 1) }
}
