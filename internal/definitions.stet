// What the package's answers are meant to be. The claims are written in these terms, and none of
// this is built into a program.
//
// A function is given by a list of its first values, so item `n - 1` is the value at n.

// Lets a claim be about every such list, however large its values.
pub spec data Values { items: List<Int> }

pub spec fn value_at(f: [Int], n: Int) -> Int {
  if 1 <= n <= f.size { f[n - 1] } else { 0 }
}

// The product's value at n, which is the sum over every way of splitting n into two factors.
pub spec fn product_at(f: [Int], g: [Int], n: Int) -> Int { splits_up_to(f, g, n, n) }

// The sum of `f(a) * g(n / a)` over the divisors `a` of n that are at most `last`.
pub spec fn splits_up_to(f: [Int], g: [Int], n: Int, last: Int) -> Int {
  decreases last

  if last < 1 { return 0 }
  term = if n % last == 0 { value_at(f, last) * value_at(g, n / last) } else { 0 }
  splits_up_to(f, g, n, last - 1) + term
}

// The product, as far as f goes.
pub spec fn product_of(f: [Int], g: [Int]) -> [Int] {
  opaque

  claim result.size == f.size
  claim every i in 0..f.size { result[i] == product_at(f, g, i + 1) }

  range_list(0, f.size).map(i => product_at(f, g, i + 1))
}

// One at one, and zero elsewhere.
pub spec fn identity_of(count: Int) -> [Int] {
  opaque

  claim result.size == max(count, 0)
  claim every i in 0..count {
    result[i] == if i == 0 { 1 } else { 0 }
  }

  range_list(0, count).map(i => if i == 0 { 1 } else { 0 })
}

// Each of f's values times a constant.
pub spec fn multiple_of(f: [Int], constant: Int) -> [Int] {
  opaque

  claim result.size == f.size
  claim every i in 0..f.size { result[i] == constant * f[i] }
  claim if constant == 1 { result == f }

  f.map(value => constant * value)
}

// Whether the first value is 1 or -1.
pub spec fn is_invertible(f: [Int]) -> Bool { value_at(f, 1) == 1 or value_at(f, 1) == -1 }

// Whether the product of q and g has the values of h, as far as q goes.
pub spec fn is_quotient(q: [Int], h: [Int], g: [Int]) -> Bool {
  every n in 1..q.size + 1 { product_at(q, g, n) == value_at(h, n) }
}

// The first values of `h / g`. Each is the one that gives the product with g its value in h, and
// multiplying by `g(1)` divides by it too, if it's 1 or -1.
pub spec fn quotient(h: [Int], g: [Int], count: Int) -> [Int] {
  opaque

  decreases count
  claim result.size == max(count, 0)

  if count < 1 { return [] }
  before = quotient(h, g, count - 1)
  before + [(value_at(h, count) - splits_up_to(before, g, count, count - 1)) * value_at(g, 1)]
}

pub spec fn quotient_at(h: [Int], g: [Int], n: Int) -> Int { value_at(quotient(h, g, n), n) }

pub spec fn inverse_of(f: [Int]) -> [Int] { quotient(identity_of(f.size), f, f.size) }

// The product of `times` copies of f, or of its inverse if that's negative.
pub spec fn power_of(f: [Int], times: Int) -> [Int] {
  opaque

  decreases max(times, -times)
  claim result.size == f.size

  if times == 0 { return identity_of(f.size) }
  if times > 0 {
    product_of(power_of(f, times - 1), f)
  } else {
    product_of(power_of(f, times + 1), inverse_of(f))
  }
}

// The sum of the values at 1 to n.
pub spec fn total_to(f: [Int], n: Int) -> Int {
  decreases n

  if n < 1 { 0 } else { total_to(f, n - 1) + value_at(f, n) }
}

// Whether x is `n / d` for some d from 1 to n.
pub spec fn is_quotient_of(n: Int, x: Int) -> Bool {
  any d in 1..n + 1 { n / d == x }
}

// The sum of `f(d) * weights(d)`, for each d up to `last`.
pub spec fn terms_to(f: [Int], weights: [Int], last: Int) -> Int {
  decreases last

  if last < 1 { return 0 }
  terms_to(f, weights, last - 1) + value_at(f, last) * value_at(weights, last)
}

pub spec fn is_prime(n: Int) -> Bool {
  n >= 2 and every d in 2..n { n % d != 0 }
}

// The least divisor of n that's at least `from`. From 2, that's n's least prime.
pub spec fn least_divisor(n: Int, from: Int) -> Int {
  decreases n - from
  claim if 1 <= from <= n { from <= result <= n and n % result == 0 }
  claim if from >= 1 {
    every d in from..result { n % d != 0 }
  }

  if from < 1 or from >= n { return n }
  if n % from == 0 { from } else { least_divisor(n, from + 1) }
}

// How many times `prime` divides n.
pub spec fn exponent_in(n: Int, prime: Int) -> Int {
  decreases n
  claim 0 <= result <= max(n, 0)

  if n < 1 or prime < 2 or n % prime != 0 { 0 } else { exponent_in(n / prime, prime) + 1 }
}

// What's left of n after that.
pub spec fn rid_of(n: Int, prime: Int) -> Int {
  decreases n
  claim if n >= 1 { 1 <= result <= n }
  claim if n >= 1 and prime >= 2 and n % prime == 0 { result < n }

  if n < 1 or prime < 2 or n % prime != 0 { n } else { rid_of(n / prime, prime) }
}

// Whether the value at 1 is 1, and each value is the one at this prime's power times the one at the
// rest. A function is multiplicative if that's so for every prime.
pub spec fn splits_at(f: [Int], prime: Int) -> Bool {
  opaque

  value_at(f, 1) == 1 and every n in 1..f.size + 1 {
    value_at(f, n)
      == value_at(f, prime.power(exponent_in(n, prime))) * value_at(f, rid_of(n, prime))
  }
}
