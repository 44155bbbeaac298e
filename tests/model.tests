// A slow, plain model, written from the definitions. It shares no arithmetic with the package.
// Item `n - 1` of each list is the value at `n`.

import big { Integer }
import dirichlet { Number }

pub fn integers(values: [Int]) -> List<Integer> { values.map(value => Integer.from_int(value)) }

pub fn from_numbers(values: [Number]) -> List<Integer> { values.map(value => value.to_integer()) }

pub fn divisors(n: Int) -> List<Int> { one_to(n).filter(d => n % d == 0) }

pub fn convolve(f: [Integer], g: [Integer]) -> List<Integer> {
  List.filled_by(min(f.size, g.size), i => {
    n = i + 1
    var sum = Integer.from_int(0)
    for d in divisors(n) { sum = sum.add(f[d - 1].mul(g[n / d - 1])) }
    sum
  })
}

pub fn times(f: [Integer], constant: Integer) -> List<Integer> {
  f.map(value => constant.mul(value))
}

pub fn identity(count: Size) -> List<Integer> {
  List.filled_by(count, i => Integer.from_int(if i == 0 { 1 } else { 0 }))
}

pub fn one_to(count: Int) -> List<Int> { List.filled_by(count, i => i + 1) }

// Returns the primes whose product is n, smallest first, with repeats.
pub fn prime_factors(n: Int) -> List<Int> {
  var factors = List<Int>(), rest = n
  for d in 2..n + 1 {
    while rest % d == 0 {
      factors.push(d)
      rest /= d
    }
  }

  factors
}

// Returns the inverse of a function whose first value is 1 or -1. Each of its values is the one
// that makes the product's value there zero.
pub fn inverse(f: [Integer]) -> List<Integer> {
  var inverse: List<Integer> = [f[0]]
  for n in 2..f.size + 1 {
    var sum = Integer.from_int(0)
    for d in divisors(n) {
      if d < n { sum = sum.add(inverse[d - 1].mul(f[n / d - 1])) }
    }

    inverse.push(sum.mul(f[0]).neg())
  }

  inverse
}

pub fn total(values: [Integer]) -> Integer {
  var sum = Integer.from_int(0)
  for value in values { sum = sum.add(value) }
  sum
}

// Returns the different values of `n / d`, in rising order.
pub fn quotients(n: Int) -> List<Int> { Set.of(one_to(max(n, 0)).map(d => n / d)).keys().sorted() }

// A weight that depends on each quotient and on its place, and may be of any size.
pub fn weight(quotients: [Int]) -> Number {
  var weight = Integer.from_int(1)
  for quotient in quotients { weight = weight.mul_int(-1_000_003).add_int(quotient) }
  Number.from_integer(weight)
}

// Adds the terms one by one, with that weight.
pub fn sum_over_quotients(f: [Integer], limits: [Int]) -> Integer {
  least = limits.min() else panic("there's a limit")
  total(one_to(least).map(d => f[d - 1].mul(weight(limits.map(limit => limit / d)).to_integer())))
}
