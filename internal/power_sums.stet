// Closed forms for sums of powers.

import ./number { Number }
import ./primes

// Past this, multiplying the formula out takes longer than it's likely to save.
const largest_expanded = 24

// Works out `1^k + 2^k + … + n^k` for one k and any n, in about k steps. Making it takes k² steps.
//
// A power is a sum of falling products `i (i - 1) … (i - j + 1)`, weighted by the Stirling numbers
// of the second kind, and the total of each of those is a longer falling product over `j + 1`.
pub type PowerSum {
  pub readonly exponent: Size,
  // Item j over the denominator is the weight of the falling product of `j + 1` numbers.
  weights: List<Number>,
  denominator: Number,
  pub readonly polynomial: Polynomial?,
}

// The same sum as a polynomial in n, over a denominator. Item j is for `n^j`, and the first is 0.
pub data Polynomial { coefficients: List<Number>, denominator: Number }

pub fn PowerSum.new(exponent: Size) -> PowerSum {
  claim result.exponent == exponent

  var stirling = List.filled(exponent + 1, Number(0))
  stirling[0] = Number(1)
  for _ in 0..exponent {
    for j in reverse 1..stirling.size {
      stirling[j] = stirling[j].mul(Number(j)).add(stirling[j - 1])
    }

    stirling[0] = Number(0)
  }

  denominator = least_multiple_up_to(stirling.size)
  weights = List.filled_by(stirling.size, j => {
    stirling[j].mul(denominator.exact_div(Number(j + 1)) else panic("it's a multiple of each"))
  })

  polynomial: Polynomial? = if exponent <= largest_expanded {
    expand(weights, denominator)
  } else {
    none
  }

  PowerSum { exponent, weights, denominator, polynomial }
}

// Returns the least number that 1 to `last` all divide.
fn least_multiple_up_to(last: Int) -> Number {
  var multiple = Number(1)
  for j in 2..=last {
    if primes.factorize(j) is [part] { multiple = multiple.mul(Number(part.prime)) }
  }

  multiple
}

fn expand(weights: [Number], take denominator: Number) -> Polynomial {
  degree = weights.size
  if degree == 1 {
    return Polynomial { coefficients: [Number(0), Number(1)], denominator }
  }

  // The falling products start from `n + 1`, and are multiplied out from the inside.
  var coefficients = List.filled(degree + 1, Number(0))
  for j in reverse 0..degree {
    coefficients[0] = coefficients[0].add(weights[j])
    for i in reverse 0..=degree - j {
      scaled = coefficients[i].mul(Number(1 - j))
      coefficients[i] = if i == 0 { scaled } else { scaled.add(coefficients[i - 1]) }
    }
  }

  Polynomial { coefficients, denominator }
}

pub inline fn PowerSum.up_to(self, n: Int) -> Number {
  require n >= 0
  claim if @exponent == 0 { result.value() == n }
  claim if @exponent == 1 { result.value() == (n * n + n) / 2 }

  if @exponent == 0 { return Number(n) }
  if @exponent == 1 { return Number.from_i128((i128(n) * n + n) >> 1) }
  if @polynomial is some(polynomial) { polynomial.at(n) } else { @by_falling_products(n) }
}

// Multiplying from the inside keeps one side of each product short.
fn PowerSum.by_falling_products(self, n: Int) -> Number {
  var sum = Number(0)
  for j, weight in reverse @weights { sum = sum.add(weight).mul(Number(n).add(Number(1 - j))) }
  sum.exact_div(@denominator) else panic("a sum of powers is whole")
}

fn Polynomial.at(self, n: Int) -> Number {
  var sum = Number(0)
  for coefficient in reverse @coefficients[1..] { sum = sum.add(coefficient).mul(Number(n)) }
  @finish(sum)
}

// Divides the numerator's value, or a sum of multiples of its values, by the denominator.
pub fn Polynomial.finish(self, value: Number) -> Number {
  value.exact_div(@denominator) else panic("a sum of powers is whole")
}

pub spec fn powers_to(ratio: Int, n: Int) -> Int {
  decreases n

  if n < 1 { 0 } else { powers_to(ratio, n - 1) + ratio.power(n) }
}

proof fn closed_form(ratio: Int, n: Int) {
  require n >= 0
  decreases n
  claim powers_to(ratio, n) * (ratio - 1) == (ratio.power(n) - 1) * ratio
  claim if ratio == 1 { powers_to(ratio, n) == n and ratio.power(n) == 1 }

  if n >= 1 { closed_form(ratio, n - 1) }
}

// The powers after `done` are the first of them times 1, the ratio, its square and so on.
pub proof fn later_powers(ratio: Int, done: Int, more: Int) {
  spec sum = powers_to(ratio, done + 1 + more) - powers_to(ratio, done)

  require done >= 0, more >= 0
  decreases more

  claim sum == ratio.power(done + 1) * (powers_to(ratio, more) + 1)
  claim ratio.power(done + more + 2) == ratio.power(done + 1) + sum * (ratio - 1)

  if more >= 1 { later_powers(ratio, done, more - 1) }
  power_of_sum(ratio, done + 1, more)
}

// Returns `ratio + ratio^2 + … + ratio^n`.
pub fn geometric(ratio: Number, n: Int) -> Number {
  require n >= 0
  claim result.value() == powers_to(ratio.value(), n)

  proof closed_form(ratio.value(), n)

  if ratio == Number(1) { return Number(n) }
  ratio.pow(n).sub(Number(1)).mul(ratio).exact_div(ratio.sub(Number(1)))
    else panic("r - 1 divides r^n - 1")
}
