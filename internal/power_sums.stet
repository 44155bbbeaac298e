// Closed forms for sums of powers.

import ./number { Number }
import ./primes

// `1^k + 2^k + … + n^k` for one k, as a polynomial in n over a denominator. Item j of the
// coefficients is for `n^j`, and the first is 0.
pub data PowerSum { coefficients: List<Number>, denominator: Number }

// A power is a sum of falling products `i (i - 1) … (i - j + 1)`, weighted by the Stirling numbers
// of the second kind, and the total of each of those is a longer falling product over `j + 1`.
// This takes about k² steps.
pub fn PowerSum.new(exponent: Size) -> PowerSum {
  if exponent == 0 {
    return PowerSum { coefficients: [Number(0), Number(1)], denominator: Number(1) }
  }

  var stirling = List.filled(exponent + 1, Number(0))
  stirling[0] = Number(1)
  for _ in 0..exponent {
    for j in reverse 1..stirling.size {
      stirling[j] = stirling[j].mul(Number(j)).add(stirling[j - 1])
    }

    stirling[0] = Number(0)
  }

  var denominator = Number(1)
  for prime in primes.up_to(exponent + 1) {
    var power = prime
    while power <= (exponent + 1) / prime { power *= prime }
    denominator = denominator.mul(Number(power))
  }

  // The falling products start from `n + 1`, and are multiplied out from the inside.
  var coefficients = List.filled(exponent + 2, Number(0))
  for j in reverse 0..=exponent {
    share = denominator.exact_div(Number(j + 1)) else panic("each number up to k + 1 divides it")
    coefficients[0] = coefficients[0].add(share.mul(stirling[j]))
    for i in reverse 0..=exponent - j + 1 {
      scaled = coefficients[i].mul(Number(1 - j))
      coefficients[i] = if i == 0 { scaled } else { scaled.add(coefficients[i - 1]) }
    }
  }

  PowerSum { coefficients, denominator }
}

pub inline fn PowerSum.up_to(self, n: Int) -> Number {
  require n >= 0

  if @coefficients.size == 2 { return Number(n) }
  if @coefficients.size == 3 { return Number.from_i128((i128(n) * n + n) >> 1) }
  var sum = Number(0)
  for coefficient in reverse @coefficients[1..] { sum = sum.add(coefficient).mul(Number(n)) }
  @finish(sum)
}

// Turns the polynomial's value, or a sum of multiples of its values, into that of the formula.
pub fn PowerSum.finish(self, value: Number) -> Number {
  value.exact_div(@denominator) else panic("a sum of powers is whole")
}

// Returns `ratio + ratio^2 + … + ratio^n`.
pub fn geometric(ratio: Number, n: Int) -> Number {
  require n >= 0

  if ratio == Number(1) { return Number(n) }
  ratio.pow(n).sub(Number(1)).mul(ratio).exact_div(ratio.sub(Number(1)))
    else panic("r - 1 divides r^n - 1")
}
