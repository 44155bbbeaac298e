// Closed forms for sums of powers.

import ./number { Number }

// Works out `1^k + 2^k + … + n^k` for one k and any n, in about k steps. Making it takes k² steps.
//
// A power is a sum of falling products `i (i - 1) … (i - j + 1)`, weighted by the Stirling numbers
// of the second kind, and the total of each of those is a longer falling product over `j + 1`.
pub type PowerSum { exponent: Size, stirling: List<Number> }

pub fn PowerSum.new(exponent: Size) -> PowerSum {
  var stirling = List.filled(exponent + 1, Number(0))
  stirling[0] = Number(1)
  for _ in 0..exponent {
    for j in reverse 1..stirling.size {
      stirling[j] = stirling[j].mul(Number(j)).add(stirling[j - 1])
    }

    stirling[0] = Number(0)
  }

  PowerSum { exponent, stirling }
}

pub fn PowerSum.up_to(self, n: Int) -> Number {
  require n >= 0

  if @exponent == 0 { return Number(n) }
  if @exponent == 1 { return Number.from_i128(i128(n) * (i128(n) + 1) / 2) }

  var sum = Number(0), falling = Number(n).add(Number(1))
  for j in 1..@stirling.size {
    falling = falling.mul(Number(n - (j - 1)))
    share =
      falling.exact_div(Number(j + 1)) else panic("j + 1 numbers in a row have a multiple of it")
    sum = sum.add(share.mul(@stirling[j]))
  }

  sum
}

// Returns `ratio + ratio^2 + … + ratio^n`.
pub fn geometric(ratio: Number, n: Int) -> Number {
  require n >= 0

  if ratio == Number(1) { return Number(n) }
  ratio.pow(n).sub(Number(1)).mul(ratio).exact_div(ratio.sub(Number(1)))
    else panic("r - 1 divides r^n - 1")
}
