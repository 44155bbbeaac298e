// Arithmetic on the first values of functions. Item `n - 1` of each list is the value at `n`.

import ./number { Number }

// Returns the first values of the product of two functions, in about `n log n` steps.
pub fn convolve(f: [Number], g: [Number]) -> List<Number> {
  require f.size == g.size

  var product = List.filled(f.size, Number(0))
  for a in 1..f.size + 1 { add_to_multiples(edit product, a, f[a - 1], g, 1) }
  product
}

// Returns the first values of the function whose product with `g` is `h`.
pub fn divide(h: [Number], g: [Number]) -> List<Number> {
  require h.size == g.size, g.is_empty() or g[0].is_unit()

  // By the time `a` is reached, its proper divisors' terms have been taken from it, which leaves
  // `quotient(a) * g(1)`. And `g(1)` is its own reciprocal.
  var quotient = copy h
  for a in 1..h.size + 1 {
    value = quotient[a - 1].mul(g[0])
    add_to_multiples(edit quotient, a, value.neg(), g, 2)
    quotient[a - 1] = value
  }

  quotient
}

// Item n is the sum of the values up to n, so item 0 is 0.
pub fn running_totals(values: [Number]) -> List<Number> {
  var totals = List.filled(values.size + 1, Number(0))
  for i, value in values { totals[i + 1] = totals[i].add(value) }
  totals
}

// Adds `weight * g(b)` to the value at `a * b`, for each `b` from `first` on.
inline fn add_to_multiples(edit sums: [Number], a: Int, weight: Number, g: [Number], first: Int) {
  require a >= 1, first >= 1, g.size == sums.size

  if weight.is_zero() { return }
  for b in first..sums.size / a + 1 { sums[a * b - 1] = sums[a * b - 1].add(weight.mul(g[b - 1])) }
}
