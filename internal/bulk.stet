// Arithmetic on the first values of functions. Item `n - 1` of each list is the value at `n`.

import ./number { Number }

// Results are worked out a block at a time, and one of this size fits in a processor's cache.
const block_size = 1 << 15

// Returns the first values of the product of two functions, in about `n log n` steps.
pub fn convolve(f: [Number], g: [Number]) -> List<Number> {
  require f.size == g.size, f.size >= 1

  var product: List<Number> = [f[0].mul(g[0])]
  product.reserve(f.size - 1)
  while product.size < f.size {
    done = product.size
    for i, sum in proper_splits(f, g, done, min(done + block_size, f.size)) {
      product.push(sum.add(f[0].mul(g[done + i])).add(f[done + i].mul(g[0])))
    }
  }

  product
}

// Returns the first values of the function whose product with `g` is `h`.
pub fn divide(h: [Number], g: [Number]) -> List<Number> {
  require h.size == g.size, h.size >= 1, g[0].is_unit()

  // Multiplying by `g(1)` divides by it too, since it's 1 or -1.
  var quotient: List<Number> = [h[0].mul(g[0])]
  quotient.reserve(h.size - 1)
  while quotient.size < h.size {
    // A proper divisor is at most half its number, so up to `2 * done` they're all known.
    done = quotient.size
    for i, sum in proper_splits(quotient, g, done, min(done + min(done, block_size), h.size)) {
      quotient.push(h[done + i].sub(sum).sub(quotient[0].mul(g[done + i])).mul(g[0]))
    }
  }

  quotient
}

// For each n above `done` and up to `last`, returns the sum of `f(a) * g(b)` where `a * b == n` and
// neither is 1.
fn proper_splits(f: [Number], g: [Number], done: Int, last: Int) -> List<Number> {
  require 1 <= done <= last, last / 2 <= f.size, last / 2 <= g.size

  // Taking both orders of a pair together keeps `a` small, and so the inner loop long.
  var sums = List.filled(last - done, Number(0))
  for a in 2..last.isqrt() + 1 {
    (f_a, g_a) = (f[a - 1], g[a - 1])
    if a * a > done {
      sums[a * a - done - 1] = sums[a * a - done - 1].add(f_a.mul(g_a))
    }

    for b in max(a, done / a) + 1..last / a + 1 {
      edit sum = sums[a * b - done - 1]
      sum = sum.add(f_a.mul(g[b - 1])).add(f[b - 1].mul(g_a))
    }
  }

  sums
}

// Item n is the sum of the values up to n, so item 0 is 0.
pub fn running_totals(values: [Number]) -> List<Number> {
  var totals = List.filled(values.size + 1, Number(0))
  for i, value in values { totals[i + 1] = totals[i].add(value) }
  totals
}
