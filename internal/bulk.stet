// Arithmetic on the first values of functions. Item `n - 1` of each list is the value at `n`.
//
// These are the plain versions. splits.stet has the fast ones, which use `divide` for their first
// block. The tests use both as a reference.

import ./definitions { is_quotient, product_at }
import ./number { Number, exact }
import ./pairs { pair, pairs_up_to, proper_at }

// Results are worked out a block at a time, and one of this size fits in a processor's cache.
const block_size = 1 << 15

// Returns the first values of the product of two functions, in about `n log n` steps.
pub fn convolve(f: [Number], g: [Number]) -> List<Number> {
  require f.size == g.size, f.size >= 1
  claim result.size == f.size
  claim every i in 0..f.size { result[i].value() == product_at(exact(f), exact(g), i + 1) }

  var product: List<Number> = [f[0].mul(g[0])]
  product.reserve(f.size - 1)
  while product.size < f.size {
    done = product.size
    for i, sum in proper_splits(f, g, done, min(done + block_size, f.size)) {
      invariant every k in 0..product.size {
        product[k].value() == product_at(exact(f), exact(g), k + 1)
      }

      product.push(sum.add(f[0].mul(g[done + i])).add(f[done + i].mul(g[0])))
    }
  }

  product
}

// Returns the first values of the function whose product with `g` is `h`.
pub fn divide(h: [Number], g: [Number]) -> List<Number> {
  require h.size == g.size, h.size >= 1, g[0].is_unit()
  claim result.size == h.size
  claim is_quotient(exact(result), exact(h), exact(g))

  // Multiplying by `g(1)` divides by it too, since it's 1 or -1.
  var quotient: List<Number> = [h[0].mul(g[0])]
  quotient.reserve(h.size - 1)
  while quotient.size < h.size {
    spec known = quotient

    // A proper divisor is at most half its number, so up to `2 * done` they're all known.
    done = quotient.size
    for i, sum in proper_splits(quotient, g, done, min(done + min(done, block_size), h.size)) {
      invariant quotient.size == done + i and is_quotient(exact(quotient), exact(h), exact(g))

      value = h[done + i].sub(sum).sub(quotient[0].mul(g[done + i])).mul(g[0])
      proof pairs.same_proper_splits(
        exact(known),
        exact(quotient),
        exact(g),
        done + i + 1,
        done + i,
      )
      proof pairs.quotient_grows(exact(quotient), value.value(), exact(h), exact(g))
      quotient.push(value)
    }
  }

  quotient
}

// For each n above `done` and up to `last`, returns the sum of `f(a) * g(b)` where `a * b == n` and
// neither is 1.
fn proper_splits(f: [Number], g: [Number], done: Int, last: Int) -> List<Number> {
  require 1 <= done <= last, last / 2 <= f.size, last / 2 <= g.size
  claim result.size == last - done
  claim every i in 0..result.size {
    result[i].value() == proper_at(exact(f), exact(g), done + i + 1)
  }

  // Taking both orders of a pair together keeps `a` small, and so the inner loop long.
  var sums = List.filled(last - done, Number(0))
  for a in 2..last.isqrt() + 1 {
    invariant every i in 0..sums.size {
      sums[i].value() == pairs_up_to(exact(f), exact(g), done + i + 1, a - 1)
    }

    add_pairs(edit sums, f, g, done, a)
  }

  prove every i in 0..sums.size {
    sums[i].value() == proper_at(exact(f), exact(g), done + i + 1)
  } by {
    pairs.pairs_are_proper(exact(f), exact(g), done + i + 1, last.isqrt())
  }

  sums
}

// Adds the splits whose smaller factor is `a` to the sums for the numbers above `done`.
fn add_pairs(edit sums: [Number], f: [Number], g: [Number], done: Int, a: Int) {
  proved require done >= 1, a >= 2, a * a <= done + sums.size
  claim every i in 0..sums.size {
    sums[i].value() == (old sums)[i].value() + pair(exact(f), exact(g), done + i + 1, a)
  }

  (f_a, g_a) = (f[a - 1], g[a - 1])
  if a * a > done {
    sums[a * a - done - 1] = sums[a * a - done - 1].add(f_a.mul(g_a))
  }

  for b in max(a, done / a) + 1..(done + sums.size) / a + 1 {
    invariant every i in 0..sums.size {
      sums[i].value()
        == (old sums)[i].value()
          + if done + i + 1 < a * b { pair(exact(f), exact(g), done + i + 1, a) } else { 0 }
    }

    edit sum = sums[a * b - done - 1]
    sum = sum.add(f_a.mul(g[b - 1])).add(f[b - 1].mul(g_a))
  }
}

// Item n is the sum of the values up to n, so item 0 is 0.
pub fn running_totals(values: [Number]) -> List<Number> {
  var totals = List.filled(values.size + 1, Number(0))
  for i, value in values { totals[i + 1] = totals[i].add(value) }
  totals
}
