// Arithmetic on running totals.
//
// A product's total up to n is the sum of `f(x) * G(n / x)`, where G is g's total. Those quotients
// take only about `2 √n` different values, and a quotient of one of them is another. So a
// function's totals at the quotients are all that a product or an inverse needs to find its own.
// That takes about `n^(2/3)` steps, and memory for `√n` numbers.

import ./bulk
import ./number { Number, SumOfProducts }

pub type Totals {
  n: Int,
  // Item `x - 1` is the value at x, up to the square root of n.
  values: List<Number>,
  // Item x is the total up to x, from 0 to the square root of n.
  low: List<Number>,
  // Item `z - 1` is the total up to `n / z`, while that's above the square root of n.
  high: List<Number>,
} where low.size == values.size + 1

// Returns how many of `n / 1`, `n / 2` and so on are above the square root of n.
pub fn high_count(n: Int) -> Int { n / (n.isqrt() + 1) }

pub fn Totals.new(n: Int, take values: List<Number>, take high: List<Number>) -> Totals {
  require n >= 1, values.size == n.isqrt(), high.size == high_count(n)

  low = bulk.running_totals(values)
  Totals { n, values, low, high }
}

// Returns the total up to n itself.
pub fn Totals.whole(self) -> Number {
  if @n == 1 { @low[1] } else { @high[0] }
}

// Returns the totals of the product of two functions.
pub fn convolve(f: Totals, g: Totals) -> Totals {
  require f.n == g.n

  var high = corners(f, g)
  for i, edit total in high { total = product_total(f, g, i + 1, total) }
  Totals.new(f.n, bulk.convolve(f.values, g.values), high)
}

// Returns the totals of the function whose product with `g` is `h`.
pub fn divide(h: Totals, g: Totals) -> Totals {
  require h.n == g.n, g.values[0].is_unit()

  var quotient =
    Totals.new(h.n, bulk.divide(h.values, g.values), List.filled(h.high.size, Number(0)))

  // The product's total up to a number uses the quotient's total there just once, times `g(1)`, and
  // otherwise only earlier ones. So while that total is still 0, the shortfall gives it away.
  for i, corner in reverse corners(quotient, g) {
    shortfall = h.high[i].sub(product_total(quotient, g, i + 1, corner))
    quotient.high[i] = shortfall.mul(g.values[0])
  }

  quotient
}

// Returns the sum of `f(x) * g(y)` where `x * y <= n / z`, given its part where both are at most z.
//
// The pairs lie under a hyperbola. They're split into a square at the origin and two arms, in which
// each row is a value times a total. The square's side is at least z, which keeps the arms short.
fn product_total(f: Totals, g: Totals, z: Int, corner: Number) -> Number {
  limit = f.n / z
  side = max(z, limit.isqrt())
  rows = limit / (side + 1)

  var sum = SumOfProducts.new()
  high_rows = min(rows, f.high.size / z)
  for x in 1..high_rows + 1 {
    sum.add(f.values[x - 1], g.high[x * z - 1])
    sum.add(g.values[x - 1], f.high[x * z - 1])
  }

  for x in high_rows + 1..rows + 1 {
    y = limit / x
    sum.add(f.values[x - 1], g.low[y])
    sum.add(g.values[x - 1], f.low[y])
  }

  // The rows started at 1, so their parts in the square are taken out.
  sum.add(f.low[rows].neg(), g.low[side])
  sum.add(g.low[rows].neg(), f.low[side])
  sum.total().add(if side == z { corner } else { f.low[side].mul(g.low[side]) })
}

// Item `z - 1` is the sum of `f(x) * g(y)` where x and y are at most z, and `x * y <= n / z`. It
// doesn't read the high totals.
//
// As z grows, a pair joins the sum when z reaches its larger number, and leaves when z passes
// `n / (x * y)`. So each pair is visited once for all the items.
fn corners(f: Totals, g: Totals) -> List<Number> {
  var sums = leaving_pairs(f, g), sum = Number(0)
  for i, edit item in sums {
    z = i + 1
    last = min(z, f.n / z / z)
    joining = f.values[i].mul(g.low[last]).add(g.values[i].mul(f.low[min(last, z - 1)]))
    sum = sum.add(joining).sub(item)
    item = copy sum
  }

  sums
}

// Item `z - 1` is the sum of `f(x) * g(y)` over the pairs that are in corner `z - 1` but not in
// corner z.
fn leaving_pairs(f: Totals, g: Totals) -> List<Number> {
  count = f.high.size
  var sums = List.filled(count, Number(0))
  for x in 1..count + 1 {
    limit = f.n / x
    (first, last) = (limit / count + 1, min(count, limit.isqrt()))
    if x > last { break }
    (f_x, g_x) = (f.values[x - 1], g.values[x - 1])
    if x >= first { sums[limit / x] = sums[limit / x].add(f_x.mul(g_x)) }
    for y in max(x + 1, first)..last + 1 {
      edit sum = sums[limit / y]
      sum = sum.add(f_x.mul(g.values[y - 1])).add(g_x.mul(f.values[y - 1]))
    }
  }

  sums
}
