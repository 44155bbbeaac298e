import random

// Returns the totals of the function with these values, for n equal to their count.
fn by_adding(values: [Number]) -> Totals {
  n = values.size
  totals = bulk.running_totals(values)
  high = List.filled_by(high_count(n), i => totals[n / (i + 1)])
  Totals.new(n, copy values[..n.isqrt()], high)
}

// Values with no pattern, so that any pair that's missed or counted twice shows.
fn noise(first: Int, count: Size, bound: Int, seed: u64) -> List<Number> {
  var rng = random.new(seed)
  List.filled_by(count, i => Number(if i == 0 { first } else { rng.below(bound) - bound / 2 }))
}

fn expect_agreement(f: [Number], g: [Number]) {
  product = by_adding(bulk.convolve(f, g))
  expect convolve(by_adding(f), by_adding(g)) == product
  expect divide(product, by_adding(g)) == by_adding(f)
}

test "every total is right for every small n" {
  f = noise(7, 1100, 1000, 1)
  g = noise(each(1, -1), 1100, 1000, 2)
  for n in 1..f.size + 1 { expect_agreement(f[..n], g[..n]) }
}

test "every total is right around a sixth power, with values as large as an Int" {
  n = 15_625 + each(-1, 0, 1, 124, 125)
  expect_agreement(noise(-3, n, Int.max_value(), 3), noise(-1, n, Int.max_value(), 4))
}
