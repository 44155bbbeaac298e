import ./bulk
import ./helpers { noise }

// Returns the totals of the function with these values, for n equal to their count.
fn by_adding(values: [Number]) -> Operand {
  n = values.size
  totals = bulk.running_totals(values)
  high = Column.filled_by(operand.high_count(n), i => totals[n / (i + 1)])
  Operand.new(n, Column.filled_by(n.isqrt(), i => values[i]), high)
}

fn expect_agreement(f: [Number], g: [Number]) {
  product = bulk.convolve(f, g)
  (left, right) = (by_adding(f), by_adding(g))
  both = by_adding(product)
  expect convolve(left, right).totals == both.totals
  if g[0].is_unit() { expect divide(both, right).totals == left.totals }
  expect total_of_triple(left, right, left)
    == bulk.running_totals(bulk.convolve(product, f))[f.size]
}

test "every total is right for every small n" {
  f = noise(7, 1100, 1000, 1)
  g = noise(each(1, -1), 1100, 1000, 2)
  for n in 1..f.size + 1 { expect_agreement(f[..n], g[..n]) }
}

test "every total is right around a sixth power, with values as large as an Int" {
  n = 15_625 + each(-1, 0, 1, 124, 125)
  expect_agreement(noise(-3, n, Int.max_value(), 3), noise(-1, n, Int.max_value(), 4))
}

// Keeps about one value in `rarity`.
fn thin(values: [Number], rarity: Int) -> List<Number> {
  List.filled_by(values.size, i => if i * i / 7 % rarity == 0 { values[i] } else { Number(0) })
}

test "every total is right for sparse functions" {
  n = each(1, 50, 9999)
  (f, g) = (thin(noise(2, n, 9, 5), each(1, 5, 1000)), thin(noise(0, n, 9, 6), each(3, 10_000)))
  expect_agreement(f, g)
  expect_agreement(g, f)
  expect_agreement(f, [Number(-1)].list() + g[1..].list())
}

test "every total is right where they're shared out in bands" {
  set_time_limit(120s)
  expect_agreement(thin(noise(2, least_shared, 9, 7), 3), noise(1, least_shared, 9, 8))
}
