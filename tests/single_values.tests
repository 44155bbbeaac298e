import dirichlet { NotPositive, Number, PastTable }

const largest_prime = Int.max_value() - 24

test "a single value is found far past any list" {
  expect dirichlet.totient().at(largest_prime) == Number(largest_prime - 1)
  expect "{dirichlet.divisor_sum().at(largest_prime).add(Number(24))}" == "9223372036854775808"
  expect dirichlet.mobius().at(3_037_000_453 * 3_037_000_493) == Number(1)
  expect dirichlet.squarefree().at(3_037_000_493 * 3_037_000_493) == Number(0)
  expect dirichlet.divisor_count().at(1_000_000_000_000_000_000) == Number(19 * 19)
}

test "an inverse counts the ways to write a number as an ordered product" {
  ordered_products = dirichlet.from_rule(one_then_minus_ones).inverse()
  expect ordered_products.at(12) == Number(8)
  expect ordered_products.at(1 << 62) == Number(1 << 61)
  expect ordered_products.at(2 * 3 * 5 * 7 * 11 * 13 * 17 * 19) == Number(545_835)
}

fn one_then_minus_ones(n: Int) -> Number {
  Number(if n == 1 { 1 } else { -1 })
}

test "there's no value below one or past a table" {
  n = each(0, -1, Int.min_value())
  expect dirichlet.one().at(n) fails NotPositive { .. }

  f = dirichlet.from_table([3, 4]).convolve(dirichlet.one())
  expect f.at(2) == Number(7)
  expect f.at(3) fails PastTable { asked: 3, known_up_to: 2 }
}

test "a repeating table that's too large for floats doesn't get in the way of a later one" {
  large = dirichlet.from_table([1, 1 << 60], then: :repeats).inverse()
  small = dirichlet.from_table([1, 2, -1], then: :repeats).inverse()
  f = each(large, large.convolve(small), small.convolve(large))
  n = 55_440
  expect f.at(n) == f.values(n)[n - 1]
}
