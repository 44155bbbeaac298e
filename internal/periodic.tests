import dirichlet

fn expect_agreement(n: Int, table: [Int], dividend: fn(Int) -> Number) {
  parts = primes.factorize(n)
  points = divisors.list(parts)
  g = points.map(d => Number(table[(d - 1) % table.size]))
  h = points.map(dividend)
  expect quotient_at(parts, table, order => divisors.list(order).map(dividend))
    == divisors.divide(parts, h, g)[points.size - 1]

  identity = points.map(d => Number(Int(d == 1)))
  expect inverse_at(parts, table) == divisors.divide(parts, identity, g)[points.size - 1]
}

type Small = Int where -100 <= it <= 100
type Exponent = Int where 0 <= it <= 3

test "a repeating table divides as it does pair by pair" (
  exponents: [Exponent; 5],
  rest: List<Small>,
) {
  var n = 1
  for i, prime in [2, 3, 5, 7, 11] { n *= prime.pow(exponents[i]) }
  expect_agreement(n, [each(1, -1)].list() + rest.map(value => Int(value)), d => Number(d % 13 - 6))
}

test "every short period is right, whichever of the primes it shares" {
  table = List.filled_by(each(1..=16), i => if i == 0 { -1 } else { i * i % 11 - 5 })
  expect_agreement(each(1, 13, 720_720, 2_822_400), table, d => Number(d))
}

test "values with many digits are exact" {
  expect_agreement(
    each(1 << 24, 3 << 20, 720_720 * 8),
    [1, -150, 100, -99, 7],
    d => Number(d).pow(4),
  )
}

test "a table with huge values is left to the plain method" {
  expect inverse_at(primes.factorize(30), [1, Int.min_value()]) is none

  f = dirichlet.from_table([1, 1 << each(10, 40)], then: :repeats).inverse()
  even = f.at(2).neg()
  expect f.at(1 << 60) == even.neg().mul(Number(1).sub(even).pow(59))
}

// With no positive value past the first, nothing in the inverse cancels and the digits' sums are as
// large as they can be.
fn uncanceling(size: Int, period: Int) -> List<Int> {
  List.filled_by(period, i => if i == 0 { 1 } else { -size + i % 2 * min(size, 2) })
}

test "the largest values that floats are allowed are exact, and leave the room that's claimed" {
  n = each(1 << 40, 6.pow(7), 2 * 3 * 5 * 7 * 11 * 13, 30 << 12)
  (parts, period) = (primes.factorize(n).sorted_by(part => part.exponent), each(2, 7, 11))

  // This asks the code where its limit is, for each width of row, so it follows one that's moved.
  room = each(8, 4, 2, 1)
  largest = (1 << 60).partition_point(size => {
    Plan.with_rows_of(room, parts, uncanceling(size, period), 1) is not none
  }) - 1

  table = uncanceling(largest, period)
  expect_agreement(n, table, d => Number(d % 13 - 6))
  plan = Plan.with_rows_of(room, parts, table, 1) else panic("that size was allowed")
  for digit in plan.solve() {
    expect digit.inverse.all(row => row.all(value => value.abs() <= 1 << (plan.digit_bits - 1)))
    expect digit.sums.all(row => row.all(value => value.abs() <= 1 << 49))
  }
}
