import dirichlet { EmptyTable, Number, PastTable }
import ./model

test "a product sums over every way of splitting a number in two" {
  f = dirichlet.from_table([1, 2, 3, 4, 5, 6])
  g = dirichlet.from_table([1, 10, 100, 1000, 10_000, 100_000])
  expect "{f.convolve(g).values(6)}" == "[1, 12, 103, 1024, 10005, 100236]"
}

test "products of tables agree with the model, even past an Int" (f: List<Int>, g: List<Int>) {
  if f.is_empty() or g.is_empty() { return }
  expected = model.convolve(model.integers(f), model.integers(g))
  product = dirichlet.from_table(f).convolve(dirichlet.from_table(g))
  expect model.from_numbers(product.values(expected.size)) == expected
  expect product.first.to_integer() == expected[0]
}

test "a function can be combined with itself again and again" {
  // At 2 to the power k, the m-th power of this table is m choose k.
  f = dirichlet.from_table([1, 1], then: :zeros)
  var power = f
  for _ in 0..100 { power = power.convolve(power) }
  m = Number(2).pow(100).add(Number(1))
  values = power.convolve(f).values(4)
  expect values[1] == m and values[3] == m.mul(Number(2).pow(99))
}

test "the identity changes nothing" {
  f = dirichlet.from_table([4, -5, 6])
  expect "{dirichlet.identity().values(3)}" == "[1, 0, 0]"
  expect f.convolve(dirichlet.identity()).values(3) == f.values(3)
}

test "a table ends, or goes on as it's told to" {
  expect dirichlet.from_table([7, 8]).values(3) fails PastTable { asked: 3, known_up_to: 2 }
  expect "{dirichlet.from_table([7, 8], then: :zeros).values(5)}" == "[7, 8, 0, 0, 0]"
  expect "{dirichlet.from_table([7, 8], then: :repeats).values(5)}" == "[7, 8, 7, 8, 7]"
}

test "a product is known as far as its shortest table" {
  short = dirichlet.from_table([1, 2])
  other = dirichlet.from_table([1, 2, 3], then: each(dirichlet.Tail.all))
  expect short.convolve(other).values(3) fails PastTable { asked: 3, known_up_to: 2 }
  expect other.convolve(short).values(3) fails PastTable { asked: 3, known_up_to: 2 }
}

expect dirichlet.from_table([]) fails EmptyTable {}
expect dirichlet.from_table([1]).convolve(dirichlet.from_table([2])).values(0).is_empty()

test "a long table's totals are the sums of its values" {
  values = List.filled_by(70_001, i => if i % 9999 == 5 { Int.min_value() } else { i % 11 - 4 })
  f = dirichlet.from_table(values, then: :repeats)
  var sum = Number(0)
  for n in 1..=2 * values.size {
    sum = sum.add(Number(values[(n - 1) % values.size]))
    if n % 37 == 0 or n % values.size <= 1 { expect f.total(n) == sum }
  }
}

test "equal tables cancel, whichever call made them" {
  ints = dirichlet.from_table([1, Int.min_value(), 3], then: :zeros)
  numbers = dirichlet.from_number_table(ints.values(3), then: :zeros)
  expect ints.convolve(numbers.inverse()).is_known_multiplicative()
}
