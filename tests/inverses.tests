import dirichlet { NoInverse, Number, PastTable }
import ./model

test "the inverse of a row of ones is the Möbius function" {
  inverse = dirichlet.from_table([1], then: :repeats).inverse()
  expect "{inverse.values(12)}" == "[1, -1, -1, 0, -1, 1, -1, 0, 0, 1, -1, 0]"
}

test "a function combined with its inverse is one at one and zero elsewhere" (rest: List<Int>) {
  values = [each(1, -1)].list() + rest
  f = dirichlet.from_table(values)
  identity = model.identity(values.size)
  expect model.from_numbers(f.convolve(f.inverse()).values(values.size)) == identity

  // That product cancels without any arithmetic, so the inverse's own values are tried too.
  inverse = f.inverse().values(values.size)
  expect model.convolve(model.integers(values), model.from_numbers(inverse)) == identity
  expect dirichlet.from_number_table(inverse).inverse().values(values.size) == f.values(values.size)
}

test "a product with an inverse undoes a product" (pairs: List<(Int, Int)>, first: Int) {
  f = dirichlet.from_table([first].list() + pairs.map(pair => pair.0))
  g = dirichlet.from_table([each(1, -1)].list() + pairs.map(pair => pair.1))
  count = pairs.size + 1
  product = dirichlet.from_number_table(f.convolve(g).values(count))
  expect product.convolve(g.inverse()).values(count) == f.values(count)
}

test "an inverse is refused unless the first value is one or minus one" (first: Int) {
  f = dirichlet.from_table([first, 5])
  if first == 1 or first == -1 {
    expect f.inverse().values(2) == [Number(first), Number(-5)]
  } else {
    expect f.inverse() fails NoInverse { .. }
    expect f.convolve(dirichlet.from_table([-1, 3])).inverse() fails NoInverse { .. }
  }
}

test "a first value that's one in its low 64 bits is refused" {
  first = Number(2).pow(64).add(Number(1))
  expect dirichlet.from_number_table([first]).inverse() fails NoInverse { .. }
}

test "an inverse is known only as far as its table" {
  f = dirichlet.from_table([1, 2])
  expect f.inverse().values(3) fails PastTable { asked: 3, known_up_to: 2 }
  expect f.convolve(f.inverse()).values(3) fails PastTable { asked: 3, known_up_to: 2 }
}
