// Numbers on both sides of each place where the form changes.
fn edges() -> List<big.Integer> {
  [0, 31, 32, 63, 64, 95, 96, 127, 128].flat_map(bits => {
    power = big.Integer.from_int(1).shl(bits)
    [-1, 0, 1].flat_map(step => [power.add_int(step), power.add_int(step).neg()].list())
  })
}

fn expect_same_arithmetic(a: big.Integer, b: big.Integer) {
  x = Number.from_integer(a)
  y = Number.from_integer(b)
  expect x.add(y) == Number.from_integer(a.add(b))
  expect x.sub(y) == Number.from_integer(a.sub(b))
  expect x.mul(y) == Number.from_integer(a.mul(b))
  expect x.neg() == Number.from_integer(a.neg())
  expect (x == y) == (a == b)
  expect x.to_integer() == a and x.to_int() == a.to_int() and "{x}" == "{a}"
}

test "arithmetic is exact at the edges of an Int" {
  for a in edges() {
    for b in edges() { expect_same_arithmetic(a, b) }
  }
}

test "arithmetic agrees with big integers" (a: i128, b: i128) {
  expect_same_arithmetic(big.Integer.from_i128(a), big.Integer.from_i128(b))
}

test "powers agree with big integers" (base: Int, exponent: u8) {
  expect Number(base).pow(exponent).to_integer() == big.Integer.from_int(base).pow(exponent)
}

expect Number(-1).pow(Int.max_value()) == Number(-1)

test "exact division undoes multiplication" (n: i128, d: i128) {
  divisor = Number.from_i128(d)
  product = Number.from_i128(n).mul(divisor)
  if d == 0 {
    expect product.exact_div(divisor) is none
  } else {
    expect product.exact_div(divisor) == Number.from_i128(n)
    expect (product.add(Number(1)).exact_div(divisor) is not none) == divisor.is_unit()
  }
}

expect Number(Int.min_value()).exact_div(Number(-1)) == Number(2).pow(63)

test "a sum of products is exact past an i128" {
  var sum = SumOfProducts.new(), expected = big.Integer.from_int(0)
  for a in edges() {
    for _ in 0..4 {
      sum.add(Number.from_integer(a), Number.from_integer(a))
      expected = expected.add(a.mul(a))
      expect sum.total().to_integer() == expected
    }
  }
}
