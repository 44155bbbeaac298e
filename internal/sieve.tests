import ./base { Base }

fn power_of(base: Base, exponent: Int) -> Product {
  single = if exponent < 0 { Product.of(base).inverse() } else { Product.of(base) }
  var product = Product.of(:identity)
  for _ in 0..exponent.abs() { product = product.convolve(single) }
  product
}

fn expect_single_values(product: Product, limit: Int, start: Int) {
  var seen = 0
  Sieve.new(product, limit).produce(start, limit - start, (i, value) => {
    expect i == seen and value == product.at(start + i + 1)
    seen += 1
  })

  expect seen == limit - start
}

test "a block agrees with single values, on both sides of each limit of the arithmetic" {
  // The fourth power passes 2^51 at 6,889, and the seventh passes 2^100 at 19,973.
  product = power_of(:power(each(1, 4, 7, 9)), each(1, -2)).convolve(power_of(:power(0), -1))
  limit = each(6500, 7201, 19_000, 20_500)
  expect_single_values(product, limit, limit - 700)
}

test "a block may begin anywhere in the pattern" {
  product = power_of(:squares, -1).convolve(power_of(:power(0), 3))
  expect_single_values(product, 4 * period, each(0, 1, period - 1, 4 * period - 3))
}

test "values too large for any float are exact, even beside a zero" {
  // The inverse of a power is 0 wherever a prime goes in twice.
  expect_single_values(power_of(:power(400), -1), 200, 0)
}
