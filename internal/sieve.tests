import ./base { Base }

fn power_of(base: Base, exponent: Int) -> Product {
  single = if exponent < 0 { Product.of(base).inverse() } else { Product.of(base) }
  var product = Product.of(:identity)
  for _ in 0..exponent.abs() { product = product.convolve(single) }
  product
}

fn expect_single_values(product: Product, limit: Int, start: Int) {
  var seen = 0
  Sieve.new(product, limit).produce(start, limit - start, (i, value) => {
    expect i == seen and value == single_values.at(product, start + i + 1)
    seen += 1
  })

  expect seen == limit - start
}

test "a block agrees with single values, on both sides of each limit of the arithmetic" {
  // The fourth power passes 2^51 at 6,889, and the seventh passes 2^100 at 19,973.
  product = power_of(:power(each(1, 4, 7, 9)), each(1, -2)).convolve(power_of(:power(0), -1))
  limit = each(6500, 7201, 19_000, 20_500)
  expect_single_values(product, limit, limit - 700)
}

test "a block may begin anywhere in the pattern" {
  product = power_of(:squares, -1).convolve(power_of(:power(0), 3))
  expect_single_values(product, 4 * period, each(0, 1, period - 1, 4 * period - 3))
}

test "values too large for any float are exact, even beside a zero" {
  // The inverse of a power is 0 wherever a prime goes in twice.
  expect_single_values(power_of(:power(400), -1), 200, 0)
}

// Returns the least number whose power is at least `bound`.
fn root_of(bound: F64, exponent: Int) -> Int { bound.pow(1.0 / F64(exponent)).to_int_clamped() + 1 }

test "blocks are exact at each size of value, up to the limits of the arithmetic and past them" {
  // A short block takes whichever arithmetic its own values allow.
  (exponent, times) = (each(3, 5, 8), each(1, -1, 2))
  product = power_of(:power(exponent), times).convolve(power_of(:power(exponent - 1), -1))
  for bits in [49, 50, 51, 52, 53, 54, 98, 99, 100, 101, 104, 110, 114, 116] {
    limit = root_of(2.0.powi(bits), exponent)
    if limit < 1 << 28 { expect_single_values(product, limit, max(limit - 64, 0)) }
  }
}

type Degree = Int where 0 <= it <= 9
type Times = Int where -9 <= it <= 9

test "any block of any product of powers agrees with single values" (
  powers: [(Degree, Times); 3],
  of_squares: Times,
  end: u32,
  shift: u8,
) {
  var product = power_of(:squares, of_squares)
  for (degree, times) in powers { product = product.convolve(power_of(:power(degree), times)) }
  limit = (Int(end) * 40_503 % (1 << 26)) / (1 << (Int(shift) % 24)) + 1
  expect_single_values(product, limit, max(limit - 40, 0))
}

// A value has at most 15 primes and a polynomial of 9 terms. Their roundings come to less than this
// share of it, so the float may be that far out.
const worst_error = 64.0 / 9_007_199_254_740_992.0

test "the low bits pin down any value below the limit, however its float was rounded" (low: u64) {
  top = i128(whole(near_limit / two_to_32 / two_to_32)) * (1 << 64)
  values = [top - 1, top - low, top / 3 + low, top - (1 << 63), i128(low), i128(1 << 62) * 2, 1, 0]
  (sign, error) = (each(1, -1), each(worst_error, -worst_error))
  slots = values.map(value => [F64(value * sign) * (1.0 + error), 1.0])
  var lows = values.map(value => u64.wrap(value * sign))
  for i, high in finish_low_bits(edit lows, slots, []) {
    expect i128(high) * (1 << 64) + Int.wrap(lows[i]) == values[i] * sign
  }
}

test "a value at a limit is left to the next kind of arithmetic" {
  sign = each(1.0, -1.0)
  below = 1.0 - F64.epsilon()
  values = [
    0.0,
    exact_limit - 1.0,
    exact_limit,
    near_limit * below,
    near_limit,
    F64.infinity(),
    0.0 / 0.0,
    1.0,
  ]
  var slots = List.filled_by(8, i => [values[i] * sign, F64(i + 1)])
  expect finish(0, edit slots, []) == (5, 3)
}
