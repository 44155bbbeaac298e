import ./helpers { short_prime_power_rule, short_products, short_table }

test "limits that are close take totals, and a huge one beside a small one takes a scan" {
  mobius = Product.of(:power(0)).inverse()
  expect not is_better_to_scan(mobius, [100_000_000_000, 70_000_000_001], 70_000_000_001)
  expect not is_better_to_scan(mobius, List.filled(1000, 1_000_000), 1_000_000)
  expect not is_better_to_scan(mobius, [Int.max_value()], Int.max_value())
  expect is_better_to_scan(mobius, [1_000_000_000, 1 << 50], 1_000_000_000)
  expect is_better_to_scan(mobius.convolution_power(1 << 60), [100_000], 100_000)
  expect is_better_to_scan(Product.of(:power(5000)), [100_000], 100_000)
}

test "a scan that would hold a billion values gives way to totals" {
  inverse = Product.of(short_table(5)).inverse()
  expect not is_better_to_scan(inverse, [1_000_000_000, 1 << 50], 1_000_000_000)
}

test "totals are only chosen where they can be cut off" {
  for product in short_products(5) {
    for least in List.filled_by(63, bits => 1 << bits) {
      for limit in List.filled_by(63, bits => Int.max_value() >> bits) {
        if limit >= least and not is_better_to_scan(product, [limit, least], least) {
          expect limit.isqrt() < least / 2
        }
      }
    }
  }
}

test "a product's long values aren't all held while its runs are far fewer than its terms" (
  ratio: Int,
  copies: u8,
  size: u32,
  other: Int,
) {
  if -1 <= ratio <= 1 { return }
  least = 100_000 + Int(size) / 2
  limit = least + other.floor_mod(least * least / 8)
  for partner in short_products(5) {
    product = Product.of(:exponential(ratio)).convolution_power(2 + Int(copies)).convolve(partner)
    expect not is_better_to_scan(product, [limit, least], least)
  }
}

test "one base by itself needs no lists of totals, unless it's a prime-power rule" {
  (ones, close) = (Product.of(:power(0)), [1 << 40, 1 << 41])
  expect choose(ones, close, 1 << 40) is :batches(:power(0))
  expect choose(ones, [1000, 1 << 40], 1000) is :scan
  expect choose(Product.of(:exponential(-3)), close, 1 << 40) is :geometric(-3)
  expect choose(Product.of(:exponential(-1)), close, 1 << 40) is :batches(:exponential(-1))
  expect choose(Product.of(short_prime_power_rule(5)), close, 1 << 40) is :differences
}
