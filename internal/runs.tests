import ./helpers { short_prime_power_rule, short_rule, short_table }
import ./listing

fn examples(least: Size) -> List<Product> {
  (mobius, table) = (Product.of(:power(0)).inverse(), Product.of(short_table(least)))
  rule = Product.of(short_rule(least))
  powers = Product.of(short_prime_power_rule(least))
  [
    Product.of(:identity),
    table,
    rule,
    powers,
    Product.of(:power(9)).convolve(mobius),
    Product.of(:exponential(2)).convolve(Product.of(:squares)),
    table.convolution_power(5).inverse().convolve(powers),
    rule.convolve(rule).convolve(powers.inverse()),
    table.convolve(rule.inverse()),
  ]
}

fn weight(quotients: [Int]) -> Number {
  var found = Number(1)
  for quotient in quotients { found = found.mul(Number(1009)).add(Number(quotient)) }
  found
}

fn expect_both_ways(limits: [Int]) {
  least = limits.min() else panic("there's a limit")
  for product in examples(least) {
    var expected = Number(0)
    for i, value in listing.list(product, least) {
      expected = expected.add(value.mul(weight(limits.map(limit => limit / (i + 1)))))
    }

    expect sum_of_runs(:scanned(Scan.new(product, least)), limits, least, weight) == expected
    differences = Differences.new(product, limits, least)
    expect sum_of_runs(:from_totals(differences), limits, least, weight) == expected
  }
}

test "both ways give the sum of the terms, for every pair of small limits" {
  for least in 1..=24 {
    for other in least..=max(least * least / 4, least) { expect_both_ways([other, least]) }
  }
}

test "so they do for several limits" (size: u8, others: [u16?; 4]) {
  least = 600 + Int(size)
  expect_both_ways(others.filter_map(other => other).map(other => least + other) + [least].list())
}

test "limits that are close take totals, and a huge one beside a small one takes a scan" {
  mobius = Product.of(:power(0)).inverse()
  expect not is_better_to_scan(mobius, [100_000_000_000, 70_000_000_001], 70_000_000_001)
  expect not is_better_to_scan(mobius, List.filled(1000, 1_000_000), 1_000_000)
  expect not is_better_to_scan(mobius, [Int.max_value()], Int.max_value())
  expect is_better_to_scan(mobius, [1_000_000_000, 1 << 50], 1_000_000_000)
  expect is_better_to_scan(mobius.convolution_power(1 << 60), [100_000], 100_000)
  expect is_better_to_scan(Product.of(:power(5000)), [100_000], 100_000)
}

test "a scan that would hold a billion values gives way to totals" {
  inverse = Product.of(short_table(5)).inverse()
  expect not is_better_to_scan(inverse, [1_000_000_000, 1 << 50], 1_000_000_000)
}

test "totals are only chosen where they can be cut off" {
  for product in examples(5) {
    for least in List.filled_by(63, bits => 1 << bits) {
      for limit in List.filled_by(63, bits => Int.max_value() >> bits) {
        if limit >= least and not is_better_to_scan(product, [limit, least], least) {
          expect limit.isqrt() < least / 2
        }
      }
    }
  }
}

test "a product's long values aren't all held while its runs are far fewer than its terms" (
  ratio: Int,
  copies: u8,
  size: u32,
  other: Int,
) {
  if -1 <= ratio <= 1 { return }
  least = 100_000 + Int(size) / 2
  limit = least + other.floor_mod(least * least / 8)
  for partner in examples(5) {
    product = Product.of(:exponential(ratio)).convolution_power(2 + Int(copies)).convolve(partner)
    expect not is_better_to_scan(product, [limit, least], least)
  }
}
