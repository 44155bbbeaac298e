import ./bulk
import ./listing
import ./product { Product }

fn expect_sums(found: [Number], product: Product, n: Int) {
  sums = bulk.running_totals(listing.list(product, n))
  expect found == List.filled_by(found.size, i => sums[n / (i + 1)])
}

fn scattered(n: Int, scale: Int) -> Number { Number(n * n % 13 - 6).mul(Number(scale)) }

fn scattered_at_power(prime: Int, exponent: Int, scale: Int) -> Number {
  scattered(prime + 5 * exponent, scale)
}

fn expect_totals(n: Int, scale: Int) {
  count = max(n / (n.isqrt() + 1), 1)
  expect_sums(totals(scattered(_, scale), n, count), Product.of(:rule(scattered(_, scale))), n)

  rule = scattered_at_power(_, _, scale)
  expect_sums(prime_power_totals(rule, n, count), Product.of(:prime_powers(rule)), n)
}

test "every total of a rule is the sum of its values, for every small n" {
  scale = each(1, Int.max_value())
  for n in 1..400 { expect_totals(n, scale) }
}

test "so it is where the work is shared out" {
  expect_totals(each(2 * least_share, 30 * least_share + 2), 1)
}
