import ./base { Base }
import ./bulk
import ./listing
import ./product { Product }

fn scattered(n: Int, scale: Int) -> Number { Number(n * n % 13 - 6).mul(Number(scale)) }

fn scattered_at_power(prime: Int, exponent: Int, scale: Int) -> Number {
  scattered(prime + 5 * exponent, scale)
}

fn expect_totals(n: Int, scale: Int) {
  count = max(n / (n.isqrt() + 1), 1)
  bases: [Base; 2] = [
    :rule(Frozen.of(scattered(_, scale))),
    :prime_powers(Frozen.of(scattered_at_power(_, _, scale))),
  ]

  for base in bases {
    sums = bulk.running_totals(listing.list(Product.of(base), n))
    for first in Set.of([1, min(2, count), count]) {
      expect base.totals(n, first, count)
        == Column.filled_by(count - first + 1, i => sums[n / (first + i)])
    }
  }
}

test "every total of a rule is the sum of its values, for every small n" {
  scale = each(1, Int.max_value())
  for n in 1..400 { expect_totals(n, scale) }
}

test "so it is where the work is shared out" {
  expect_totals(each(2 * least_share, 30 * least_share + 2), 1)
}

test "one pass gives the totals for several numbers, as far as the least" {
  numbers = [1000, 77_777, 1001, 1000]
  rule = scattered(_, Int.max_value())
  summed = Summed.new(rule, numbers, 1000)
  for n in numbers {
    (first, last) = (n / 1001 + 1, operand.high_count(n))
    expect summed.at_quotients(n, first, last) == Base.rule(Frozen.of(rule)).totals(n, first, last)
  }
}
