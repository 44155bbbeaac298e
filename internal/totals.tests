import ./bulk
import ./helpers { noise, short_prime_power_rule, short_rule, table_of }

// Expects a division's total to undo a plain convolution, at each of the sizes.
fn expect_division(f: [Number], g: [Number], sizes: [Int]) {
  (h, d) = (Product.of(table_of(bulk.convolve(f, g), :unknown)), Product.of(table_of(g, :unknown)))
  totals = bulk.running_totals(f)
  for n in sizes {
    expect total_of_fraction(h, d, n, is_rough: false) == totals[n]
  }
}

test "a fraction's total is right for every small n" {
  sizes = List.filled_by(1100, i => i + 1)
  expect_division(noise(7, 1100, 1000, 1), noise(each(1, -1), 1100, 1000, 2), sizes)
}

test "it's right around a sixth power, with values as large as an Int" {
  (f, g) = (noise(-3, 15_750, Int.max_value(), 3), noise(-1, 15_750, Int.max_value(), 4))
  expect_division(f, g, [15_624, 15_625, 15_626, 15_749, 15_750])
}

test "leaving out the multiples of small primes changes nothing" {
  ones = Product.of(:power(0))
  table = Product.of(table_of(noise(1, 5, 7, 5), :repeats))
  h = each(Product.of(:identity), Product.of(:power(3)), table.convolve(Product.of(:squares)))
  d = each(
    ones,
    ones.convolve(ones),
    ones.convolve(Product.of(table_of(noise(-1, 4, 5, 6), :repeats))),
  )
  totals = bulk.running_totals(listing.list(h.convolve(d.inverse()), 62_000))
  for n in [1, 2, 12, 13, 168, 169, 170, 28_560, 28_561, 30_029, 30_030, 30_031, 62_000] {
    expect total_of_fraction(h, d, n, is_rough: true) == totals[n]
  }
}

test "a product with no inverses is right for every small n, with even exponents or odd" {
  (f, g) = (
    Product.of(table_of(noise(3, 200, 9, 7), :unknown)),
    Product.of(table_of(noise(0, 9, 9, 8), :zeros)),
  )
  square = f.convolve(f).convolve(g).convolve(g)
  product = each(square, square.convolve(square), square.convolve(g))
  totals = bulk.running_totals(listing.list(product, 200))
  for n in 1..=200 { expect total_without_inverses(product, n) == totals[n] }
}

test "totals that are cut off are right, and ask for no value past the cut" {
  n = each(6, 9, 10, 99, 1000, 4095, 30_000)
  for first in [1, 2, (operand.high_count(n) + 1) / 2, operand.high_count(n)] {
    reach = n / first
    table = Product.of(table_of(noise(-1, reach, 9, 9), :unknown))
    rule = Product.of(short_rule(reach))
    powers = Product.of(short_prime_power_rule(reach))
    squares = Product.of(:power(2))
    for product in [
      table,
      rule,
      powers,
      table.inverse().convolve(rule),
      squares.convolve(powers.inverse()),
    ] {
      sums = bulk.running_totals(listing.list(product, reach))
      found = totals_of(product, n, first)
      for z in 1..=min(n, 2 * found.root) {
        expect found.up_to_quotient(z) == sums[min(n / z, reach)]
      }
    }
  }
}

test "once a product's rules have been summed, its totals only ask them about the root's numbers" {
  (numbers, reach) = ([1000, 77_777, 1001], 1000)
  squares = Product.of(:squares)
  is_alone = each(true, false)

  // Each rule has its own values, so that a pass that went to the wrong factor would show.
  products = [reach, 77_777.isqrt()].map(last => {
    (rule, other) = (Product.of(short_rule(last)), Product.of(short_rule(last, scale: -3)))
    if is_alone { rule } else { rule.convolve(squares.inverse()).convolve(other) }
  })

  summed = sum_rules(products[0], numbers, reach)
  for n in numbers {
    first = n / (reach + 1) + 1
    expect totals_of(products[1], n, first, summed) == totals_of(products[0], n, first)
  }
}
