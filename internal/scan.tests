import ./bulk

fn scattered(n: Int) -> Number {
  Number(n * n % 13).mul(Number(Int.max_value())).add(Number(1))
}

test "a scan gives the same sums as the list does, within a window and across several" {
  (ones, rule) = (Product.of(:power(0)), Product.of(:rule(Frozen.of(scattered))))
  product = each(
    ones,
    Product.of(:power(3)).convolve(ones.inverse()),
    rule.convolve(ones),
    Product.of(:exponential(-1)).inverse(),
  )

  count = 2 * block_size + each(0, 1)
  totals = bulk.running_totals(listing.list(product, count))
  for step in [1, block_size, count] {
    var scan = Scan.new(product, count, window_size: block_size)
    for x in step..=count by step {
      expect scan.sum_next_run(x) == totals[x].sub(totals[x - step])
    }
  }
}
