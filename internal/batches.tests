import ./bulk
import ./helpers { short_rule, short_table }
import ./listing
import ./product { Product }

fn bases(least: Size) -> List<Base> {
  [
    :power(0),
    :power(3),
    :power(17),
    :power(60),
    :squares,
    :exponential(-1),
    short_table(least),
    short_rule(least, scale: Int.max_value()),
  ]
}

test "each run's sum is that of its values, within a batch and across several" (
  size: u8,
  others: [u16?; 3],
  batch: u8,
) {
  least = 1 + 2 * Int(size)
  limits = others.filter_map(other => other).map(other => least + other) + [least].list()
  ends = List.filled_by(least, i => i + 1).filter(d => limits.any(n => n / d != n / (d + 1)))
  for base in bases(least) {
    totals = bulk.running_totals(listing.list(Product.of(base), least))
    var batches = Batches.new(base, limits, least, batch_size: 1 + Int(batch)), done = 0
    for end in ends {
      expect batches.sum_next_run(end) == totals[end].sub(totals[done])
      done = end
    }
  }
}
