import ./bulk

test "each run's sum is that of its powers" (ratio: Int, lengths: [u8; 4]) {
  sizes = lengths.list().map(length => 1 + Int(length) % 20)
  totals = bulk.running_totals(List.filled_by(sizes.sum(), i => Number(ratio).pow(i + 1)))
  var geometric = Geometric.new(ratio)
  for length in sizes {
    done = geometric.done
    expect geometric.sum_next_run(done + length) == totals[done + length].sub(totals[done])
  }
}
