import random

fn frozen(values: [Number]) -> Frozen<Column> {
  Frozen.of(Column.filled_by(values.size, i => values[i]))
}

fn numbers(count: Size, source: any Source) -> List<Number> {
  var values = List.filled(count, Number(0))
  column.fill_list(edit values, source)
  values
}

fn expect_agreement(f: [Number], g: [Number]) {
  product = bulk.convolve(f, g)
  expect numbers(f.size, Convolution { f: frozen(f), g: frozen(g) }) == product
  expect numbers(f.size, Quotient.new(frozen(product), frozen(g), f.size)) == f
}

test "products and quotients agree with the plain ones" (pairs: List<(Int, i128)>, first: Int) {
  f = [Number(first)].list() + pairs.map(pair => Number(pair.0))
  expect_agreement(f, [Number(each(1, -1))].list() + pairs.map(pair => Number.from_i128(pair.1)))
}

// Mostly small values, with some zeros and a few that overflow a product, a sum or a cell.
fn with_overflows(count: Size, seed: u64) -> List<Number> {
  var rng = random.new(seed)
  List.filled_by(count, i => match if i == 0 { 0 } else { rng.below(2000) } {
    0 => Number(-1)
    1 => Number(spilled)
    2 => Number(Int.max_value())
    3 => Number(-3).pow(50)
    4..=9 => Number(1 << 58)
    10..=500 => Number(0)
    else => Number(rng.below(41) - 20)
  })
}

test "they agree over several blocks, with some values that don't fit" {
  count = each(block_size + 1, 2 * block_size, 4 * block_size + 3)
  expect_agreement(with_overflows(count, 1), with_overflows(count, 2))
}
