import ./bulk

fn Column.numbers(self) -> List<Number> { List.filled_by(@cells.size, i => @at(i)) }

test "a column keeps any numbers" (numbers: List<i128>, ints: List<Int>) {
  items =
    numbers.map(n => Number.from_i128(n)) + ints.map(n => Number(n)) + [Number(spilled)].list()
  expect Column.filled_by(items.size, i => items[i]).numbers() == items
}

test "running totals go into spills and out again, across blocks" {
  size = 2 * block_size + each(0, 1)
  items = List.filled_by(size, i => match i % 40_000 {
    100 | 101 => Number(Int.max_value())
    30_000 => Number(Int.max_value()).mul(Number(-2))
    else => Number(i % 7 - 3)
  })

  totals = bulk.running_totals(items)
  var column = Column.filled_by(size, i => items[i])
  column.accumulate()
  expect column == Column.filled_by(size, i => totals[i + 1])
}
