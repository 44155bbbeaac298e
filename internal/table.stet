// Functions that are given by a list of their first values.

import ./column { Column }
import ./number { Number }

// What follows a table's last value.
pub type Tail = unknown | zeros | repeats

// A table of up to this many values keeps all of its totals, and a longer one every sixteenth.
const short_size = 1 << 16

// Item n of `totals` is the sum of the first `n << total_shift` values.
pub type Table {
  pub readonly values: Frozen<Column>,
  totals: Column,
  total_shift: Int where 0 <= it <= 4,
  whole: Number,
  tail: Tail,
} where not values.cells.is_empty()

pub fn Table.new(take values: Column, tail: Tail) -> Table {
  require not values.cells.is_empty()

  size = values.cells.size
  total_shift = if size <= short_size { 0 } else { 4 }
  var totals = Column.filled_by((size >> total_shift) + 1, n => {
    values.sum(max(n - 1, 0) << total_shift, n << total_shift)
  })

  totals.accumulate()
  whole = totals.at(size >> total_shift).add(values.sum(size >> total_shift << total_shift, size))
  Table { values: Frozen.of(values), totals, total_shift, whole, tail }
}

pub fn Table.size(self) -> Size { @values.cells.size }

// Returns the table's length, if it repeats.
pub fn Table.period(self) -> Int? {
  if @tail is :repeats { @size() } else { none }
}

// Returns the values at 1 to `count`, if they all fit in Ints.
pub fn Table.first_ints(self, count: Size) -> List<Int>? {
  var values = List<Int>()
  for n in 1..=count { values.push(try @at(n).to_int()) }
  values
}

pub fn Table.at(self, n: Int) -> Number {
  require n >= 1

  if n <= @size() { return @values.at(n - 1) }
  match @tail {
    :unknown => panic("a question past the table's end should have been refused")
    :zeros => Number(0)
    :repeats => @values.at((n - 1) % @size())
  }
}

// Returns the sum of the values at 1 to n.
pub fn Table.total(self, n: Int) -> Number {
  require n >= 0

  size = @size()
  if n <= size { return @total_within(n) }
  match @tail {
    :unknown => panic("a question past the table's end should have been refused")
    :zeros => @whole
    :repeats => @whole.mul(Number(n / size)).add(@total_within(n % size))
  }
}

inline fn Table.total_within(self, n: Int) -> Number {
  kept = n >> @total_shift
  if kept << @total_shift == n { return @totals.at(kept) }
  @totals.at(kept).add(@values.sum(kept << @total_shift, n))
}
