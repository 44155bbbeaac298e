// Functions that are given by a list of their first values.

part table_proofs

import ./column { Column, Source, View }
import ./definitions { total_to, value_at }
import ./number { Number }

// What follows a table's last value.
pub type Tail = unknown | zeros | repeats

// A table of up to this many values keeps all of its totals, and a longer one every sixteenth.
const short_size = 1 << 16

// Item n of `totals` is the sum of the first `n << total_shift` values.
pub type Table {
  pub readonly values: Frozen<Column>,
  totals: Column,
  total_shift: Int where 0 <= it <= 4,
  whole: Number,
  pub readonly tail: Tail,
  // How many zeros it begins with, which is the largest Int if it has no other value.
  pub readonly leading_zeros: Int,
} where not values.cells.is_empty()
  claim @totals.cells.size == (@values.cells.size >> @total_shift) + 1
  claim every n in 0..@totals.cells.size {
    @totals.items()[n] == total_to(@values.items(), n << @total_shift)
  }
  claim @whole.value() == total_to(@values.items(), @values.cells.size)
  claim @leading_zeros >= 0
    and every i in 0..min(@leading_zeros, @values.cells.size) { @values.items()[i] == 0 }

// The value at n of a table with these items. One that's unknown counts as 0.
pub spec fn value_in(items: [Int], tail: Tail, n: Int) -> Int {
  if tail is :repeats and n >= 1 and items.size >= 1 {
    items[(n - 1) % items.size]
  } else {
    value_at(items, n)
  }
}

pub spec fn Table.value(self, n: Int) -> Int { value_in(@values.items(), @tail, n) }

// The sum of the values at 1 to n.
pub spec fn Table.sum_to(self, n: Int) -> Int {
  decreases n

  if n < 1 { 0 } else { @sum_to(n - 1) + @value(n) }
}

pub fn Table.new(take values: Column, tail: Tail) -> Table {
  require not values.cells.is_empty()
  claim result.values.items() == (old values).items(), result.tail == tail

  size = values.cells.size
  total_shift = if size <= short_size { 0 } else { 4 }
  var totals = Column.from_source((size >> total_shift) + 1, Steps {
    values: values.view(),
    shift: total_shift,
  })

  spec steps = totals.items()

  prove every n in 0..steps.size {
    total_to(steps, n + 1) == total_to(values.items(), n << total_shift)
  }

  totals.accumulate()
  whole = totals.at(size >> total_shift).add(values.sum(size >> total_shift << total_shift, size))
  leading_zeros = values.cells.find_where(cell => cell != 0) else Int.max_value()
  Table { values: Frozen.of(values), totals, total_shift, whole, tail, leading_zeros }
}

// What each of the totals that are kept adds to the one before it.
data Steps { values: View, shift: Int where 0 <= it <= 4 }

Steps is Source {
  fn produce(self, start: Int, size: Int, emit: fn(Int, Number)) {
    for i in 0..size {
      n = start + i
      emit(i, @values.sum(max(n - 1, 0) << @shift, n << @shift))
    }
  }

  spec fn may_give(self, n: Int, item: Int) -> Bool {
    item
      == total_to(@values.items(), n << @shift) - total_to(@values.items(), max(n - 1, 0) << @shift)
  }
}

pub fn Table.size(self) -> Size { @values.cells.size }

// Returns the table's length, if it repeats.
pub fn Table.period(self) -> Int? {
  if @tail is :repeats { @size() } else { none }
}

// Returns the values at 1 to `count`, if they all fit in Ints.
pub fn Table.first_ints(self, count: Size) -> List<Int>? {
  var values = List<Int>()
  for n in 1..=count { values.push(try @at(n).to_int()) }
  values
}

pub fn Table.at(self, n: Int) -> Number {
  require n >= 1
  claim result.value() == @value(n)

  // No value is made up.
  claim n <= @size() or @tail is not :unknown

  if n <= @size() { return @values.at(n - 1) }
  match @tail {
    :unknown => panic("a question past the table's end should have been refused")
    :zeros => Number(0)
    :repeats => @values.at((n - 1) % @size())
  }
}

// Returns the sum of the values at 1 to n.
pub fn Table.total(self, n: Int) -> Number {
  require n >= 0
  claim result.value() == @sum_to(n)
  claim n <= @size() or @tail is not :unknown

  proof sum_by_rounds(self, n)
  size = @size()
  if n <= size { return @total_within(n) }
  match @tail {
    :unknown => panic("a question past the table's end should have been refused")
    :zeros => @whole
    :repeats => @whole.mul(Number(n / size)).add(@total_within(n % size))
  }
}

inline fn Table.total_within(self, n: Int) -> Number {
  proved require 0 <= n <= @size()
  claim result.value() == total_to(@values.items(), n)

  kept = n >> @total_shift
  if kept << @total_shift == n { return @totals.at(kept) }
  @totals.at(kept).add(@values.sum(kept << @total_shift, n))
}
