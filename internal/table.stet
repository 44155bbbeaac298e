// Functions that are given by a list of their first values.

import ./bulk
import ./number { Number }

// What follows a table's last value.
pub type Tail = unknown | zeros | repeats

// Item n of `totals` is the sum of the first n values.
pub type Table { values: List<Number>, totals: List<Number>, tail: Tail }
  where not values.is_empty(), totals.size == values.size + 1

pub fn Table.new(take values: List<Number>, tail: Tail) -> Table {
  require not values.is_empty()

  totals = bulk.running_totals(values)
  Table { values, totals, tail }
}

// Returns the last number at which the value is known, or none if it's known everywhere.
pub fn Table.known_up_to(self) -> Int? {
  if @tail is :unknown { @values.size } else { none }
}

// Returns the table's length, if it repeats.
pub fn Table.period(self) -> Int? {
  if @tail is :repeats { @values.size } else { none }
}

// Returns the values at 1 to `count`, if they all fit in Ints.
pub fn Table.first_ints(self, count: Size) -> List<Int>? {
  var values = List<Int>()
  for n in 1..=count { values.push(try @at(n).to_int()) }
  values
}

pub fn Table.at(self, n: Int) -> Number {
  require n >= 1

  if n <= @values.size { return @values[n - 1] }
  match @tail {
    :unknown => panic("a question past the table's end should have been refused")
    :zeros => Number(0)
    :repeats => @values[(n - 1) % @values.size]
  }
}

// Returns the sum of the values at 1 to n.
pub fn Table.total(self, n: Int) -> Number {
  require n >= 0

  size = @values.size
  if n <= size { return @totals[n] }
  match @tail {
    :unknown => panic("a question past the table's end should have been refused")
    :zeros => @totals[size]
    :repeats => @totals[size].mul(Number(n / size)).add(@totals[n % size])
  }
}
