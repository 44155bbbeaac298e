// The functions that all others are made from.

import ./number { Number }
import ./table { Table }

pub type Base = identity | table(Frozen<Table>)

pub fn Base.at(self, n: Int) -> Number {
  require n >= 1

  match self {
    :identity => Number(Int(n == 1))
    :table(table) => table.at(n)
  }
}

// Returns the values at 1 to `count`.
pub fn Base.values(self, count: Size) -> List<Number> { List.filled_by(count, i => @at(i + 1)) }
