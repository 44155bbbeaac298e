// The functions that all others are made from.

import ./number { Number }
import ./table { Table }

pub type Base =
  | identity
  | power(Size)       // n to this power.
  | squares           // 1 at the perfect squares, and 0 elsewhere.
  | exponential(Int)  // This number to the power n.
  | table(Frozen<Table>)
  | rule(fn(Int) -> Number)

pub fn Base.at(self, n: Int) -> Number {
  require n >= 1

  match self {
    :identity => Number(Int(n == 1))
    :power(exponent) => Number(n).pow(exponent)
    :squares => Number(Int(n.isqrt() * n.isqrt() == n))
    :exponential(ratio) => Number(ratio).pow(n)
    :table(table) => table.at(n)
    :rule(rule) => rule(n)
  }
}

// Returns the values at 1 to `count`.
pub fn Base.values(self, count: Size) -> List<Number> { List.filled_by(count, i => @at(i + 1)) }
