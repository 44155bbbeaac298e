// The functions that all others are made from.

import ./number { Number }
import ./primes
import ./table { Table }

pub type Base =
  | identity
  | power(Size)       // n to this power.
  | squares           // 1 at the perfect squares, and 0 elsewhere.
  | exponential(Int)  // This number to the power n.
  | table(Frozen<Table>)
  | rule(fn(Int) -> Number)
  | prime_powers(fn(Int, Int) -> Number)  // The value at a prime to a power.

// Whether the value at 1 is 1, and the others are products of the values at prime powers. This goes
// by the kind of base alone, since no number of values can show that it's so for all the rest.
pub fn Base.is_multiplicative(self) -> Bool {
  match self {
    :identity | :power(_) | :squares | :prime_powers(_) => true
    :exponential(_) | :table(_) | :rule(_) => false
  }
}

pub fn Base.at(self, n: Int) -> Number {
  require n >= 1

  match self {
    :identity => Number(Int(n == 1))
    :power(exponent) => Number(n).pow(exponent)
    :squares => Number(Int(n.isqrt() * n.isqrt() == n))
    :exponential(ratio) => Number(ratio).pow(n)
    :table(table) => table.at(n)
    :rule(rule) => rule(n)
    :prime_powers(rule) => primes.multiply_over(n, part => rule(part.prime, part.exponent))
  }
}

// Returns the values at 1 to `count`.
pub fn Base.values(self, count: Size) -> List<Number> { List.filled_by(count, i => @at(i + 1)) }
