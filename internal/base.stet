// The functions that all others are made from.

import ./number { Number }
import ./primes
import ./sieve { Sieve }
import ./table { Table }

pub type Base =
  | identity
  | power(Size)       // n to this power.
  | squares           // 1 at the perfect squares, and 0 elsewhere.
  | exponential(Int)  // This number to the power n.
  | table(Frozen<Table>)
  | rule(fn(Int) -> Number)
  | prime_powers(fn(Int, Int) -> Number)  // The value at a prime to a power.

// Whether the value at 1 is 1, and the others are products of the values at prime powers. This goes
// by the kind of base alone, since no number of values can show that it's so for all the rest.
pub fn Base.is_multiplicative(self) -> Bool {
  match self {
    :identity | :power(_) | :squares | :prime_powers(_) => true
    :exponential(_) | :table(_) | :rule(_) => false
  }
}

pub fn Base.at(self, n: Int) -> Number {
  require n >= 1

  match self {
    :identity => Number(Int(n == 1))
    :power(exponent) => Number(n).pow(exponent)
    :squares => Number(Int(n.isqrt() * n.isqrt() == n))
    :exponential(ratio) => Number(ratio).pow(n)
    :table(table) => table.at(n)
    :rule(rule) => rule(n)
    :prime_powers(rule) => primes.multiply_over(n, part => rule(part.prime, part.exponent))
  }
}

// The same as `at`, but it doesn't have to find out that its argument is prime.
pub fn Base.at_prime(self, prime: Int) -> Number {
  match self {
    :squares => Number(0)
    :prime_powers(rule) => rule(prime, 1)
    else => @at(prime)
  }
}

// Returns the values at 1 to `count`.
pub fn Base.values(self, count: Size) -> List<Number> {
  var values = List<Number>()
  values.reserve(count)
  @each(count, value => values.push(value))
  values
}

// Calls `visit` with the values at 1 to `count`, in order.
fn Base.each(self, count: Int, visit: fn(Number)) {
  if self is :prime_powers(rule) {
    sieve = Sieve.new(count, part => {
      List.filled_by(part.exponent + 1, k => if k == 0 { Number(1) } else { rule(part.prime, k) })
    })

    sieve.each(prime => rule(prime, 1), visit)
  } else {
    for i in 0..count { visit(@at(i + 1)) }
  }
}
