// The functions that all others are made from.

import ./number { Number }
import ./power_sums { PowerSum }
import ./primes
import ./sieve { Sieve }
import ./table { Table }

pub type Base =
  | identity
  | power(Size)       // n to this power.
  | squares           // 1 at the perfect squares, and 0 elsewhere.
  | exponential(Int)  // This number to the power n.
  | table(Frozen<Table>)
  | rule(fn(Int) -> Number)
  | prime_powers(fn(Int, Int) -> Number)  // The value at a prime to a power.

// Whether the value at 1 is 1, and the others are products of the values at prime powers. This goes
// by the kind of base alone, since no number of values can show that it's so for all the rest.
pub fn Base.is_multiplicative(self) -> Bool {
  match self {
    :identity | :power(_) | :squares | :prime_powers(_) => true
    :exponential(_) | :table(_) | :rule(_) => false
  }
}

pub fn Base.at(self, n: Int) -> Number {
  require n >= 1

  match self {
    :identity => Number(Int(n == 1))
    :power(exponent) => Number(n).pow(exponent)
    :squares => Number(Int(n.isqrt() * n.isqrt() == n))
    :exponential(ratio) => Number(ratio).pow(n)
    :table(table) => table.at(n)
    :rule(rule) => rule(n)
    :prime_powers(rule) => primes.multiply_over(n, part => rule(part.prime, part.exponent))
  }
}

// The same as `at`, but it doesn't have to find out that its argument is prime.
pub fn Base.at_prime(self, prime: Int) -> Number {
  match self {
    :squares => Number(0)
    :prime_powers(rule) => rule(prime, 1)
    else => @at(prime)
  }
}

// Returns the values at 1 to `count`.
pub fn Base.values(self, count: Size) -> List<Number> {
  var values = List<Number>()
  values.reserve(count)
  @each(count, value => values.push(value))
  values
}

// Returns the totals up to `n / z`, for each z from `first` to `last`.
pub fn Base.totals(self, n: Int, first: Int, last: Int) -> List<Number> {
  require 1 <= first <= last + 1, last <= n

  limits = List.filled_by(last - first + 1, i => n / (first + i))
  match self {
    :identity => limits.map(_ => Number(1))
    :power(exponent) => {
      formula = PowerSum.new(exponent, n)
      limits.map(limit => formula.up_to(limit))
    }
    :squares => limits.map(limit => Number(limit.isqrt()))
    :exponential(ratio) => limits.map(limit => power_sums.geometric(Number(ratio), limit))
    :table(table) => limits.map(limit => table.total(limit))
    :rule(_) | :prime_powers(_) => @totals_by_adding(limits)
  }
}

// Returns the totals up to each of `limits`, which are largest first, in one pass over the values.
fn Base.totals_by_adding(self, limits: [Int]) -> List<Number> {
  largest = limits.first() else return []
  var totals = List.filled(limits.size, Number(0)), left = limits.size
  var sum = Number(0), done = 0
  @each(largest, value => {
    sum = sum.add(value)
    done += 1
    while left > 0 and limits[left - 1] == done {
      left -= 1
      totals[left] = sum
    }
  })

  totals
}

// Calls `visit` with the values at 1 to `count`, in order.
fn Base.each(self, count: Int, visit: fn(Number)) {
  if self is :prime_powers(rule) {
    sieve = Sieve.new(count, part => {
      List.filled_by(part.exponent + 1, k => if k == 0 { Number(1) } else { rule(part.prime, k) })
    })

    sieve.each(prime => rule(prime, 1), visit)
  } else {
    for i in 0..count { visit(@at(i + 1)) }
  }
}
