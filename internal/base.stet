// The functions that all others are made from.

import ./number { Number, SumOfProducts }
import ./power_sums { PowerSum }
import ./primes
import ./rules
import ./table { Table }

// How many totals `sum_of_rows` holds at once.
const batch_size = 4096

pub type Base =
  | identity
  | power(Size)       // n to this power.
  | squares           // 1 at the perfect squares, and 0 elsewhere.
  | exponential(Int)  // This number to the power n.
  | table(Frozen<Table>)
  | rule(fn(Int) -> Number)
  | prime_powers(fn(Int, Int) -> Number)  // The value at a prime to a power.

// Whether the value at 1 is 1, and the others are products of the values at prime powers. This goes
// by the kind of base alone, since no number of values can show that it's so for all the rest.
pub fn Base.is_multiplicative(self) -> Bool {
  match self {
    :identity | :power(_) | :squares | :prime_powers(_) => true
    :exponential(_) | :table(_) | :rule(_) => false
  }
}

pub fn Base.at(self, n: Int) -> Number {
  require n >= 1

  match self {
    :identity => Number(Int(n == 1))
    :power(exponent) => Number(n).pow(exponent)
    :squares => Number(Int(n.isqrt() * n.isqrt() == n))
    :exponential(ratio) => Number(ratio).pow(n)
    :table(table) => table.at(n)
    :rule(rule) => rule(n)
    :prime_powers(rule) => primes.multiply_over(n, part => rule(part.prime, part.exponent))
  }
}

// The same as `at`, but it doesn't have to find out that its argument is prime.
pub fn Base.at_prime(self, prime: Int) -> Number {
  match self {
    :squares => Number(0)
    :prime_powers(rule) => rule(prime, 1)
    else => @at(prime)
  }
}

// Whether `totals` can answer without a pass over all the values.
pub fn Base.has_total_formula(self) -> Bool {
  match self {
    :identity | :power(_) | :squares | :exponential(_) | :table(_) => true
    :rule(_) | :prime_powers(_) => false
  }
}

// Returns the sum of the values at 1 to n.
pub fn Base.total(self, n: Int) -> Number {
  require n >= 1

  @totals(n, 1, 1)[0]
}

// Returns the totals up to `n / z`, for each z from `first` to `last`.
pub fn Base.totals(self, n: Int, first: Int, last: Int) -> List<Number> {
  require 1 <= first <= last + 1, last <= n

  limits = List.filled_by(last - first + 1, i => n / (first + i))
  match self {
    :identity => limits.map(_ => Number(1))
    // Here it would take longer to make the formula than to add the powers up.
    :power(exponent) if exponent > n.isqrt() => @totals_by_adding(limits)
    :power(exponent) => {
      formula = PowerSum.new(exponent)
      limits.map(limit => formula.up_to(limit))
    }
    :squares => limits.map(limit => Number(limit.isqrt()))
    :exponential(ratio) => limits.map(limit => power_sums.geometric(Number(ratio), limit))
    :table(table) => limits.map(limit => table.total(limit))
    :rule(rule) => rules.totals(rule, n, last)[first - 1..]
    :prime_powers(rule) => rules.prime_power_totals(rule, n, last)[first - 1..]
  }
}

// Returns the totals up to each of `limits`, which are largest first, in one pass over the values.
fn Base.totals_by_adding(self, limits: [Int]) -> List<Number> {
  largest = limits.first() else return []
  var totals = List.filled(limits.size, Number(0)), left = limits.size
  var sum = Number(0)
  for done in 1..=largest {
    sum = sum.add(@at(done))
    while left > 0 and limits[left - 1] == done {
      left -= 1
      totals[left] = sum
    }
  }

  totals
}

// Returns the total up to n of the product of two bases, by Dirichlet's hyperbola method. With
// formulas for their totals, it takes about `√n` steps and keeps only a batch of them at a time.
pub fn total_of_product(f: Base, g: Base, n: Int) -> Number {
  require n >= 1

  // In each pair whose product is at most n, one number or both are at most the root.
  root = n.isqrt()
  f_small = sum_of_rows(f, g, n, root)
  g_small = if f == g { f_small } else { sum_of_rows(g, f, n, root) }
  f_small.add(g_small).sub(f.total(root).mul(g.total(root)))
}

// Returns the sum of `f(x) * g(y)` where `x * y <= n` and x is at most `rows`.
fn sum_of_rows(f: Base, g: Base, n: Int, rows: Int) -> Number {
  var sum = SumOfProducts.new()
  for first in 1..rows + 1 by batch_size {
    for i, total in g.totals(n, first, min(first + batch_size - 1, rows)) {
      sum.add(f.at(first + i), total)
    }
  }

  sum.total()
}
