// A base whose totals have a formula, made ready to be asked for a great many of them.

import ./base { Base }
import ./column { Source }
import ./number { Number }
import ./power_sums { PowerSum }
import ./rough

// Vector code takes a step for each place in a period, so it's only for short ones.
const longest_period = 32
const largest_in_period = 1 << 10

pub type Formula {
  pub readonly base: Base,
  pub readonly power_sum: PowerSum?,
  // If the function repeats a few small values, these are they.
  pub readonly period: List<Int>?,
}
  claim if @power_sum is some(sum) { @base is :power(exponent) and exponent == sum.exponent }

// The totals that are asked for will go up to `limit`.
pub fn Formula.new(take base: Base, limit: Int) -> Formula {
  require base.has_total_formula(limit)
  claim identical(result.base, old base)

  power_sum: PowerSum? = if base is :power(exponent) { PowerSum.new(exponent) } else { none }
  period = short_period(base)
  Formula { base, power_sum, period }
}

fn short_period(base: Base) -> List<Int>? {
  if base is :power(0) { return [1].list() }
  :table(table) = base else return none
  period = try table.period()
  if period > longest_period { return none }
  values = try table.first_ints(period)
  if values.all(value => -largest_in_period <= value <= largest_in_period) { values } else { none }
}

// Returns the sum of the values at 1 to n.
pub inline fn Formula.total(self, n: Int) -> Number {
  require n >= 0
  claim if @base.has_plain_total() { result.value() == @base.sum_to(n) }

  proof base.closed_form(@base, n)

  if @power_sum is some(power_sum) { return power_sum.up_to(n) }
  match @base {
    :identity => Number(Int(n >= 1))
    :squares => Number(n.isqrt())
    :rough => Number(rough.count_to(n))
    :exponential(ratio) => power_sums.geometric(Number(ratio), n)
    :table(table) => table.total(n)
    :power(_) | :rule(_) | :prime_powers(_) => panic("that has no formula of this kind")
  }
}

// Gives the totals up to `n / first`, `n / (first + 1)` and so on.
pub data AtQuotients { formula: Formula, n: Int, first: Int } where first >= 1

pub AtQuotients is Source {
  fn produce(self, start: Int, size: Int, emit: fn(Int, Number)) {
    for i in 0..size { emit(i, @formula.total(@n / (@first + start + i))) }
  }

  spec fn may_give(self, i: Int, item: Int) -> Bool {
    i < 0 or not @formula.base.has_plain_total() or item == @formula.base.sum_to(@n / (@first + i))
  }
}
