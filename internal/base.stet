// The functions that all others are made from.

part base_proofs

import ./column { Column }
import ./definitions { exponent_in, is_prime, least_divisor, rid_of, splits_at, total_to, value_at }
import ./divisibility
import ./formula { AtQuotients, Formula }
import ./number { Number }
import ./indexes
import ./power_sums
import ./primes { PrimePower, are_primes, factors_are_primes, multiplied }
import ./rough
import ./rules
import ./series
import ./table { Table }

// A rule holds the arguments that were filled in, which may be as large as any table. Bases are
// copied freely, so their copies share both.
type Rule = Frozen<fn(Int) -> Number>
type PrimePowerRule = Frozen<fn(Int, Int) -> Number>

pub type Base =
  | identity
  | power(Size)       // n to this power.
  | squares           // 1 at the perfect squares, and 0 elsewhere.
  | rough             // 1 where no small prime divides n, and 0 elsewhere.
  | exponential(Int)  // This number to the power n.
  | table(Frozen<Table>)
  | rule(Rule)
  | prime_powers(PrimePowerRule)  // The value at a prime to a power.

// These two call a caller's rule. A proof takes an optional to be none if the call would panic, so
// the definitions below mean something whatever rules a program has, and even if it has none.
fn Base.answer(self, n: Int) -> Number? {
  :rule(shared) = self else return none
  rule = shared.value
  rule(n)
}

fn Base.answer_at_power(self, prime: Int, exponent: Int) -> Number? {
  :prime_powers(shared) = self else return none
  rule = shared.value
  rule(prime, exponent)
}

// The definition of the value at n.
pub spec fn Base.value(self, n: Int) -> Int {
  if not 1 <= n <= Int.max_value() { return 0 }
  match self {
    :identity => Int(n == 1)
    :power(exponent) => n.power(exponent)
    :squares => Int(n.isqrt() * n.isqrt() == n)
    :rough => Int(n == 1 or least_divisor(n, 2) > rough.largest_prime)
    :exponential(ratio) => ratio.power(n)
    :table(table) => table.value.value(n)
    :rule(_) => if @answer(n) is some(answer) { answer.value() } else { 0 }
    :prime_powers(_) => @over_prime_powers(n)
  }
}

// Whether it has an inverse.
pub spec fn Base.is_unit(self) -> Bool {
  opaque

  claim result == (@value(1) == 1 or @value(1) == -1)

  @value(1) == 1 or @value(1) == -1
}

pub spec fn Base.over_prime_powers(self, n: Int) -> Int {
  decreases n

  if self is not :prime_powers(_) or not 2 <= n <= Int.max_value() { return 1 }
  prime = least_divisor(n, 2)
  answer = @answer_at_power(prime, exponent_in(n, prime)) else return 0
  answer.value() * @over_prime_powers(rid_of(n, prime))
}

pub spec fn Base.first_values(self, count: Int) -> [Int] {
  opaque

  claim result.size == max(count, 0)
  claim every i in 0..count { result[i] == @value(i + 1) }

  range_list(0, count).map(i => @value(i + 1))
}

// Whether it's a caller's rule, of either kind.
pub fn Base.is_rule(self) -> Bool { self is :rule(_) | :prime_powers(_) }

// Whether the two are sure to be one function. A rule matches nothing, since `==` can't tell some
// arguments apart, such as 0.0 and -0.0, and no number of values can show that two rules agree.
pub fn Base.matches(self, other: Base) -> Bool {
  claim if result { identical(self, other) }
  claim if self is not :rule(_) | :prime_powers(_) { result == (self == other) }

  not @is_rule() and self == other
}

// Whether the value at 1 is 1, and the others are products of the values at prime powers. This goes
// by the kind of base alone, since no number of values can show that it's so for all the rest.
pub fn Base.is_multiplicative(self) -> Bool {
  match self {
    :identity | :power(_) | :squares | :rough | :prime_powers(_) => true
    :exponential(_) | :table(_) | :rule(_) => false
  }
}

// Whether a value comes straight from its definition, with no need to know about primes.
pub spec fn Base.is_direct(self) -> Bool { self is not :rough | :prime_powers(_) }

// Whether `at` is claimed to find the value.
pub spec fn Base.is_found(self) -> Bool {
  @is_direct() or (self is :prime_powers(_) and factors_are_primes())
}

pub inline fn Base.at(self, n: Int) -> Number {
  require n >= 1
  claim if @is_found() { result.value() == @value(n) }
  claim if self is :prime_powers(_) and n == 1 { result.value() == 1 }

  match self {
    :identity => Number(Int(n == 1))
    :power(0) => Number(1)
    :power(1) => Number(n)
    :power(exponent) => Number(n).pow(exponent)
    :squares => Number(Int(n.isqrt() * n.isqrt() == n))
    :rough => Number(Int(rough.is_rough(n)))
    :exponential(ratio) => Number(ratio).pow(n)
    :table(table) => table.at(n)
    :rule(_) => @answer(n) else never
    :prime_powers(_) => @at_by_prime_powers(n)
  }
}

fn Base.at_by_prime_powers(self, n: Int) -> Number {
  proved require self is :prime_powers(_), n >= 1
  claim if n == 1 or factors_are_primes() { result.value() == @value(n) }

  parts = primes.factorize(n)
  var value = Number(1)
  for at, part in parts {
    invariant if are_primes(parts) { value.value() == @value(multiplied(parts[..at])) }

    proof if are_primes(parts) {
      indexes.next_part(parts, at)
      value_splits(self, multiplied(parts[..at + 1]), part.prime)
      divisibility.parts_of_power(part.prime, part.exponent)
    }

    value = value.mul(@answer_at_power(part.prime, part.exponent) else never)
  }

  value
}

// The same as `at`, but it doesn't have to find out that its argument is prime.
pub fn Base.at_prime(self, prime: Int) -> Number {
  claim if is_prime(prime) and self is not :rough { result.value() == @value(prime) }

  proof if is_prime(prime) { square_power(prime, 1) }

  match self {
    :squares => Number(0)
    :prime_powers(_) => @answer_at_power(prime, 1) else never
    else => @at(prime)
  }
}

// Returns how many bits longer each value is than the one before. Only an exponential's keep
// growing like that.
pub fn Base.growth(self) -> F64 {
  if self is :exponential(ratio) and ratio != 0 { F64(ratio).abs().log2() } else { 0.0 }
}

// Whether the totals up to n are best found by a formula, and not by a pass over all the values.
pub fn Base.has_total_formula(self, n: Int) -> Bool {
  match self {
    // It takes `exponent²` steps to make the formula, but they're far shorter than finding a power.
    // From 100 to 3,000, they measured about the same as adding up `16 * exponent` values.
    :power(exponent) => n >= 0 and exponent <= max(n.isqrt(), n / 16)
    :identity | :squares | :rough | :exponential(_) | :table(_) => true
    :rule(_) | :prime_powers(_) => false
  }
}

// The definition of the total up to n.
pub spec fn Base.sum_to(self, n: Int) -> Int {
  decreases n

  if n < 1 { 0 } else { @sum_to(n - 1) + @value(n) }
}

// Whether it has a formula for its totals that's proved. Those of the higher powers aren't.
pub spec fn Base.has_plain_total(self) -> Bool {
  self is :identity | :power(0) | :power(1) | :squares | :exponential(_) | :table(_)
}

// Returns the sum of the values at 1 to n.
pub fn Base.total(self, n: Int) -> Number {
  require n >= 1
  claim if @has_plain_total() { result.value() == @sum_to(n) }

  proof closed_form(self, n)
  if self is :identity { return Number(1) }
  if @has_total_formula(n) { Formula.new(self, n).total(n) } else { @totals(n, 1, 1).at(0) }
}

// Returns the totals up to `n / z`, for each z from `first` to `last`. It needs no value past
// those.
pub fn Base.totals(self, n: Int, first: Int, last: Int) -> Column {
  require 0 <= first - 1 <= last <= n
  claim result.cells.size == last - first + 1
  claim if @has_plain_total() {
    every z in first..last + 1 { result.items()[z - first] == @sum_to(n / z) }
  }

  (count, reach) = (last - first + 1, n / first)
  if @has_total_formula(reach) {
    return Column.from_source(count, AtQuotients { formula: Formula.new(self, reach), n, first })
  }

  totals = if self is :prime_powers(rule) {
    rules.prime_power_totals(rule.value, n, first, last)
  } else {
    @add_up(0, List.filled_by(count, i => n / (last - i)))
  }

  Column.filled_by(count, i => totals[count - 1 - i])
}

// Returns the sum of the values after `start` and up to each of `ends`, which are smallest first.
// It makes one pass over them.
pub fn Base.add_up(self, start: Int, ends: [Int]) -> List<Number> {
  // Going through `at` for each call would make a quick rule take half as long again.
  if self is :rule(rule) { return rules.in_one_pass(rule.value, start, ends) }
  rules.in_one_pass(n => @at(n), start, ends)
}
