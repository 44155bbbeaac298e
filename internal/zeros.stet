// Finds where a function is sure to be 0, so that a question there needn't be worked out.
//
// A function is 0 everywhere if its constant is. Otherwise it may *start late*: if two functions
// are 0 below a and b, their product is 0 below `a * b`. So each base's leading zeros are counted,
// and their starts are multiplied together. A function that's 0 at 1 has a k-th power that's 0
// below 2^k, which is past every Int from k = 63 on. That's what lets it be raised to any power,
// though the powers of its constant and of its other factors would outgrow memory.

part zeros_proofs

import ./base { Base }
import ./definitions { power_of, product_of, splits_up_to, value_at }
import ./divisibility
import ./number { Number }
import ./product { Factor, Product, values_of }

// The numbers whose values a question depends on. Each one's divisors are among them too.
pub type Places = everywhere | up_to(Positive) | divisors_of(Positive)

type Positive = Int where it >= 1

pub fn Places.last(self) -> Positive {
  match self {
    :everywhere => Int.max_value()
    :up_to(n) | :divisors_of(n) => n
  }
}

pub spec fn Places.has(self, n: Int) -> Bool {
  1 <= n <= @last() and if self is :divisors_of(whole) { whole % n == 0 } else { true }
}

// How far a rule may be asked about them, to count its zeros.
fn Places.rule_reach(self) -> Int {
  match self {
    // This is asked as a function is made, which has to be cheap.
    :everywhere => 1
    :up_to(n) => n
    // Any more trial divisions would take longer than factoring does.
    :divisors_of(_) => 1000
  }
}

// Whether the constant times the product is sure to be 0 at all of the places. `first` is its value
// at 1. With a constant of 0, no rule is called.
pub inline fn is_sure_at(
  places: Places,
  constant: Number,
  product: Product,
  first: Number,
) -> Bool {
  claim if first.is_zero() and constant.is_zero() { result }
  claim if result { first.is_zero() }
  claim if result and not constant.is_zero() { not product.is_multiplicative() }
  claim every count: Int {
    if result and not constant.is_zero() and product.is_defined() {
      is_zero_below(product.first_values(count), places.last() + 1, places)
    }
  }

  if not first.is_zero() { return false }
  if constant.is_zero() { return true }

  // One base by itself is just asked for its answer, which may be a single call of a rule.
  if places is not :everywhere and product.lone_base() is not none { return false }
  starts_past(product, places)
}

// Whether f is 0 at each of the places that's below `start`.
pub spec fn is_zero_below(f: [Int], start: Int, places: Places) -> Bool {
  every n in 1..start { not places.has(n) or value_at(f, n) == 0 }
}

// Whether the product starts after the last of the places.
fn starts_past(product: Product, places: Places) -> Bool {
  claim if result { not product.is_multiplicative() }
  claim every count: Int {
    if result and product.is_defined() {
      is_zero_below(product.first_values(count), places.last() + 1, places)
    }
  }

  var start = Number(1), is_past = false
  for at, factor in product.factors {
    invariant start.value() >= 1 and is_past == (start.value() > places.last())

    // The factors so far have a product that's 0 below `start`.
    invariant every count: Int {
      if product.is_defined() {
        is_zero_below(values_of(product.factors[..at], count), start.value(), places)
      }
    }

    next = if is_past { Number(1) } else { start_of_factor(factor, places) }
    prove every count: Int {
      if product.is_defined() {
        is_zero_below(
          values_of(product.factors[..at + 1], count),
          start.value() * next.value(),
          places,
        )
      }
    } by {
      starts_multiply(
        values_of(product.factors[..at], count),
        start.value(),
        factor.first_values(count),
        next.value(),
        places,
      )
    }

    start = start.mul(next)
    is_past = start.to_int() is not some(small) or small > places.last()
  }

  is_past
}

// Returns a number below which the factor is 0 at the places. Once that's past them all, it looks
// no further.
fn start_of_factor(factor: Factor, places: Places) -> Number {
  claim result.value() >= 1
  claim if factor.base.is_multiplicative() { result.value() == 1 }
  claim every count: Int {
    if factor.is_defined() {
      is_zero_below(factor.first_values(count), result.value(), places)
    }
  }

  // 2^63 is past every Int, so more copies would add nothing.
  copies = (factor.exponent.to_int() else 63).clamp(0, 63)

  // With zeros up to this root of the last place, the copies are 0 at them all. For a single copy,
  // it stops at the square root, so that the search never takes long beside the question itself.
  root = (1 << places.last().bit_width().ceil_div(max(copies, 2))) - 1
  zeros = leading_zeros(factor.base, places, min(root, places.rule_reach()))
  if zeros == 0 { return Number(1) }
  prove every count: Int {
    if factor.is_defined() {
      is_zero_below(factor.first_values(count), (zeros + 1).power(copies), places)
    }
  } by {
    start_is_raised(factor.base.first_values(count), zeros + 1, factor.exponent.value(), places)
    power_grows_with_exponent(zeros + 1, copies, factor.exponent.value())
  }

  Number(zeros).add(Number(1)).pow(copies)
}

// Returns a number up to which the base is 0 at the places. A rule is only asked up to `reach`.
fn leading_zeros(base: Base, places: Places, reach: Int) -> Int {
  claim result >= 0 and every n in 1..result + 1 { not places.has(n) or base.value(n) == 0 }
  claim if base.is_multiplicative() { result == 0 }

  match base {
    :table(table) => table.leading_zeros
    :exponential(0) => Int.max_value()
    :rule(_) => {
      for n in 1..=reach {
        if places is :divisors_of(whole) and whole % n != 0 { continue }
        if not base.at(n).is_zero() { return n - 1 }
      }

      max(reach, 0)
    }
    else => 0
  }
}
