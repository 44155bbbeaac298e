// Whole numbers of any size, which allocate nothing while they fit in 96 bits. Most values of most
// functions do, so a list of a million takes one allocation where big.Integer would take a million.

import big

// The middle case has a high and a low part, and takes no more room than the others.
type Form = small(Int) | wide(i32, u64) | large(Frozen<big.Integer>)

const wide_limit: i128 = 1 << 95

inline fn join(high: i32, low: u64) -> i128 { i128(high) * (1 << 64) + low }

// An exact whole number of any size.
pub type Number { form: Form }
  // Each number has just one form, so `==` compares values.
  claim if @form is :wide(high, low) { not Int.min_value() <= join(high, low) <= Int.max_value() }
  claim if @form is :large(n) { not -wide_limit <= n.value.value() < wide_limit }

pub Number is Equal

pub Number is Shown {
  fn text(self) -> Text {
    match @form {
      :small(n) => "{n}"
      :wide(high, low) => "{join(high, low)}"
      :large(n) => n.value.decimal()
    }
  }
}

// The number's value, for use in claims.
pub spec fn Number.value(self) -> Int {
  match @form {
    :small(n) => n
    :wide(high, low) => join(high, low)
    :large(n) => n.value.value()
  }
}

// The same for a list.
pub spec fn exact(numbers: [Number]) -> [Int] {
  claim result.size == numbers.size
  claim every i in 0..numbers.size { result[i] == numbers[i].value() }

  numbers.map(number => number.value())
}

pub fn Number.new(n: Int) -> Number {
  claim result.value() == n

  Number { form: :small(n) }
}

pub fn Number.from_integer(take n: big.Integer) -> Number {
  claim result.value() == (old n).value()

  if n.to_i128() is some(wide) and -wide_limit <= wide < wide_limit {
    return Number.from_i128(wide)
  }

  Number { form: :large(Frozen.of(n)) }
}

pub inline fn Number.from_i128(n: i128) -> Number {
  claim result.value() == n

  if Int.of(n) is some(small) {
    Number(small)
  } else if -wide_limit <= n < wide_limit {
    Number { form: :wide(i32(n >> 64), u64.wrap(n)) }
  } else {
    Number { form: :large(Frozen.of(big.Integer.from_i128(n))) }
  }
}

// Returns the number if it's of a size that allocates nothing.
inline fn Number.unboxed(self) -> i128? {
  claim if result is some(n) { n == @value() and -wide_limit <= n < wide_limit }

  match @form {
    :small(n) => i128(n)
    :wide(high, low) => join(high, low)
    :large(_) => none
  }
}

// Returns the number as an Int, or none if it doesn't fit.
pub fn Number.to_int(self) -> Int? {
  claim (result is not none) == (Int.min_value() <= @value() <= Int.max_value())
  claim if result is some(n) { n == @value() }

  if @form is :small(n) { n } else { none }
}

pub fn Number.to_integer(self) -> big.Integer {
  claim result.value() == @value()

  match @form {
    :small(n) => big.Integer.from_int(n)
    :wide(high, low) => big.Integer.from_i128(join(high, low))
    :large(n) => n.value
  }
}

pub fn Number.is_zero(self) -> Bool {
  claim result == (@value() == 0)

  @form is :small(0)
}

// Whether the number is 1 or -1, the only whole numbers whose reciprocals are whole.
pub fn Number.is_unit(self) -> Bool {
  claim result == (@value() == 1 or @value() == -1)

  @form is :small(1) | :small(-1)
}

pub inline fn Number.add(self, other: Number) -> Number {
  claim result.value() == @value() + other.value()

  if @form is :small(a) and other.form is :small(b) and a.checked_add(b) is some(sum) {
    return Number(sum)
  }

  large_sum(self, other)
}

pub inline fn Number.sub(self, other: Number) -> Number {
  claim result.value() == @value() - other.value()

  if @form is :small(a) and other.form is :small(b) and a.checked_sub(b) is some(difference) {
    return Number(difference)
  }

  large_difference(self, other)
}

pub inline fn Number.mul(self, other: Number) -> Number {
  claim result.value() == @value() * other.value()

  if @form is :small(a) and other.form is :small(b) and a.checked_mul(b) is some(product) {
    return Number(product)
  }

  large_product(self, other)
}

pub inline fn Number.neg(self) -> Number {
  claim result.value() == -@value()

  Number(0).sub(self)
}

// Returns this number to the power `exponent`. Anything to the power 0 is 1.
pub fn Number.pow(self, exponent: Int) -> Number {
  require exponent >= 0
  claim result.value() == @value().power(exponent)

  var power = Number(1)
  for bit in reverse 0..exponent.bit_width() {
    invariant power.value() == @value().power(exponent >> bit)

    spec half = exponent >> (bit + 1)
    prove exponent >> bit == 2 * half + ((exponent >> bit) & 1)
    proof power_of_sum(@value(), half, half)
    power = power.mul(power)
    if (exponent >> bit) & 1 == 1 { power = power.mul(self) }
  }

  power
}

// Returns the quotient, or none if `divisor` is zero or leaves a remainder.
pub fn Number.exact_div(self, divisor: Number) -> Number? {
  claim if result is some(quotient) { quotient.value() * divisor.value() == @value() }

  if @form is :small(n) and divisor.form is :small(d) and d > 0 {
    return if n % d == 0 { Number(n / d) } else { none }
  }

  if @unboxed() is some(n) and divisor.unboxed() is some(d) and d > 0 {
    return if n % d == 0 { Number.from_i128(n / d) } else { none }
  }

  division = try @to_integer().div_rem_truncated(divisor.to_integer())
  if division.remainder.is_zero() { Number.from_integer(division.quotient) } else { none }
}

// Adds up products, without allocating while they're of Ints and the sum fits in an i128.
pub type SumOfProducts { recent: i128, rest: Number }

pub spec fn SumOfProducts.value(self) -> Int { @recent + @rest.value() }

pub fn SumOfProducts.new() -> SumOfProducts {
  claim result.value() == 0

  SumOfProducts { recent: 0, rest: Number(0) }
}

pub inline fn SumOfProducts.add(edit self, a: Number, b: Number) {
  claim @value() == (old self).value() + a.value() * b.value()

  if a.form is :small(x) and b.form is :small(y) and @recent.checked_add(i128(x) * y) is some(sum) {
    @recent = sum
  } else {
    @add_large(a, b)
  }
}

pub inline fn SumOfProducts.add_wide(edit self, n: i128) {
  claim @value() == (old self).value() + n

  if @recent.checked_add(n) is some(sum) {
    @recent = sum
  } else {
    @rest = large_sum(@rest, Number.from_i128(n))
  }
}

fn SumOfProducts.add_large(edit self, a: Number, b: Number) {
  claim @value() == (old self).value() + a.value() * b.value()

  if a.unboxed() is some(x) and b.unboxed() is some(y) and x.checked_mul(y) is some(product) {
    @add_wide(product)
  } else {
    @rest = large_sum(@rest, large_product(a, b))
  }
}

pub inline fn SumOfProducts.total(self) -> Number {
  claim result.value() == @value()

  @rest.add(Number.from_i128(@recent))
}

fn large_sum(a: Number, b: Number) -> Number {
  claim result.value() == a.value() + b.value()

  if a.unboxed() is some(x) and b.unboxed() is some(y) { return Number.from_i128(x + y) }
  Number.from_integer(match (a.form, b.form) {
    (:small(x), :large(y)) | (:large(y), :small(x)) => y.value.add_int(x)
    (:large(x), :large(y)) => x.value.add(y.value)
    (:large(x), _) => x.value.add(b.to_integer())
    (_, :large(y)) => y.value.add(a.to_integer())
    else => a.to_integer().add(b.to_integer())
  })
}

fn large_difference(a: Number, b: Number) -> Number {
  claim result.value() == a.value() - b.value()

  if a.unboxed() is some(x) and b.unboxed() is some(y) { return Number.from_i128(x - y) }
  large_sum(a, large_product(b, Number(-1)))
}

fn large_product(a: Number, b: Number) -> Number {
  claim result.value() == a.value() * b.value()

  if a.form is :small(x) and b.form is :small(y) { return Number.from_i128(i128(x) * y) }
  if a.unboxed() is some(x) and b.unboxed() is some(y) and x.checked_mul(y) is some(product) {
    return Number.from_i128(product)
  }

  Number.from_integer(match (a.form, b.form) {
    (:small(x), :large(y)) | (:large(y), :small(x)) => y.value.mul_int(x)
    (:large(x), :large(y)) => x.value.mul(y.value)
    (:large(x), _) => x.value.mul(b.to_integer())
    (_, :large(y)) => y.value.mul(a.to_integer())
    else => a.to_integer().mul(b.to_integer())
  })
}

// Two numbers are equal exactly when their values are.
pub proof fn equal_by_value(a: Number, b: Number) {
  claim (a == b) == (a.value() == b.value())

  if a.form is :large(x) and b.form is :large(y) { x.value.equals_by_value(y.value) }
}
