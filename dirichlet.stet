// Number-theoretic functions as values under Dirichlet convolution.

pub module

part standard, by_quotients

import ./internal/base { Base }
import ./internal/column { Column }
import ./internal/definitions {
  Values, identity_of, is_prime, is_quotient_of, multiple_of, power_of, product_of, splits_at,
  terms_to, total_to, value_at,
}
import ./internal/laws
import ./internal/listing
import ./internal/multiples
import ./internal/number
import ./internal/operand { Totals }
import ./internal/primes
import ./internal/product { Product }
import ./internal/single_values
import ./internal/sums
import ./internal/table { Table }
import ./internal/totals
import ./internal/zeros { Places }

// An exact whole number of any size. `Number(5)` makes one, and `to_int` and `to_integer` convert
// it.
pub type Number = number.Number

// What follows a table's last value: `:unknown`, `:zeros`, or `:repeats` for the table again.
pub type Tail = table.Tail

// A function from 1, 2, 3, … to the whole numbers. It's a recipe, which is cheap to copy and to
// combine, and only does work when you ask for its values.
pub type Function {
  // The function is the constant times the product. They're kept apart, so that a constant never
  // changes how the product is worked out. A product or a power that's sure to be 0 everywhere gets
  // the constant 0, since its own might not fit. internal/zeros.stet explains that.
  constant: Number,
  product: Product,
  // The value at 1.
  pub readonly first: Number,
  // The last number at which the value is known, or none if it's known everywhere.
  pub readonly known_up_to: Int?,
}
  claim @first.value() == @constant.value() * @product.first_values(1)[0]
  claim @product.is_defined()

// A table has to give at least the value at 1.
pub data EmptyTable {}

EmptyTable is Shown {
  fn text(self) -> Text { "a table needs at least one value" }
}

// A function has values only at 1, 2, 3 and so on.
pub data NotPositive { asked: Int }

NotPositive is Shown {
  fn text(self) -> Text { "there's no value at {@asked}, since functions start at 1" }
}

// The answer would need a value that a table doesn't give.
pub data PastTable { asked: Int, known_up_to: Int }

PastTable is Shown {
  fn text(self) -> Text {
    "{@asked} is past the end of a table, which stops at {@known_up_to}"
  }
}

// The function's first value isn't 1 or -1, so no function with whole values is its inverse.
pub data NoInverse { first: Number }

NoInverse is Shown {
  fn text(self) -> Text {
    "there's no inverse, since the first value is {@first} and not 1 or -1"
  }
}

fn from_base(take base: Base) -> Function {
  proved require base is not :rough
  claim result.known_up_to is none
  claim every count: Size { result.first_values(count) == (old base).first_values(count) }

  first = base.at(1)
  Function { constant: Number(1), product: Product.of(base), first, known_up_to: none }
}

// Returns the function whose values at 1, 2, 3, … are `values`, followed by what `then` says.
pub fn from_table(values: [Int], then: Tail = :unknown) -> Function fails EmptyTable {
  claim fails == values.is_empty()
  claim if succeeds {
    every count: Size {
      every i in 0..count {
        result.first_values(count)[i] == table.value_in(values, then, i + 1)
      }
    }
  }

  claim if succeeds {
    result.first.value() == values[0] and not result.is_known_multiplicative()
  }

  claim if succeeds {
    every n: Int {
      result.is_known_at(n) == (n <= values.size or then is not :unknown)
    }
  }

  if values.is_empty() { fail EmptyTable {} }
  from_column(Column.filled_by(values.size, i => Number(values[i])), Number(values[0]), then)
}

// The same as `from_table`, for values of any size, such as those that `values` returns.
pub fn from_number_table(take values: List<Number>, then: Tail = :unknown) -> Function
    fails EmptyTable {
  claim fails == (old values).is_empty()
  claim if succeeds {
    every count: Size {
      every i in 0..count {
        result.first_values(count)[i] == table.value_in(number.exact(old values), then, i + 1)
      }
    }
  }

  claim if succeeds {
    result.first == (old values)[0] and not result.is_known_multiplicative()
  }

  claim if succeeds {
    every n: Int {
      result.is_known_at(n) == (n <= (old values).size or then is not :unknown)
    }
  }

  if values.is_empty() { fail EmptyTable {} }
  from_column(Column.filled_by(values.size, i => values[i]), values[0], then)
}

fn from_column(take values: Column, take first: Number, then: Tail) -> Function {
  require not values.cells.is_empty()
  proved require first.value() == values.items()[0]
  claim every count: Size {
    every i in 0..count {
      result.first_values(count)[i] == table.value_in((old values).items(), then, i + 1)
    }
  }

  known_up_to: Int? = if then is :unknown { values.cells.size } else { none }
  product = Product.of(:table(Frozen.of(Table.new(values, then))))
  Function { constant: Number(1), product, first, known_up_to }
}

// Returns the function whose value at n is `rule(n)`. The rule is a named function, which may have
// some of its arguments filled in, as in `digit_sum(_, 10)`.
pub fn from_rule(take rule: fn(Int) -> Number) -> Function {
  claim result.known_up_to is none
  claim not result.is_known_multiplicative()
  claim every count: Size {
    every i in 0..count { result.first_values(count)[i] == (old rule)(i + 1).value() }
  }

  from_base(:rule(Frozen.of(rule)))
}

// Returns the multiplicative function whose value at a prime to a power is `rule(prime, exponent)`.
// The exponent is at least 1. The value at 1 is 1, and any other is the product of the values at
// its prime powers.
pub fn from_prime_powers(take rule: fn(Int, Int) -> Number) -> Function {
  claim result.known_up_to is none
  claim result.is_known_multiplicative()
  claim every count: Size {
    result.first_values(count) == Base.prime_powers(Frozen.of(old rule)).first_values(count)
  }

  from_base(:prime_powers(Frozen.of(rule)))
}

// Returns the function whose value at n is `constant` times this one's. It takes this one's steps
// and one multiplication for each answer, and is known just as far. If the constant is 0, every
// answer comes at once.
pub fn Function.times(self, constant: Number) -> Function {
  claim every count: Size {
    result.first_values(count) == multiple_of(@first_values(count), constant.value())
  }

  claim result.first.value() == constant.value() * @first.value()
  claim result.known_up_to == @known_up_to
  claim if constant.value() == 1 { identical(result, self) }

  multiple = Function { ..self, constant: @constant.mul(constant), first: @first.mul(constant) }
  proof number.equal_by_value(multiple.constant, @constant)
  proof number.equal_by_value(multiple.first, @first)
  multiple
}

// Returns the Dirichlet product, whose value at n is the sum of `self(a) * other(b)` over every `a`
// and `b` with `a * b == n`. Rules never merge or cancel, so each copy of one costs its own work.
// For a high power, use `convolution_power`.
pub fn Function.convolve(self, other: Function) -> Function {
  claim every count: Size {
    result.first_values(count) == product_of(@first_values(count), other.first_values(count))
  } by {
    multiples.of_product(
      @product.first_values(count),
      @constant.value(),
      other.product.first_values(count),
      other.constant.value(),
    )
  }

  claim result.first.value() == @first.value() * other.first.value()
  claim every n: Int {
    result.is_known_at(n) == (@is_known_at(n) and other.is_known_at(n))
  }

  constant = @constant.mul(other.constant)
  product = @product.convolve(other.product)
  first = @first.mul(other.first)
  is_zero = zeros.is_sure_at(:everywhere, constant, product, first)
  Function {
    constant: if is_zero { Number(0) } else { constant },
    product,
    first,
    known_up_to: match (@known_up_to, other.known_up_to) {
      (some(a), some(b)) => min(a, b)
      (a, b) => a else b
    },
  }
}

// Returns the product of `exponent` copies of this function, whose values take about
// `log(exponent)` convolutions. With no copies it has the identity's values, but is still only
// known as far as this function is.
pub fn Function.convolution_power(self, exponent: Int) -> Function {
  require exponent >= 0
  claim every count: Size {
    result.first_values(count) == power_of(@first_values(count), exponent)
  } by {
    multiples.of_power(@product.first_values(count), @constant.value(), exponent)
  }

  claim result.first.value() == @first.value().power(exponent)
  claim result.known_up_to == @known_up_to
  claim result.is_known_multiplicative()
    == (exponent == 0
      or @is_known_multiplicative()
      or (exponent % 2 == 0 and @times(Number(-1)).is_known_multiplicative()))

  proof laws.first_is_raised(@first_values(1), exponent)
  proof multiples.of_power(@product.first_values(1), @constant.value(), exponent)
  proof multiples.power_is_one(@constant.value(), exponent)
  product = @product.convolution_power(exponent)
  first = @first.pow(exponent)
  is_zero = zeros.is_sure_at(:everywhere, @constant, product, first)
  constant = if is_zero { Number(0) } else { @constant.pow(exponent) }
  Function { ..self, constant, product, first }
}

// Returns the function whose product with this one is `identity()`.
pub fn Function.inverse(self) -> Function fails NoInverse {
  claim fails == (@first.value() != 1 and @first.value() != -1)
  claim if succeeds {
    every count: Size {
      product_of(@first_values(count), result.first_values(count)) == identity_of(count)
    }
  }

  claim if succeeds { result.first.value() * @first.value() == 1 }
  claim if succeeds { result.known_up_to == @known_up_to }
  claim if succeeds {
    result.is_known_multiplicative() == @is_known_multiplicative()
  }

  if not @first.is_unit() { fail NoInverse { first: @first } }

  // The constant divides the first value, so it's 1 or -1, and is its own inverse.
  product = @product.inverse()
  prove @constant.is_unit()
  proof laws.first_of_product(@product.first_values(1), product.first_values(1))
  prove every count: Size {
    product_of(@first_values(count), multiple_of(product.first_values(count), @constant.value()))
      == identity_of(count)
  } by {
    multiples.of_product(
      @product.first_values(count),
      @constant.value(),
      product.first_values(count),
      @constant.value(),
    )
  }

  Function { ..self, product }
}

// Whether the way that the function was built guarantees that its values at prime powers determine
// it. Only then is that shortcut used for the whole of it. A table or a plain rule gives no
// guarantee, whatever its values are. A multiple of such a function still gets the shortcut, but
// isn't multiplicative itself unless its constant is 1.
pub fn Function.is_known_multiplicative(self) -> Bool {
  @constant == Number(1) and @product.is_multiplicative()
}

// Returns the value at n. It only looks at n's divisors, so n may be as large as any Int.
pub fn Function.at(self, n: Int) -> Number fails NotPositive | PastTable {
  claim fails == (n < 1 or not @is_known_at(n))
  claim if succeeds and n == 1 { result == @first }
  claim if succeeds
      and (@constant.is_zero()
        or (primes.factors_are_primes() and not single_values.inverts_a_period(@product))) {
    result.value() == @first_values(n)[n - 1]
  }

  if n < 1 { fail NotPositive { asked: n } }
  @check_known(n)
  if @is_surely_zero(:divisors_of(n)) { return Number(0) }
  if n == 1 { @first } else { scaled(single_values.at(@product, n), @constant) }
}

// Returns the values at 1 to `count`, so item 0 is the value at 1.
pub fn Function.values(self, count: Size) -> List<Number> fails PastTable {
  claim fails == not @is_known_at(count)
  claim if succeeds { result.size == count }
  claim if succeeds and (@constant.is_zero() or listing.needs_no_sieve(@product)) {
    number.exact(result) == @first_values(count)
  }

  @check_known(count)
  if count == 0 or @is_surely_zero(:up_to(count)) { return List.filled(count, Number(0)) }
  listing.list(@product, count, @constant)
}

// Returns the sum of the values at 1 to n, which is 0 if n is less than 1.
//
// It takes about `n^(2/3)` steps and memory for `√n` numbers. A plain product of two tables, powers
// or `squares()`, such as `divisor_sum()`, takes `√n` steps and almost no memory. A function from a
// rule has no formula for its own totals, so it adds a pass over all n of its values, or over the
// primes if the rule is for prime powers.
pub fn Function.total(self, n: Int) -> Number fails PastTable {
  claim fails == (n >= 1 and not @is_known_at(n))
  claim if succeeds and (@constant.is_zero() or totals.is_proved_for(@product)) {
    result.value() == total_to(@first_values(n), n)
  }

  proof multiples.of_total(@product.first_values(n), @constant.value(), n)
  if n < 1 { return Number(0) }
  @check_known(n)
  if @is_surely_zero(:up_to(n)) { return Number(0) }
  scaled(totals.total(@product, n), @constant)
}

// Whether the way that it was made shows that its values at all of these places are 0.
inline fn Function.is_surely_zero(self, places: Places) -> Bool {
  claim if @constant.is_zero() { result }
  claim if result and places is :divisors_of(n) { value_at(@first_values(n), n) == 0 }
  claim if result and places is :up_to(n) {
    every x in 1..n + 1 { value_at(@first_values(n), x) == 0 }
  }

  zeros.is_sure_at(places, @constant, @product, @first)
}

// Multiplying a long answer by 1 would copy it.
inline fn scaled(take answer: Number, constant: Number) -> Number {
  claim result.value() == constant.value() * (old answer).value()

  if constant == Number(1) { answer } else { answer.mul(constant) }
}

fn Function.check_known(self, n: Int) fails PastTable {
  if @known_up_to is some(known_up_to) and n > known_up_to {
    fail PastTable { asked: n, known_up_to }
  }
}

// For claims: whether every table that the function was made from reaches n.
pub spec fn Function.is_known_at(self, n: Int) -> Bool {
  if @known_up_to is some(last) { n <= last } else { true }
}

// For claims: the values at 1 to `count`, by the definitions of the functions that this one was
// made from, and of a multiple, a product and an inverse.
pub spec fn Function.first_values(self, count: Int) -> [Int] {
  multiple_of(@product.first_values(count), @constant.value())
}

// A function combined with its inverse gives one at one and zero elsewhere.
pub proof fn inverse_gives_identity(f: Function, count: Size) {
  claim if f.inverse() returns inverse {
    if f.convolve(inverse) returns both { both.first_values(count) == identity_of(count) }
  }
}

// No copies make the identity, and each one more is what `convolve` would give.
pub proof fn power_is_repeated_product(f: Function, copies: Int, count: Size) {
  require 0 <= copies < Int.max_value()
  claim if f.convolution_power(0) returns empty { empty.first_values(count) == identity_of(count) }
  claim if f.convolution_power(copies) returns power
      and f.convolution_power(copies + 1) returns next {
    if power.convolve(f) returns both { next.first_values(count) == both.first_values(count) }
  }

  laws.next_power(f.first_values(count), copies)
}

// Whatever gets the shortcut really is determined by its values at prime powers.
pub proof fn shortcut_is_sound(f: Function, count: Size, prime: Int) {
  require f.is_known_multiplicative(), count >= 1, is_prime(prime)
  claim splits_at(f.first_values(count), prime)

  product.splits(f.product.factors, count, prime)
}

// A multiple gets the shortcut too, but only for its product, before the constant comes in.
pub proof fn shortcut_is_sound_for_multiples(f: Function, count: Size, prime: Int) {
  require f.product.is_multiplicative(), count >= 1, is_prime(prime)
  claim splits_at(f.product.first_values(count), prime)

  product.splits(f.product.factors, count, prime)
}

// Asking for more values doesn't change the earlier ones, so `at` and `values` mean one function.
pub proof fn earlier_values_stay(f: Function, count: Size, more: Size) {
  require count <= more
  claim f.first_values(count) == f.first_values(more)[..count]

  product.values_agree(f.product.factors, count, more)
}

// A multiple's single values and totals are exactly c times its function's, whichever way those are
// found.
pub proof fn answers_are_multiplied(f: Function, c: Number, n: Int) {
  claim if f.times(c) returns multiple and f.at(n) returns value {
    if multiple.at(n) returns found { found.value() == c.value() * value.value() }
  }

  claim if f.times(c) returns multiple and f.total(n) returns total {
    if multiple.total(n) returns found { found.value() == c.value() * total.value() }
  }
}
