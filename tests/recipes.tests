// Builds functions by generated steps, in the package and in the model, and compares the two.

import big { Integer }
import dirichlet { Function, NoInverse, Number }
import ./model

const count = 72

type Exponent = Int where 0 <= it <= 12
type Copies = Int where 0 <= it <= 3
type Letters = Int where -2 <= it <= 2

type Start =
  | identity
  | one
  | power(Exponent)
  | squares
  | exponential(Letters)
  | table(Letters, List<Int>)
  | repeating(Letters, List<i8>)
  | rule(Letters)
  | rule_unequal_to_itself(Letters)
  | prime_powers(i8)
  | prime_powers_unequal_to_itself(i8)
  | lookalike(Lookalike)

// Picks one of several rules whose arguments are all `==`, and whose values differ past the first.
data Lookalike { is_for_prime_powers: Bool, is_negative: Bool, is_reversed: Bool }

// The small ones keep 0, 1 and -1 common, and the large ones go past what a Number holds inline.
type Constant = small(Letters) | large(i128)

type Step = multiply(Start) | divide(Start) | invert | square | raise(Copies) | times(Constant)

data Pair { real: Function, plain: List<Integer> }

// A rule that holds a NaN isn't `==` to itself.
const nan = 0.0 / 0.0

fn line(n: Int, first: Int, _held: F64) -> Number { Number(first + 3 * (n - 1)) }

fn at_prime_power(prime: Int, exponent: Int, shift: Int, _held: F64) -> Number {
  Number(prime * exponent + shift)
}

fn over_prime_powers(n: Int, shift: Int) -> Int {
  factors = model.prime_factors(n)
  var product = 1
  for prime in Set.of(factors) {
    product *= prime * factors.count(each => each == prime) + shift
  }

  product
}

fn pair(take real: Function, definition: fn(Int) -> Int) -> Pair {
  Pair { real, plain: model.integers(model.one_to(count).map(definition)) }
}

fn begin(start: Start) -> Pair {
  match start {
    :identity => Pair { real: dirichlet.identity(), plain: model.identity(count) }
    :one => pair(dirichlet.one(), _ => 1)
    :power(k) => Pair {
      real: dirichlet.power(k),
      plain: model.one_to(count).map(n => Integer.from_int(n).pow(k)),
    }
    :squares => pair(dirichlet.squares(), n => model.one_to(n).count(root => root * root == n))
    :exponential(letters) => Pair {
      real: dirichlet.exponential(letters),
      plain: model.one_to(count).map(n => Integer.from_int(letters).pow(n)),
    }
    :table(first, rest) => {
      values = [Int(first)].list() + rest
      pair(dirichlet.from_table(values, then: :zeros), n => values.get(n - 1) else 0)
    }
    :repeating(first, rest) => {
      values = [Int(first)].list() + rest.map(value => Int(value))
      pair(dirichlet.from_table(values, then: :repeats), n => values[(n - 1) % values.size])
    }
    :rule(first) => by_rule(first, held: 0.0)
    :rule_unequal_to_itself(first) => by_rule(first, held: nan)
    :prime_powers(shift) => by_prime_powers(shift, held: 0.0)
    :prime_powers_unequal_to_itself(shift) => by_prime_powers(shift, held: nan)
    :lookalike(lookalike) => by_lookalike(lookalike)
  }
}

fn by_rule(first: Int, held: F64) -> Pair {
  pair(dirichlet.from_rule(line(_, first, held)), n => first + 3 * (n - 1))
}

fn by_prime_powers(shift: Int, held: F64) -> Pair {
  real = dirichlet.from_prime_powers(at_prime_power(_, _, shift, held))
  pair(real, n => over_prime_powers(n, shift))
}

fn shift_from(zero: F64, items: Set<Int>) -> Int {
  if 1.0 / zero > 0.0 { items.keys()[0] } else { -items.keys()[0] }
}

fn lookalike_line(n: Int, zero: F64, items: Set<Int>) -> Number {
  Number(1 + shift_from(zero, items) * (n - 1))
}

fn lookalike_at_prime_power(prime: Int, exponent: Int, zero: F64, items: Set<Int>) -> Number {
  Number(prime * exponent + shift_from(zero, items))
}

fn by_lookalike(lookalike: Lookalike) -> Pair {
  (zero, sign) = if lookalike.is_negative { (-0.0, -1) } else { (0.0, 1) }
  order = if lookalike.is_reversed { [2, 1] } else { [1, 2] }
  shift = sign * order[0]
  if lookalike.is_for_prime_powers {
    real = dirichlet.from_prime_powers(lookalike_at_prime_power(_, _, zero, Set.of(order)))
    return pair(real, n => over_prime_powers(n, shift))
  }

  pair(dirichlet.from_rule(lookalike_line(_, zero, Set.of(order))), n => 1 + shift * (n - 1))
}

fn Pair.convolve(self, other: Pair) -> Pair {
  Pair { real: @real.convolve(other.real), plain: model.convolve(@plain, other.plain) }
}

fn Pair.convolution_power(self, copies: Int) -> Pair {
  var plain = model.identity(count)
  for _ in 0..copies { plain = model.convolve(plain, @plain) }
  Pair { real: @real.convolution_power(copies), plain }
}

fn Constant.integer(self) -> Integer {
  match self {
    :small(n) => Integer.from_int(n)
    :large(n) => Integer.from_i128(n)
  }
}

fn Pair.times(self, constant: Integer) -> Pair {
  Pair { real: @real.times(Number.from_integer(constant)), plain: model.times(@plain, constant) }
}

// If there's no inverse, this expects the refusal and returns the pair as it was.
fn Pair.try_inverse(self) -> Pair {
  if @plain[0].abs() == Integer.from_int(1) {
    return Pair { real: @real.inverse(), plain: model.inverse(@plain) }
  }

  expect @real.inverse() fails NoInverse { .. }
  self
}

// Each squaring doubles the length of the values, so the number of steps is fixed.
fn build(start: Start, steps: [Step?; 4]) -> Pair {
  var built = begin(start)
  for step in steps {
    built = match step else continue {
      :multiply(other) => built.convolve(begin(other))
      :divide(other) => built.convolve(begin(other).try_inverse())
      :invert => built.try_inverse()
      :square => built.convolve(built)
      :raise(copies) => built.convolution_power(copies)
      :times(constant) => built.times(constant.integer())
    }
  }

  built
}

test "values in bulk agree with the model" (start: Start, steps: [Step?; 4]) {
  built = build(start, steps)
  expect built.real.first.to_integer() == built.plain[0]
  for size in [0, 1, 2, 3, 4, 9, count] {
    expect model.from_numbers(built.real.values(size)) == built.plain[..size]
  }
}

test "single values agree with the model" (start: Start, steps: [Step?; 4]) {
  built = build(start, steps)
  for i, expected in built.plain { expect built.real.at(i + 1).to_integer() == expected }
}

test "what's said to be multiplicative is so in the model" (start: Start, steps: [Step?; 4]) {
  built = build(start, steps)
  if not built.real.is_known_multiplicative() { return }
  expect built.plain[0] == Integer.from_int(1)
  for a in 2..count {
    for b in 2..count / a + 1 {
      if a.gcd(b) == 1 {
        expect built.plain[a * b - 1] == built.plain[a - 1].mul(built.plain[b - 1])
      }
    }
  }
}

test "running totals agree with the model" (start: Start, steps: [Step?; 4]) {
  built = build(start, steps)
  var sum = Integer.from_int(0)
  for i, value in built.plain {
    sum = sum.add(value)
    expect built.real.total(i + 1).to_integer() == sum
  }
}

test "kept totals agree with the model" (start: Start, steps: [Step?; 4], size: u8) {
  built = build(start, steps)
  n = count - Int(size) % count
  kept = built.real.totals_at_quotients(n)
  for x in model.quotients(n) {
    expect kept.total(x).to_integer() == model.total(built.plain[..x])
  }
}

test "sums over quotients agree with the model" (
  start: Start,
  steps: [Step?; 4],
  size: u8,
  before: List<Int>,
  after: List<u8>,
) {
  built = build(start, steps)
  limits = before.map(limit => if limit < 0 { ~limit } else { limit }).filter(limit => limit > 0)
    + [count - Int(size) % count].list()
    + after.map(limit => Int(limit) + 1)
  expect built.real.sum_over_quotients(limits, model.weight).to_integer()
    == model.sum_over_quotients(built.plain, limits)
}

// Among all the other steps, two constants would seldom meet.
test "products, powers and inverses of multiples agree with the model" (
  starts: [Start; 2],
  constants: [Constant; 2],
  copies: Copies,
) {
  f = begin(starts[0]).times(constants[0].integer()).try_inverse()
  g = begin(starts[1]).times(constants[1].integer()).convolution_power(copies)
  built = f.convolve(g).try_inverse()
  expect built.real.first.to_integer() == built.plain[0]
  expect model.from_numbers(built.real.values(count)) == built.plain
  expect built.real.at(count).to_integer() == built.plain[count - 1]
  expect built.real.total(count).to_integer() == model.total(built.plain)
}

// Among all the other starts, two of these would seldom meet.
test "products and quotients of rules that are == agree with the model" (
  above: [Lookalike?; 3],
  below: [Lookalike?; 2],
) {
  var built = begin(:identity)
  for rule in above { built = built.convolve(by_lookalike(rule else continue)) }
  for rule in below {
    built = built.convolve(by_lookalike(rule else continue).try_inverse())
  }

  expect model.from_numbers(built.real.values(count)) == built.plain
  var sum = Integer.from_int(0)
  for i, value in built.plain {
    sum = sum.add(value)
    expect built.real.at(i + 1).to_integer() == value
  }

  expect built.real.total(count).to_integer() == sum
  rules = (above.list() + below.list()).filter_map(rule => rule)
  expect built.real.is_known_multiplicative() == rules.all(rule => rule.is_for_prime_powers)
}

// Makes a function whose values stay short enough to list by the thousand.
fn tame(start: Start) -> Function {
  begin(match start {
    :exponential(letters) => :exponential(letters.sign())
    :table(first, rest) => :table(first, rest.first_items(5).list())
    else => start
  }).real
}

// The model stops at 72, before the sieve has a pattern or a row of totals is taken in floats.
test "singly, in bulk and in total, the values agree further out" (
  above: [Start?; 3],
  below: [Start?; 2],
  extra: u16,
) {
  set_time_limit(120s)
  var f = dirichlet.identity()
  for start in above { f = f.convolve(tame(start else continue)) }
  for start in below {
    f = f.convolve(tame(start else continue).inverse() catch _ { continue })
  }

  n = 7300 + Int(extra) * 7919 % 3000
  values = f.values(n)
  for at in [n, n - 1, 5040, 6561, 7200, 7207] { expect f.at(at) == values[at - 1] }

  limits = [n + Int(extra), n]
  expect f.sum_over_quotients(limits, model.weight).to_integer()
    == model.sum_over_quotients(model.from_numbers(values), limits)

  kept = f.totals_at_quotients(n)
  var sum = Integer.from_int(0)
  for i, value in values {
    sum = sum.add(value.to_integer())
    if i + 1 == n or i + 1 == n / 3 { expect f.total(i + 1).to_integer() == sum }
    if n / (n / (i + 1)) == i + 1 { expect kept.total(i + 1).to_integer() == sum }
  }
}
