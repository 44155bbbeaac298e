import dirichlet { Function, Number, PastTable }
import ./model
import ./samples { last_digit }

test "totals agree with published values" {
  n = 100_000_000
  expect dirichlet.mobius().total(n) == Number(1928)
  expect dirichlet.totient().total(n) == Number(3_039_635_516_365_908)
  expect dirichlet.divisor_count().total(n) == Number(1_857_511_568)
  expect dirichlet.squarefree().total(n) == Number(60_792_694)
  expect dirichlet.liouville().total(n) == Number(-3884)
}

test "the totient's total counts coprime pairs" {
  n = each(1..40)
  pairs = model.one_to(n).sum(a => model.one_to(n).count(b => a.gcd(b) == 1))
  expect dirichlet.totient().total(n).mul(Number(2)).sub(Number(1)) == Number(pairs)
}

test "a repeating table counts the points in a circle" {
  quarter = dirichlet.from_table([1, 0, -1, 0], then: :repeats).convolve(dirichlet.one())
  expect quarter.total(1000 * 1000) == Number((3_141_549 - 1) / 4)
}

fn prime_less_exponent(prime: Int, exponent: Int) -> Number { Number(prime - exponent) }

fn examples() -> List<Function> {
  [
    dirichlet.divisor_sum(7),
    dirichlet.totient().convolve(dirichlet.divisor_sum(2).inverse()),
    dirichlet.from_rule(last_digit),
    dirichlet.from_rule(last_digit).inverse(),
    dirichlet.from_prime_powers(prime_less_exponent).convolve(dirichlet.one()),
    dirichlet.exponential(-1).convolve(dirichlet.squares()),
  ]
}

test "a total is the sum of the values in bulk" {
  f = examples()[each(0..6)]
  n = 50_000
  var sum = Number(0)
  for value in f.values(n) { sum = sum.add(value) }
  expect f.total(n) == sum
}

test "a total of nothing is zero, and one past a table is refused" {
  f = dirichlet.from_table([1, 2, 3]).inverse()
  expect f.total(each(0, -1, Int.min_value())) == Number(0)
  expect f.total(3) == Number(-4)
  expect f.total(4) fails PastTable { asked: 4, known_up_to: 3 }
}

test "a function with a formula has a total up to the largest Int" {
  n = Int.max_value()
  expect dirichlet.one().total(n) == Number(n)
  expect dirichlet.power(1).total(n) == Number(n).mul(Number(1 << 62))
  expect dirichlet.squares().total(n) == Number(3_037_000_499)
  expect dirichlet.exponential(-1).total(n) == Number(-1)
  expect dirichlet.from_table([5, -2], then: :repeats).total(n)
    == Number(1 << 62).mul(Number(3)).add(Number(2))
  expect dirichlet.totient().convolve(dirichlet.totient().inverse()).total(n) == Number(1)
}

test "a product of two formulas agrees with the general method, on both sides of a batch's end" {
  n = each(4096, 4097) * 4096 + each(-1, 4097)
  f = each(dirichlet.divisor_count(), dirichlet.divisor_sum(2))

  // This table is the identity, but it makes a third factor.
  expect f.total(n) == f.convolve(dirichlet.from_table([1], then: :zeros)).total(n)
}

test "a short total of a huge power doesn't wait for a formula" {
  expect dirichlet.power(1 << 50).total(1) == Number(1)
  expect dirichlet.divisor_sum(100_000).total(2) == Number(2).pow(100_000).add(Number(2))
}

// A reading that's missing is a NaN, and counts as low.
fn is_high(n: Int, readings: List<F64>) -> Number {
  Number(Int(readings[(n - 1) % readings.size] > 0.5))
}

test "a rule whose arguments hold a NaN has a total in a product" {
  f = dirichlet.from_rule(is_high(_, [1.0, 0.0 / 0.0, 0.7].list())).convolve(dirichlet.one())
  n = each(48, 49, 1000)
  expect f.total(n) == Number(model.one_to(n).filter(d => d % 3 != 2).sum(d => n / d))
}

test "a high power's total up to millions doesn't add up every value" {
  // By Fermat's theorem, x^2002 is 1 more than a multiple of the prime 2003, unless that divides x.
  (n, prime) = (4_000_000, 2003)
  rest = dirichlet.power(prime - 1).total(n).sub(Number(n - n / prime))
  expect rest.exact_div(Number(prime)) is not none
}

test "a high power's total is quick in a product too, with the exponent past the root of n" {
  // Modulo this prime, the power repeats.
  prime = 1499
  power = dirichlet.power(prime - 1)
  remainders = dirichlet.from_table(List.filled(prime - 1, 1) + [0].list(), then: :repeats)
  other = each(
    dirichlet.from_table([1, -1], then: :zeros),
    dirichlet.squares(),
    dirichlet.one(),
    dirichlet.mobius(),
  )

  n = 2_000_000
  gap = power.convolve(other).total(n).sub(remainders.convolve(other).total(n))
  expect gap.exact_div(Number(prime)) is not none
}
