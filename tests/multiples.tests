import dirichlet { NoInverse, NotAQuotient, Number, PastTable }
import ./model
import ./samples { product }

test "the ways to write n as a sum of two squares are 4 times a sum over divisors" {
  set_time_limit(120s)
  ways =
    dirichlet.from_table([1, 0, -1, 0], then: :repeats).convolve(dirichlet.one()).times(Number(4))
  expect "{ways.values(10)}" == "[4, 4, 0, 4, 8, 0, 0, 4, 4, 8]"
  expect ways.total(100) == Number(316)
  expect ways.total(100_000_000_000_000) == Number(314_159_265_350_588)
}

test "an Eisenstein series has 240 times the sum of the divisors' cubes" {
  f = dirichlet.divisor_sum(3).times(Number(240))
  expect "{f.values(5)}" == "[240, 2160, 6720, 17520, 30240]"
  expect "{f.at(897_612_484_786_617_600)}"
    == "208626026344593180030086658656805897481744421255774208000"
}

test "multiples can be convolved and raised to a power" {
  twos = dirichlet.one().times(Number(2))
  expect "{twos.convolve(dirichlet.mobius().times(Number(3))).values(4)}" == "[6, 0, 0, 0]"
  expect "{twos.convolution_power(3).values(6)}" == "[8, 24, 24, 48, 24, 72]"
}

test "a multiple has an inverse if its own first value is one or minus one" {
  expect "{dirichlet.mobius().times(Number(-1)).inverse().values(4)}" == "[-1, -1, -1, -1]"
  constant = Number(each(0, 2, -2))
  expect dirichlet.mobius().times(constant).inverse() fails NoInverse { first }
    and first == constant
}

test "a multiple has sums over quotients and kept totals" {
  expect dirichlet.mobius().times(Number(4)).sum_over_quotients([4, 6], product) == Number(64)
  expect dirichlet.totient().times(Number(-3)).totals_at_quotients(100).total(33) == Number(-1032)
}

test "a constant may be of any size, and a multiple can be multiplied again" {
  huge = Number(10).pow(30)
  expect "{dirichlet.totient().times(huge).total(100)}" == "3044" + "0".repeat(30)
  f = dirichlet.from_table([2, 1, 5]).times(Number(3)).times(Number(-2))
  expect "{f.values(3)}" == "[-12, -6, -30]"
}

test "a multiple is known just as far as its table, even if the constant is 0" {
  f = dirichlet.from_table([2, 1, 5]).times(Number(each(0, 1, -7)))
  expect f.values(3).size == 3
  expect f.at(4) fails PastTable { asked: 4, known_up_to: 3 }
  expect f.values(4) fails PastTable { asked: 4, known_up_to: 3 }
  expect f.total(4) fails PastTable { asked: 4, known_up_to: 3 }
  expect f.totals_at_quotients(4) fails PastTable { asked: 4, known_up_to: 3 }
  expect f.sum_over_quotients([4, 6], product) fails PastTable { asked: 4, known_up_to: 3 }
}

test "a function is only known to be multiplicative if its constants multiply to 1" {
  f = dirichlet.totient()
  expect f.times(Number(1)).is_known_multiplicative()
  expect not f.times(Number(each(0, -1, 4))).is_known_multiplicative()

  negated = f.times(Number(-1))
  expect negated.times(Number(-1)).is_known_multiplicative()
  expect negated.convolve(negated).is_known_multiplicative()
  expect negated.convolution_power(Int.max_value() - 1).is_known_multiplicative()
  expect not negated.convolution_power(Int.max_value()).is_known_multiplicative()
  expect not dirichlet.from_table([-1, 2]).times(Number(-1)).is_known_multiplicative()
}

test "a table's multiple cancels against the table's inverse" {
  table = dirichlet.from_table([1, 2, -1], then: :repeats)
  expect table.times(Number(5)).convolve(table.inverse()).total(Int.max_value()) == Number(5)
}

test "a multiple's values are c times its function's, over several blocks" {
  count = 70_000
  inverse = dirichlet.from_table([-1, 2, 0, 5], then: :repeats).inverse()
  f = each(dirichlet.divisor_sum(3), inverse, inverse.convolve(dirichlet.totient()))
  constant = each(Number(-3), Number(Int.min_value()), Number(10).pow(30))
  expect model.from_numbers(f.times(constant).values(count))
    == model.times(model.from_numbers(f.values(count)), constant.to_integer())
}

test "0 times the totient is 0, however far out" {
  zero = dirichlet.totient().times(Number(0))
  expect "{zero.values(3)}" == "[0, 0, 0]"
  expect zero.at(Int.max_value()) == Number(0) and zero.total(Int.max_value()) == Number(0)
}

fn only_at_one(n: Int) -> Number {
  if n != 1 { panic("the rule shouldn't be called") }
  Number(1)
}

test "nothing that has a multiple by 0 in it calls a rule or a weight" {
  (rule, most) = (dirichlet.from_rule(only_at_one), Int.max_value())
  zero = rule.times(Number(0))
  f = each(
    zero,
    zero.times(Number(5)),
    zero.convolve(rule),
    dirichlet.exponential(3).convolve(zero),
    zero.convolution_power(most),
  )

  expect f.values(100) == List.filled(100, Number(0))
  expect f.at(most) == Number(0) and f.total(most) == Number(0)
  expect f.sum_over_quotients([most], q => only_at_one(-q[0])) == Number(0)

  kept = f.totals_at_quotients(most)
  expect kept.total(most / 3) == Number(0)
  expect kept.total(most - 1) fails NotAQuotient { .. }
}

test "no copies of a multiple make the identity, even if the constant is 0" {
  f = dirichlet.from_rule(only_at_one).times(Number(each(0, 3))).convolution_power(0)
  expect "{f.values(3)}" == "[1, 0, 0]" and f.is_known_multiplicative()
}

test "a multiple that's 0 at 1 can be raised to any power, as its function can" {
  f = dirichlet.from_table([0, 1, 5], then: :zeros).times(Number(3))
  var squared = f
  for _ in 0..100 { squared = squared.convolve(squared) }
  var raised = f
  for _ in 0..100 { raised = raised.convolution_power(62) }

  power = each(f.convolution_power(Int.max_value()), squared, raised)
  expect "{power.values(3)}" == "[0, 0, 0]" and power.at(1 << 62) == Number(0)
}

test "a power keeps its constant while it has a value at any Int that isn't 0" {
  // The k-th power of each of these tables is 0 below 2^k, and 1 there.
  f = dirichlet.from_table([0, 1], then: :zeros).times(Number(3))
  g = dirichlet.from_table([0, 1, 5], then: :zeros).times(Number(3))
  copies = each(0, 1, 31, 62)
  power = f.convolution_power(copies).convolve(g.convolution_power(62 - copies))
  expect power.at(1 << 62) == Number(3).pow(62)
  expect power.convolve(f).at(1 << 62) == Number(0)

  // Factors that aren't 0 at 1 don't count, however many there are.
  ones = dirichlet.one().convolution_power(100)
  expect f.convolve(ones).at(4) == Number(300)
}
