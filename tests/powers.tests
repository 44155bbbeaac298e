import dirichlet { NoInverse, Number, PastTable }
import sim
import tasks
import ./samples { digit_sum }

test "a high power of a rule is quick singly, in bulk and in total" {
  f = dirichlet.from_rule(digit_sum).convolution_power(32_768)
  expect "{f.at(10_000)}" == "23069101448199387619851727466491158528"
  expect f.values(10_000)[9_999] == f.at(10_000)
  expect "{f.total(10_000)}" == "68421499450514645502250055406966806763995113667923969"
}

test "the exponent can be any Int from 0 up" {
  d = dirichlet.from_rule(digit_sum)
  expect "{d.convolution_power(1_000_000_000_000_000_000).values(4)}"
    == "[1, 2000000000000000000, 3000000000000000000, 2000000000000000002000000000000000000]"

  // A power of a power has more copies than an Int can count.
  most = Int.max_value()
  f = d.inverse().convolution_power(most).convolution_power(most)
  expect f.at(2) == Number(most).pow(2).mul(Number(-2))
}

test "a negative exponent panics" {
  sim.allow_panics(1)
  exponent = each(-1, Int.min_value())
  expect tasks.isolated(
    () => dirichlet.one().convolution_power(exponent).first
  ) fails tasks.StopReport { reason: :panic, .. }
}

test "a power has the shortcut when its function does" {
  triples = dirichlet.one().convolution_power(3)
  expect "{triples.values(8)}" == "[1, 3, 3, 6, 3, 9, 3, 10]" and triples.is_known_multiplicative()

  cube = dirichlet.from_table([-1, 2], then: :zeros).convolution_power(3)
  expect "{cube.values(8)}" == "[-1, 6, 0, -12, 0, 0, 0, 8]" and not cube.is_known_multiplicative()
}

test "no copies make the identity, with the shortcut, even if the first value is zero" {
  f = each(dirichlet.from_rule(digit_sum), dirichlet.exponential(0)).convolution_power(0)
  expect "{f.values(3)}" == "[1, 0, 0]" and f.first == Number(1)
  expect f.total(Int.max_value()) == Number(1) and f.is_known_multiplicative()
}

test "a power is known just as far as its table, even with no copies" {
  f = dirichlet.from_table([2, 1, 5]).convolution_power(each(0, 1, 2))
  expect f.values(3).size == 3
  expect f.at(4) fails PastTable { asked: 4, known_up_to: 3 }
  expect f.values(4) fails PastTable { asked: 4, known_up_to: 3 }
  expect f.total(4) fails PastTable { asked: 4, known_up_to: 3 }
}

test "a power has an inverse if its own first value is one or minus one" {
  t = dirichlet.from_table([2, 1, 5])
  expect "{t.convolution_power(0).values(3)}" == "[1, 0, 0]"
  expect "{t.convolution_power(0).inverse().values(3)}" == "[1, 0, 0]"
  expect t.convolution_power(2).inverse() fails NoInverse { first } and first == Number(4)
}

test "a table's power cancels against copies of its inverse" {
  t = dirichlet.from_table([-1, 2], then: :zeros)
  expect t.convolution_power(2)
    .convolve(t.inverse())
    .convolve(t.inverse())
    .is_known_multiplicative()
}

test "a product of powers that begin with zeros starts where their first values meet" {
  square = dirichlet.from_table([0, 0, 2], then: :zeros).convolution_power(2)
  cube = dirichlet.from_table([0, 5, 1], then: :zeros).convolution_power(3)
  f = square.convolve(cube)
  expect f.at(72) == Number(500) and f.at(108) == Number(300)
  expect f.total(71) == Number(0)

  kept = f.totals_at_quotients(200)
  expect "{[66, 100, 200].map(x => kept.total(x))}" == "[0, 500, 860]"
}

fn late_threes(n: Int) -> Number {
  Number(if n <= 1500 { 0 } else { 3 })
}

test "a rule's power is right where the rule has more zeros than `at` looks for" {
  f = dirichlet.from_rule(late_threes).convolution_power(2)
  expect "{[2_251_500, 2_253_001, 2_254_502].map(n => f.at(n))}" == "[0, 9, 18]"
  expect f.total(2_253_000) == Number(0) and f.total(2_254_502) == Number(27)
}
