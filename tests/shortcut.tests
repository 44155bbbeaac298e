import dirichlet { Number }
import ./model
import ./samples { two }

test "the guarantee passes through products and inverses" {
  own = dirichlet.from_prime_powers(two)
  standard = [
    dirichlet.identity(),
    dirichlet.one(),
    dirichlet.power(5),
    dirichlet.squares(),
    dirichlet.mobius(),
    dirichlet.totient(),
    dirichlet.divisor_count(),
    dirichlet.divisor_sum(),
    dirichlet.liouville(),
    dirichlet.squarefree(),
  ]

  for f in standard {
    expect f.is_known_multiplicative() and f.convolve(own).inverse().is_known_multiplicative()
  }
}

test "a rule on prime powers gives a value everywhere" {
  // Two to the number of n's primes counts its divisors that are free of squares.
  own = dirichlet.from_prime_powers(two)
  expect own.values(500) == dirichlet.squarefree().convolve(dirichlet.one()).values(500)
  expect own.at(614_889_782_588_491_410) == Number(1 << 15)
}

test "a table that's multiplicative until its last value gets no shortcut" {
  almost = dirichlet.from_table(List.filled(209, 1) + [2].list())
  f = almost.convolve(dirichlet.one())
  expect not f.is_known_multiplicative() and not f.inverse().is_known_multiplicative()
  expect f.at(210) == Number(17) and f.values(210)[209] == Number(17)
}

fn always_one(_n: Int) -> Number { Number(1) }

test "values that happen to be multiplicative are no guarantee" {
  expect not dirichlet.from_table([1], then: each(dirichlet.Tail.all)).is_known_multiplicative()
  expect not dirichlet.from_rule(always_one).is_known_multiplicative()
  expect not dirichlet.exponential(1).is_known_multiplicative()
}

test "a table that's canceled by its inverse leaves the guarantee" {
  table = dirichlet.from_table([-1, 5, 6], then: :zeros)
  f = dirichlet.totient().convolve(table).convolve(table.inverse())
  expect f.is_known_multiplicative() and f.values(50) == dirichlet.totient().values(50)
}

fn prime_to_exponent_less_three(prime: Int, exponent: Int) -> Number {
  Number(prime).pow(exponent).sub(Number(3))
}

test "the sieve agrees with plain convolution and single values, over several blocks" {
  count = 40_000
  own = dirichlet.from_prime_powers(prime_to_exponent_less_three)
  f = each(own, dirichlet.divisor_sum(5), dirichlet.squarefree().convolve(own.inverse()))
  values = f.values(count)
  for n in 1..=count by 7 { expect values[n - 1] == f.at(n) }

  // This table is the identity, but it takes the guarantee away.
  plain = f.convolve(dirichlet.from_table([1], then: :zeros))
  expect not plain.is_known_multiplicative() and plain.values(count) == values
}

fn strict(prime: Int, exponent: Int) -> Number {
  if exponent < 1 or model.divisors(prime).size != 2 { panic("that isn't a prime power") }
  Number(exponent)
}

test "a rule is only asked about prime powers" {
  f = dirichlet.from_prime_powers(strict).convolve(each(dirichlet.one(), dirichlet.exponential(1)))
  count = each(1..50)
  expect f.values(count)[count - 1] == f.at(count)
}
