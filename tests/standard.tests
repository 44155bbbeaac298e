// Each standard function is built from others, so here it's compared with what it's meant to count.

import big { Integer }
import dirichlet { Function, NoInverse, Number }
import ./model

const count = 200

fn expect_values(function: Function, definition: fn(Int) -> Int) {
  expect function.values(count) == model.one_to(count).map(n => Number(definition(n)))
}

fn is_squarefree(n: Int) -> Bool { model.divisors(n).all(d => d == 1 or n % (d * d) != 0) }

fn sign_by_primes(n: Int) -> Int {
  if model.prime_factors(n).size % 2 == 0 { 1 } else { -1 }
}

test "the simplest functions" {
  expect_values(dirichlet.one(), _ => 1)
  expect_values(dirichlet.power(3), n => n * n * n)
  expect_values(dirichlet.squares(), n => model.one_to(n).count(root => root * root == n))
}

test "the functions of a number's primes" {
  expect_values(dirichlet.mobius(), n => if is_squarefree(n) { sign_by_primes(n) } else { 0 })
  expect_values(dirichlet.liouville(), sign_by_primes)
  expect_values(dirichlet.squarefree(), n => Int(is_squarefree(n)))
}

test "the totient counts coprime numbers" {
  expect_values(dirichlet.totient(), n => model.one_to(n).count(k => k.gcd(n) == 1))
}

test "the functions of a number's divisors" {
  expect_values(dirichlet.divisor_count(), n => model.divisors(n).size)
  expect_values(dirichlet.divisor_sum(), n => model.divisors(n).sum())
  expect_values(dirichlet.divisor_sum(2), n => model.divisors(n).sum(d => d * d))
}

test "an exponential outgrows an Int" {
  letters = each(-3, -1, 0, 1, 2, 26)
  expected = model.one_to(count).map(n => Integer.from_int(letters).pow(n))
  expect model.from_numbers(dirichlet.exponential(letters).values(count)) == expected
}

test "Möbius inversion counts the words that aren't a shorter word repeated" {
  words = dirichlet.exponential(2).convolve(dirichlet.mobius())
  expect "{words.values(8)}" == "[2, 2, 6, 12, 30, 54, 126, 240]"
  expect words.inverse() fails NoInverse { .. }
}

fn shifted(n: Int, shift: Int) -> Number { Number(n + shift) }

test "a rule gives a function, and rules with other arguments aren't mistaken for it" {
  f = dirichlet.from_rule(shifted(_, 0))
  g = dirichlet.from_rule(shifted(_, -2))
  expect_values(g, n => n - 2)
  expect f.convolve(g.inverse()).values(2) == [Number(-1), Number(-2)]
  expect f.convolve(f.inverse()).values(count) == dirichlet.identity().values(count)
}
