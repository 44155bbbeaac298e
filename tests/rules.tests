// Rules whose arguments are `==` can still differ, so a product can't go by that.

import dirichlet { Function, Number }
import ./samples { digit_sum }

fn item(n: Int, items: Set<Int>) -> Number { Number(items.keys().get(n - 1) else 0) }

fn items_of(items: [Int]) -> Function { dirichlet.from_rule(item(_, Set.of(items))) }

test "rules that hold a Set in different orders have their own product" {
  (f, g) = (items_of([1, 2, 3]), items_of([1, 3, 2]))
  expect "{f.values(4)} {g.values(4)}" == "[1, 2, 3, 0] [1, 3, 2, 0]"

  product = f.convolve(g)
  expect "{product.values(4)}" == "[1, 5, 5, 6]"
  expect product.at(6) == Number(13) and product.total(4) == Number(17)
}

test "one such rule doesn't cancel the other" {
  quotient = items_of([1, 2, 3]).convolve(items_of([1, 3, 2]).inverse())
  expect "{quotient.values(4)}" == "[1, -1, 1, 3]"
  expect not quotient.is_known_multiplicative()
}

fn item_at_exponent(_prime: Int, exponent: Int, items: Set<Int>) -> Number { item(exponent, items) }

test "prime-power rules that hold a Set in different orders have their own product" {
  f = dirichlet.from_prime_powers(item_at_exponent(_, _, Set.of([2, 3])))
  g = dirichlet.from_prime_powers(item_at_exponent(_, _, Set.of([3, 2])))
  expect "{f.convolve(g).values(6)}" == "[1, 5, 5, 11, 5, 25]"
  expect f.convolve(g).is_known_multiplicative()
}

fn signed_like(n: Int, zero: F64) -> Number {
  Number(if n == 1 or 1.0 / zero > 0.0 { n } else { -n })
}

test "rules that hold 0.0 and -0.0 have their own product" {
  (f, g) = (dirichlet.from_rule(signed_like(_, 0.0)), dirichlet.from_rule(signed_like(_, -0.0)))
  expect "{f.convolve(g).values(6)}" == "[1, 0, 0, -4, 0, -12]"
}

fn by_sign_of(n: Int, zero: F64) -> Number {
  Number(if 1.0 / zero > 0.0 { n + 1 } else { n })
}

test "rules that hold 0.0 and -0.0 and differ at 1 have their own product and quotient" {
  (f, g) = (dirichlet.from_rule(by_sign_of(_, 0.0)), dirichlet.from_rule(by_sign_of(_, -0.0)))
  expect "{f.convolve(g).values(2)}" == "[2, 7]"
  expect "{f.convolve(g.inverse()).values(2)}" == "[2, -1]"
}

fn item_far_out(n: Int, items: Set<Int>) -> Number {
  if n == 1_000_003 { item(1, items) } else { Number(Int(n == 1)) }
}

test "rules that only differ far out have their own product" {
  f = dirichlet.from_rule(item_far_out(_, Set.of([2, 3])))
  g = dirichlet.from_rule(item_far_out(_, Set.of([3, 2])))
  expect f.convolve(g).at(1_000_003) == Number(5)
}

test "a rule can be combined with itself and with its inverse, but doesn't cancel" {
  d = dirichlet.from_rule(digit_sum)
  expect "{d.convolve(d).values(6)}" == "[1, 4, 6, 12, 10, 24]"

  both = d.convolve(d.inverse())
  expect "{both.values(6)}" == "[1, 0, 0, 0, 0, 0]"
  expect both.at(720_720) == Number(0) and both.total(100_000) == Number(1)
  expect not both.is_known_multiplicative()
}

test "a prime-power rule times its inverse is the identity, and keeps the shortcut" {
  f = dirichlet.from_prime_powers(item_at_exponent(_, _, Set.of([2, 3])))
  both = f.convolve(f.inverse())
  expect both.values(10_000) == dirichlet.identity().values(10_000)
  expect both.at(720_720) == Number(0) and both.total(100_000) == Number(1)
  expect both.is_known_multiplicative()
}

test "a product of very many copies of a rule is quick to make" {
  var f = dirichlet.from_rule(digit_sum)
  for _ in 0..18 { f = f.convolve(f) }
  expect f.at(2) == Number(2 << 18)
}
