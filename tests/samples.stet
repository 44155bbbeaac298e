// The rules and weights that the tests share. It isn't a .tests file, so that the scripts in test/
// and the benchmark can use them too.

import dirichlet { Number }

pub fn last_digit(n: Int) -> Number { Number(n % 10) }

pub fn digit_sum(n: Int) -> Number {
  var sum = 0, rest = n
  while rest > 0 { (sum, rest) = (sum + rest % 10, rest / 10) }
  Number(sum)
}

// As a prime-power rule, it gives 2 to the number of n's different primes.
pub fn two(_prime: Int, _exponent: Int) -> Number { Number(2) }

// The product of the quotients, as a weight.
pub fn product(quotients: [Int]) -> Number {
  var found = Number(quotients[0])
  for quotient in quotients[1..] { found = found.mul(Number(quotient)) }
  found
}

pub fn product_plus_one(quotients: [Int]) -> Number { product(quotients).add(Number(1)) }
