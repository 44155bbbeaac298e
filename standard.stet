// The standard functions.

part of dirichlet

// ε: 1 at 1, and 0 elsewhere. Convolving with it changes nothing.
pub fn identity() -> Function {
  claim result.known_up_to is none
  claim every count: Size { result.first_values(count) == identity_of(count) }

  from_base(:identity)
}

// 1 everywhere. Convolving with it sums a function over the divisors of n.
pub fn one() -> Function { power(0) }

// n to the power `exponent`, so `power(1)` is n itself.
pub fn power(exponent: Size) -> Function {
  claim result.known_up_to is none
  claim every count: Size {
    every i in 0..count { result.first_values(count)[i] == (i + 1).power(exponent) }
  }

  from_base(:power(exponent))
}

// `letters` to the power n, which counts the words of length n.
pub fn exponential(letters: Int) -> Function {
  claim result.known_up_to is none
  claim every count: Size {
    every i in 0..count { result.first_values(count)[i] == letters.power(i + 1) }
  }

  from_base(:exponential(letters))
}

// 1 at the perfect squares, and 0 elsewhere.
pub fn squares() -> Function {
  claim result.known_up_to is none
  claim every count: Size {
    every i in 0..count {
      result.first_values(count)[i] == Int((i + 1).isqrt().power(2) == i + 1)
    }
  }

  from_base(:squares)
}

// μ: 0 if a prime divides n twice, and otherwise -1 to the number of its primes. Convolving with it
// undoes a sum over divisors.
pub fn mobius() -> Function { inverse_of_standard(one()) }

// φ: how many of the numbers from 1 to n share no factor with n.
pub fn totient() -> Function { power(1).convolve(mobius()) }

// How many divisors n has.
pub fn divisor_count() -> Function { divisor_sum(0) }

// σ: the sum of n's divisors, each to the power `exponent`.
pub fn divisor_sum(exponent: Size = 1) -> Function { power(exponent).convolve(one()) }

// λ: -1 to the number of n's primes, counting repeats.
pub fn liouville() -> Function { squares().convolve(mobius()) }

// 1 if no prime divides n twice, and otherwise 0.
pub fn squarefree() -> Function { inverse_of_standard(liouville()) }

fn inverse_of_standard(function: Function) -> Function {
  function.inverse() catch _ { panic("this function's first value is 1") }
}
