// Answers some counting questions with sums over divisors.

import dirichlet { Number }

// A fraction in (0, 1] with denominator n is in lowest terms for φ(n) of its numerators.
fn reduced_fractions(largest_denominator: Int) -> Number {
  dirichlet.totient().total(largest_denominator)
}

// Each of those fractions gives two ordered pairs, apart from 1/1.
fn coprime_pairs(limit: Int) -> Number { reduced_fractions(limit).mul(Number(2)).sub(Number(1)) }

// The pairs that d divides make a smaller rectangle, and the Möbius function leaves just those that
// nothing but 1 divides.
fn coprime_pairs_in_rectangle(width: Int, height: Int) -> Number {
  dirichlet.mobius()
    .sum_over_quotients([width, height], sides => Number(sides[0]).mul(Number(sides[1])))
}

// Every word is one unrepeated word, repeated. So the count of all words is a sum over the divisors
// of their length, and the Möbius function undoes that sum.
fn unrepeated_words(letters: Int, length: Int) -> Number {
  dirichlet.exponential(letters).convolve(dirichlet.mobius()).at(length)
}

// The ways to write n as a sum of two squares are 4 times a sum over its divisors, and their total
// counts every whole point within a circle but its center. The table says whether a divisor is 1 or
// 3 more than a multiple of 4.
fn points_in_circle(radius: Int) -> Number {
  turns = dirichlet.from_table([1, 0, -1, 0], then: :repeats)
  two_squares = turns.convolve(dirichlet.one()).times(Number(4))
  two_squares.total(radius * radius).add(Number(1))
}

// A prime's power can go to either side of a coprime split, but not to both.
fn two_sides(_prime: Int, _exponent: Int) -> Number { Number(2) }

// A number is a sum of consecutive positive numbers in one way for each of its odd divisors.
fn one_if_odd(n: Int) -> Number { Number(n % 2) }

fn main() {
  Console.print("Reduced fractions in (0, 1] with denominators up to 8: {reduced_fractions(8)}")
  Console.print("Coprime pairs up to 100 million: {coprime_pairs(100_000_000)}")
  in_rectangle = coprime_pairs_in_rectangle(100_000_000_000, 70_000_000_001)
  Console.print("Coprime pairs in a rectangle of 100000000000 by 70000000001: {in_rectangle}")
  Console.print("Words of 20 letters that never repeat: {unrepeated_words(26, 20)}")
  Console.print("Whole points within 1000 of the origin: {points_in_circle(1000)}")

  coprime_splits = dirichlet.from_prime_powers(two_sides)
  Console.print("Coprime splits of 1 to 12: {coprime_splits.values(12)}")

  runs = dirichlet.from_rule(one_if_odd).convolve(dirichlet.one())
  Console.print("Runs that add up to 1 to 12: {runs.values(12)}")

  table = dirichlet.from_table([1, 2, 3, 4, 5, 6])
  Console.print("The inverse of {table.values(6)}: {table.inverse().values(6)}")
  Console.print("Their product: {table.convolve(table.inverse()).values(6)}")
  _ = dirichlet.from_table([2, 1]).inverse() catch e {
    Console.print("For [2, 1], {e}")
    return
  }
}
