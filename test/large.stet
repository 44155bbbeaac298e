// Runs sizes that are too large for the ordinary tests, and compares the answers with published
// ones or with each other.

import dirichlet { Number }

fn check(name: Str, actual: Number, expected: Str) {
  if "{actual}" != expected { panic("{name} is {actual}, and should be {expected}") }
}

fn sum(values: [Number]) -> Number {
  var total = Number(0)
  for value in values { total = total.add(value) }
  total
}

fn main() {
  // OEIS A084237, A064018, A071172 and A057494. The totient's total doesn't fit in an Int.
  n = 10_000_000_000
  check("the Möbius function's total", dirichlet.mobius().total(n), "-33722")
  check("the totient's total", dirichlet.totient().total(n), "30396355092886216366")
  check("the count of squarefree numbers", dirichlet.squarefree().total(n), "6079270942")
  check("the count of divisors", dirichlet.divisor_count().total(100 * n), "27785452449086")

  check("the sum of a sieve", sum(dirichlet.totient().values(10_000_000)), "30396356427242")

  f = dirichlet.from_table([-1, 2, 0, 5], then: :repeats).inverse().convolve(dirichlet.totient())
  values = f.values(2_000_000)
  check("a table's total", f.total(values.size), "{sum(values)}")
  check("a table's single value", f.at(1_441_440), "{values[1_441_439]}")
}
