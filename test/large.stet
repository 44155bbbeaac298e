// Runs sizes that are too large for the ordinary tests, and compares the answers with published
// ones or with each other. Unlike those tests, it runs on all the cores at once.

import dirichlet { Number }
import /tests/samples { last_digit, product, two }

fn check(name: Str, actual: Number, expected: Str) {
  if "{actual}" != expected { panic("{name} is {actual}, and should be {expected}") }
}

fn sum(values: [Number]) -> Number {
  var total = Number(0)
  for value in values { total = total.add(value) }
  total
}

fn main() {
  // OEIS A084237, A064018, A071172 and A057494. The totient's total doesn't fit in an Int.
  n = 10_000_000_000
  check("the Möbius function's total", dirichlet.mobius().total(n), "-33722")
  check("the totient's total", dirichlet.totient().total(n), "30396355092886216366")
  check("the count of squarefree numbers", dirichlet.squarefree().total(n), "6079270942")
  check("the count of divisors", dirichlet.divisor_count().total(100 * n), "27785452449086")

  check("the sum of a sieve", sum(dirichlet.totient().values(10_000_000)), "30396356427242")

  f = dirichlet.from_table([-1, 2, 0, 5], then: :repeats).inverse().convolve(dirichlet.totient())
  values = f.values(2_000_000)
  check("a table's total", f.total(values.size), "{sum(values)}")
  check("a table's single value", f.at(1_441_440), "{values[1_441_439]}")

  check_totals()
  check_values()
  check_quotients()
  check_multiples()
}

// The answers with no source named are the ones that the package gave before it was tuned.
fn check_totals() {
  // OEIS A084237 and A064018. From 10^13, the first rows are too long for a reciprocal.
  n = 1_000_000_000_000
  check("a far Möbius total", dirichlet.mobius().total(10 * n), "599582")
  check("a far totient total", dirichlet.totient().total(n), "303963550927059804025910")

  (one, divisors) = (dirichlet.one(), dirichlet.divisor_count())
  turns = dirichlet.from_table([1, 0, -1, 0], then: :repeats)
  check("a cube", divisors.convolve(one).total(n), "402439152166882")
  check("a fourth power", divisors.convolve(divisors).total(30_000_000_000), "82345630120798")
  check(
    "two divisors",
    dirichlet.totient().convolve(turns.inverse()).total(n / 10),
    "3318504023074286188914",
  )
  check(
    "a high power over ones",
    dirichlet.power(3).convolve(dirichlet.mobius()).total(n / 100),
    "2309846007730762014017003326108618752478",
  )
  check("the circle", turns.convolve(one).total(10_000 * n), "7853981633966990")
  check(
    "the divisors' squares",
    dirichlet.divisor_sum(2).total(100 * n),
    "400685634386538617388893397396627474838123",
  )
  check("the divisors of every Int", divisors.total(Int.max_value()), "404193099932803760669")
  check("a prime-power rule", dirichlet.from_prime_powers(two).total(100_000_000), "1198530315")
  check("a plain rule", dirichlet.from_rule(last_digit).total(100_000_000), "450000000")
}

fn check_values() {
  cubes = dirichlet.divisor_sum(3)
  values = cubes.values(10_000_000)
  check("the sum of wide values", sum(values), "{cubes.total(values.size)}")

  var singly = Number(0)
  for i in 0..100_000 {
    singly = singly.add(dirichlet.totient().at(1_000_000_000_000_000_000 + i))
  }

  check("the totient from 10^18 on", singly, "60793033433847380703274")

  // With 103,680 divisors, this is solved a prime at a time, and so is its product with the table.
  table = dirichlet.from_table([1, 2, -1, 3, 0, -2, 1], then: :repeats)
  twice = dirichlet.from_table([1, 2, -1, 3, 0, -2, 1].repeat(2), then: :repeats)
  n = 897_612_484_786_617_600
  check("a table over itself", twice.convolve(table.inverse()).at(n), "0")
  check("two tables' inverses", table.inverse().at(n), "{twice.inverse().at(n)}")
}

fn check_quotients() {
  // `total` finds these another way.
  n = 10_000_000_000_000
  kept = dirichlet.totient().totals_at_quotients(n)
  for d in [1, 2, 77, 21_544, 1_000_000, 3_162_277, 3_162_278] {
    check("a kept total", kept.total(n / d), "{dirichlet.totient().total(n / d)}")
  }

  // The shorter rectangles take totals, and the longest a scan of several windows.
  least = 5_000_000
  inverse = dirichlet.from_table([-1, 2, 0, 5], then: :repeats).inverse()
  for f in [
    dirichlet.mobius(),
    dirichlet.from_prime_powers(two),
    dirichlet.from_rule(last_digit).convolve(inverse),
    dirichlet.from_number_table(inverse.values(least)).inverse(),
  ] {
    values = f.values(least)
    for other in [least + 1, 20 * least + 7, Int.max_value()] {
      terms = List.filled_by(least, i => values[i].mul(product([other / (i + 1), least / (i + 1)])))
      check("a sum over quotients", f.sum_over_quotients([other, least], product), "{sum(terms)}")
    }
  }

  // One base by itself takes three batches of runs here.
  for f in [dirichlet.from_rule(last_digit), dirichlet.power(17), dirichlet.exponential(-1)] {
    (values, other) = (f.values(least), 100_000_000_000)
    terms = List.filled_by(least, i => values[i].mul(product([other / (i + 1), least / (i + 1)])))
    check("a sum in batches", f.sum_over_quotients([other, least], product), "{sum(terms)}")
  }
}

// A constant that got in the way of a shortcut would make these take far too long, or too much
// memory.
fn check_multiples() {
  (one, most) = (dirichlet.one(), Int.max_value())
  turns = dirichlet.from_table([1, 0, -1, 0], then: :repeats)
  circle = turns.times(Number(-2)).convolve(one.times(Number(-2)))
  check("a product of multiples", circle.total(10_000_000_000_000_000), "31415926535867960")

  divisors = one.times(Number(10)).convolution_power(2)
  check("a multiple's power", divisors.total(most), "40419309993280376066900")

  totient = dirichlet.totient().times(Number(-10))
  check("a multiple's values", sum(totient.values(10_000_000)), "-303963564272420")
  n = 10_000_000_000
  check(
    "a multiple's kept total",
    totient.totals_at_quotients(n).total(n),
    "-303963550928862163660",
  )

  sides = [100_000_000_000, 70_000_000_001]
  pairs = dirichlet.mobius().times(Number(10)).sum_over_quotients(sides, product)
  check("a multiple's sum over quotients", pairs, "42554897131010653119490")
}
