// Times a batch of counting questions, in six parts. Name the parts to run, as in `bench 1 4`, or
// none for them all. Answers go to standard output and times to the log.

import dirichlet { Function, Number }
import random
import /tests/samples { digit_sum, product, two }

fn timed<E>(question: Str, answer: fn() -> Text fails E) fails E {
  start = Clock.monotonic()
  text = answer()
  Log.line("{(Clock.monotonic() - start).ms()} ms for {question}")
  Console.print("{question}: {text}")
}

fn quarter_turns() -> Function { dirichlet.from_table([1, 0, -1, 0], then: :repeats) }

fn general_totals() {
  n = 1_000_000_000_000
  timed("Möbius total", () => "{dirichlet.mobius().total(n)}")
  timed("totient total", () => "{dirichlet.totient().total(n)}")
  timed("squarefree total", () => "{dirichlet.squarefree().total(n)}")
  timed("triples total", () => "{dirichlet.divisor_count().convolve(dirichlet.one()).total(n)}")
  timed("totient over table total", () => {
    "{dirichlet.totient().convolve(quarter_turns().inverse()).total(n / 10)}"
  })
}

fn totals_of_pairs() {
  n = 10_000_000_000_000_000
  timed("divisor count total", () => "{dirichlet.divisor_count().total(n)}")
  timed("circle total", () => "{quarter_turns().convolve(dirichlet.one()).total(n)}")
  timed("divisors' squares total", () => "{dirichlet.divisor_sum(2).total(n / 100)}")
}

fn totals_of_rules() {
  n = 100_000_000
  timed("prime-power rule total", () => "{dirichlet.from_prime_powers(two).total(n)}")
  timed("digit sum total", () => {
    "{dirichlet.from_rule(digit_sum).convolve(dirichlet.mobius()).total(n)}"
  })
}

// Reads a sample of the values, so that the time is the package's and not the reader's.
fn digest(values: [Number]) -> Text {
  var sum = Number(0)
  for i in 0..values.size by 997 { sum = sum.add(values[i].mul(Number(i % 101 + 1))) }
  "{values.size} values, with digest {sum}"
}

fn values_in_bulk() {
  count = 10_000_000
  timed("totient values", () => digest(dirichlet.totient().values(5 * count)))
  timed("divisors' cubes values", () => digest(dirichlet.divisor_sum(3).values(count)))

  var rng = random.new(1)
  table =
    dirichlet.from_table(List.filled_by(count, i => if i == 0 { 1 } else { rng.below(19) - 9 }))
  timed("table inverse values", () => digest(table.inverse().values(count)))
  timed("table times totient values", () => {
    digest(table.convolve(dirichlet.totient()).values(count))
  })
}

// Returns numbers that each have 10,000 to 100,000 divisors.
fn numbers_with_many_divisors(count: Int) -> List<Int> {
  var rng = random.new(2), found = Set<Int>()
  while found.size < count {
    var n = 1, divisors = 1
    for prime in [2, 3, 5, 7, 11, 13, 17, 19, 23, 29, 31, 37, 41, 43] {
      exponent = rng.below(2 + 16 / prime) + Int(prime < 20)
      n = n.checked_mul(prime.pow(exponent)) else break
      divisors *= exponent + 1
    }

    if 10_000 <= divisors <= 100_000 { found.add(n) }
  }

  found.keys()
}

fn sum_at(f: Function, points: [Int]) -> Text {
  var sum = Number(0)
  for n in points { sum = sum.add(f.at(n)) }
  "{sum}"
}

fn single_values() {
  large = List.filled_by(100_000, i => 1_000_000_000_000_000_000 + i)
  timed("totient singly", () => sum_at(dirichlet.totient(), large))

  inverse = dirichlet.from_table([1, 2, -1, 3, 0, -2, 1], then: :repeats).inverse()
  smooth = numbers_with_many_divisors(100)
  timed("table inverse singly", () => sum_at(inverse, smooth))
}

fn by_quotients() {
  (mobius, n) = (dirichlet.mobius(), 100_000_000_000)
  timed("totient kept totals", () => "{dirichlet.totient().totals_at_quotients(10 * n).total(n)}")
  timed("rectangle", () => "{mobius.sum_over_quotients([n, 70_000_000_001], product)}")
  timed(
    "thin rectangle",
    () => "{mobius.sum_over_quotients([10_000_000, Int.max_value()], product)}",
  )
}

fn main() {
  parts = Env.args()
  wanted = List.filled_by(6, i => parts.is_empty() or parts.any(part => part.to_int() == i + 1))
  if wanted[0] { general_totals() }
  if wanted[1] { totals_of_pairs() }
  if wanted[2] { totals_of_rules() }
  if wanted[3] { values_in_bulk() }
  if wanted[4] { single_values() }
  if wanted[5] { by_quotients() }
}
