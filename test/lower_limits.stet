// Checks that lowering a sum's smallest limit never makes it much slower.

import dirichlet { Function, Number }

fn area_and_one(sides: [Int]) -> Number { Number(sides[0]).mul(Number(sides[1])).add(Number(1)) }

fn timed_sum(f: Function, least: Int, other: Int) -> (Duration, Number) {
  start = Clock.monotonic()
  sum = f.sum_over_quotients([least, other], area_and_one)
  (Clock.monotonic() - start, sum)
}

fn is_much_slower(time: Duration, than: Duration) -> Bool { time > than * 4 + 100ms }

// Other programs may be running, so it only fails if it's much slower three times in a row.
fn check_no_slower(name: Str, f: Function, lower: Int, higher: Int, other: Int) -> Number {
  for _ in 0..3 {
    (before, _) = timed_sum(f, higher, other)
    (time, sum) = timed_sum(f, lower, other)
    if not is_much_slower(time, before) { return sum }
    Log.line("{name} took {time} to {lower}, and {before} to {higher}")
  }

  panic("a sum of {name} is much slower with fewer terms")
}

fn check(actual: Number, expected: Str) {
  if "{actual}" != expected { panic("the sum is {actual}, and should be {expected}") }
}

fn main() {
  billion = 1_000_000_000
  (ones, numbers) = (dirichlet.one(), dirichlet.power(1))
  check(
    check_no_slower("ones", ones, 2 * billion, 3 * billion, 100_000 * billion),
    "328986812298301851148933",
  )
  check(
    check_no_slower("n", numbers, 25 * billion, 30 * billion, 4_000_000 * billion),
    "2409657354219863809717220048",
  )
}
