// Checks at full size that lowering a sum's smallest limit never makes it much slower, and that
// sums of exponentials stay within their memory.

import big { Integer }
import dirichlet { Function, Number }
import tasks
import /tests/samples { last_digit, product_plus_one, two }

fn timed_sum(f: Function, least: Int, other: Int) -> (Duration, Number) {
  start = Clock.monotonic()
  sum = f.sum_over_quotients([least, other], product_plus_one)
  (Clock.monotonic() - start, sum)
}

fn is_much_slower(time: Duration, than: Duration) -> Bool { time > than * 4 + 100ms }

// Other programs may be running, so it only fails if it's much slower three times in a row.
fn check_no_slower(name: Str, f: Function, lower: Int, higher: Int, other: Int) -> Number {
  for _ in 0..3 {
    (before, _) = timed_sum(f, higher, other)
    (time, sum) = timed_sum(f, lower, other)
    if not is_much_slower(time, before) { return sum }
    Log.line("{name} took {time} to {lower}, and {before} to {higher}")
  }

  panic("a sum of {name} is much slower with fewer terms")
}

fn check(actual: Number, expected: Str) {
  if "{actual}" != expected { panic("the sum is {actual}, and should be {expected}") }
}

// Halves the smallest limit until it's near the other's root. Each sum is held against the quickest
// of those with more terms, so a slow rise would count as well as a jump.
fn check_halving(name: Str, f: Function, other: Int = 1_000_000_000_000) {
  var best = 1 << 29, best_time = timed_sum(f, best, other).0
  for bits in reverse 22..29 {
    (time, _) = timed_sum(f, 1 << bits, other)
    if is_much_slower(time, best_time) { _ = check_no_slower(name, f, 1 << bits, best, other) }
    if time < best_time { (best, best_time) = (1 << bits, time) }
  }
}

// There's one for each kind of base by itself, and products that are sieved or listed, dense or
// not.
fn check_every_kind() {
  (ones, squares) = (dirichlet.one(), dirichlet.squares())
  short = dirichlet.from_table([1, -2], then: :zeros)
  turns = dirichlet.from_table([1, 0, -1, 0], then: :repeats)
  check_halving("cubes", dirichlet.power(3))
  check_halving("the squares", squares)
  check_halving("the identity", dirichlet.identity())
  check_halving("alternating signs", dirichlet.exponential(-1))
  check_halving("a table", turns)
  check_halving("a rule", dirichlet.from_rule(last_digit))
  check_halving("a prime-power rule", dirichlet.from_prime_powers(two), other: 10_000_000_000)
  check_halving("the Möbius function", dirichlet.mobius())
  check_halving("the count of divisors", dirichlet.divisor_count())
  check_halving("the count of square divisors", squares.convolve(ones))
  check_halving("a short table times ones", short.convolve(ones))
  check_halving("a short table's power", short.convolution_power(7))
  check_halving("a repeating table times ones", turns.convolve(ones))
}

// Adding up remainders has this shape.
fn check_far_limits() {
  billion = 1_000_000_000
  (ones, numbers) = (dirichlet.one(), dirichlet.power(1))
  check(
    check_no_slower("ones", ones, 2 * billion, 3 * billion, 100_000 * billion),
    "328986812298301851148933",
  )
  check(
    check_no_slower("n", numbers, 25 * billion, 30 * billion, 4_000_000 * billion),
    "2409657354219863809717220048",
  )
}

// The remainder is modulo 2^61 - 1.
fn check_within(f: Function, limits: [Int], megabytes: Int, remainder: Int) {
  sum = tasks.isolated(
    limits: tasks.Limits { memory: megabytes << 20 },
    () => f.sum_over_quotients(limits, product_plus_one),
  )

  // Work that has a limit stays on one core.
  if f.sum_over_quotients(limits, product_plus_one) != sum {
    panic("the sum differs on several cores")
  }

  division =
    sum.to_integer().div_rem_floor(Integer.from_int((1 << 61) - 1)) else panic("it's not 0")
  if division.remainder != Integer.from_int(remainder) {
    panic("the remainder is {division.remainder}, and should be {remainder}")
  }
}

// An exponential's values grow very long.
fn check_exponentials() {
  words = dirichlet.exponential(2)
  check_within(words, [300_000, 40_000_000], 50, 1_706_087_524_969_265_445)
  check_within(words, [1_000_000, 300_000_000], 50, 1_511_838_243_098_917_618)
  check_within(words, [100_000, 1_000_000_000_000_000_000], 50, 480_436_067_329_960_259)

  never_repeating = words.convolve(dirichlet.mobius())
  check_within(never_repeating, [1_000_000, 100_000_000], 400, 1_537_684_632_368_854_228)
}

fn main() {
  check_exponentials()
  check_every_kind()
  check_far_limits()
}
