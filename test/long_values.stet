// Checks that sums of exponentials, whose values grow very long, stay within their memory.

import big { Integer }
import dirichlet { Function, Number }
import tasks

fn area_and_one(sides: [Int]) -> Number { Number(sides[0]).mul(Number(sides[1])).add(Number(1)) }

// The remainder is modulo 2^61 - 1.
fn check(f: Function, limits: [Int], megabytes: Int, remainder: Int) {
  sum = tasks.isolated(
    limits: tasks.Limits { memory: megabytes << 20 },
    () => f.sum_over_quotients(limits, area_and_one),
  )

  // Work that has a limit stays on one core.
  if f.sum_over_quotients(limits, area_and_one) != sum { panic("the sum differs on several cores") }

  division =
    sum.to_integer().div_rem_floor(Integer.from_int((1 << 61) - 1)) else panic("it's not 0")
  if division.remainder != Integer.from_int(remainder) {
    panic("the remainder is {division.remainder}, and should be {remainder}")
  }
}

fn main() {
  words = dirichlet.exponential(2)
  check(words, [300_000, 40_000_000], 50, 1_706_087_524_969_265_445)
  check(words, [1_000_000, 300_000_000], 50, 1_511_838_243_098_917_618)
  check(words, [100_000, 1_000_000_000_000_000_000], 50, 480_436_067_329_960_259)

  never_repeating = words.convolve(dirichlet.mobius())
  check(never_repeating, [1_000_000, 100_000_000], 400, 1_537_684_632_368_854_228)
}
