// Questions that have to be cheap. Memory is the same on every machine and in every run, so most of
// these tests limit that, and not the time.

import dirichlet { Number }
import tasks

fn within_megabytes<E: Copy>(megabytes: Int, question: fn() -> Number fails E) -> Number
    fails tasks.StopReport | E {
  tasks.isolated(limits: tasks.Limits { memory: megabytes << 20 }, question)
}

fn item(n: Int, items: List<Int>) -> Number { Number(items[n - 1]) }

fn item_at_prime(prime: Int, _exponent: Int, items: List<Int>) -> Number { item(prime, items) }

test "small totals of a rule don't copy the long list that it holds" {
  set_time_limit(120s)
  items = List.filled_by(10_000_000, i => i % 3)
  (f, expected) = match each(true, false) {
    true => (dirichlet.from_rule(item(_, items)).convolve(dirichlet.mobius()), 1723)
    false => (dirichlet.from_prime_powers(item_at_prime(_, _, items)), 346_809)
  }

  found = within_megabytes(8, () => {
    var sum = Number(0)
    for n in 1..=1000 { sum = sum.add(f.total(n)) }
    sum
  })

  expect found == Number(expected)
}
