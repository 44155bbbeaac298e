// Questions that have to be cheap. Memory is the same on every machine and in every run, so most of
// these tests limit that, and not the time.

import dirichlet { Function, Number }
import tasks
import ./samples { product_plus_one }

fn within_megabytes<R: Copy + Owned, E: Copy>(megabytes: Int, question: fn() -> R fails E) -> R
    fails tasks.StopReport | E {
  tasks.isolated(limits: tasks.Limits { memory: megabytes << 20 }, question)
}

fn item(n: Int, items: List<Int>) -> Number { Number(items[n - 1]) }

fn item_at_prime(prime: Int, _exponent: Int, items: List<Int>) -> Number { item(prime, items) }

test "small totals of a rule don't copy the long list that it holds" {
  set_time_limit(120s)
  items = List.filled_by(10_000_000, i => i % 3)
  (f, expected) = match each(true, false) {
    true => (dirichlet.from_rule(item(_, items)).convolve(dirichlet.mobius()), 1723)
    false => (dirichlet.from_prime_powers(item_at_prime(_, _, items)), 346_809)
  }

  found = within_megabytes(8, () => {
    var sum = Number(0)
    for n in 1..=1000 { sum = sum.add(f.total(n)) }
    sum
  })

  expect found == Number(expected)
}

type Question = at | values | total | kept_total | sum | thin_sum

fn ask(f: Function, question: Question, n: Int) -> Number {
  match question {
    :at => f.at(n)
    :values => f.values(n)[n - 1]
    :total => f.total(n)
    :kept_total => f.totals_at_quotients(n).total(n)
    :sum => f.sum_over_quotients([n, n - n / 3], product_plus_one)
    :thin_sum => f.sum_over_quotients([n, Int.max_value()], product_plus_one)
  }
}

type Step = copy_of | times | square | raise | invert | with_mobius | with_ones | with_table

fn after(f: Function, step: Step) -> Function {
  match step {
    :copy_of => [f, f][1]
    :times => f.times(Number(-1))
    :square => f.convolve(f)
    :raise => f.convolution_power(3)
    :invert => f.inverse()
    :with_mobius => f.convolve(dirichlet.mobius())
    :with_ones => dirichlet.one().convolve(f)
    :with_table => f.convolve(dirichlet.from_table([1, 2, -1], then: :repeats).inverse())
  }
}

test "nothing that's done with a function copies its rule's arguments" (
  is_for_prime_powers: Bool,
  steps: [Step?; 3],
  size: u8,
) {
  // The list takes 8 MB.
  items = List.filled(1 << 20, 1)
  start = if is_for_prime_powers {
    dirichlet.from_prime_powers(item_at_prime(_, _, items))
  } else {
    dirichlet.from_rule(item(_, items))
  }

  for question in Question.all {
    expect within_megabytes(4, () => {
      var f = start
      for step in steps { f = after(f, step else continue) }
      ask(f, question, 1 + Int(size) * Int(size) / 8)
    }) succeeds
  }
}

// `from_rule` asks about 1 straight away.
fn refuse_all_but(asked: Int, n: Int) {
  if n != 1 and n != asked {
    panic("the rule was asked about {n}, for its value at {asked}")
  }
}

fn twist(n: Int, f: Function, asked: Int) -> Number {
  refuse_all_but(asked, n)
  Number(n).mul(f.at(n) catch _ { panic("f is known everywhere") })
}

test "one value of a rule doesn't ask it about every divisor" {
  set_time_limit(120s)
  f = dirichlet.from_table([1, -2], then: :zeros).convolve(dirichlet.divisor_sum())
  n = 897_612_484_786_617_600
  expect "{dirichlet.from_rule(twist(_, f, n)).at(n)}" == "10162221533907038296306844958720000"
}

fn line(n: Int, first: Int, asked: Int) -> Number {
  refuse_all_but(asked, n)
  Number(first).add(Number(n - 1))
}

// Ways of going on from a function that leave a multiple of it.
type Detour = times(i8) | with_identity | first_power | canceled_table | canceled_ones

test "a single value of any multiple of a rule asks it about that number alone" (
  first: i8,
  detours: [Detour?; 3],
  number: Size,
) {
  (n, table) = (number + 1, dirichlet.from_table([1, 2, -1], then: :repeats))
  var f = dirichlet.from_rule(line(_, first, n)), expected = line(n, first, n)
  for detour in detours {
    f = match detour else continue {
      :times(constant) => f.times(Number(constant))
      :with_identity => dirichlet.identity().convolve(f)
      :first_power => f.convolution_power(1)
      :canceled_table => table.inverse().convolve(f).convolve(table)
      :canceled_ones => f.convolve(dirichlet.one()).convolve(dirichlet.mobius())
    }

    if detour is :times(constant) { expected = expected.mul(Number(constant)) }
  }

  expect f.at(n) == expected
}

fn two_tables() -> Function {
  dirichlet.from_table([2, 1], then: :zeros).convolve(dirichlet.from_table([0, 1], then: :zeros))
}

test "a huge power of a product that's 0 at 1 comes at once" {
  (g, copies) = (two_tables(), 1_000_000_000_000)
  expect g.convolution_power(3).at(16) == Number(12)
  expect g.convolution_power(3).total(100) == Number(27)
  expect g.convolution_power(62).at(1 << 62) == Number(1 << 62)
  expect g.convolution_power(63).at(1 << 62) == Number(0)

  expect within_megabytes(1, () => g.convolution_power(copies).values(5))
    == List.filled(5, Number(0))
  expect within_megabytes(1, () => g.times(Number(-1)).convolution_power(copies).at(6)) == Number(0)
}

type Zeros = Int where 1 <= it <= 9
type Source = table | repeating | rule

fn after_zeros(n: Int, zeros: Int) -> Number {
  Number(if n <= zeros { 0 } else { 3 })
}

// Returns a function whose first value that isn't 0 is 3, and comes after this many that are.
fn starting_after(zeros: Zeros, source: Source) -> Function {
  values = List.filled(zeros, 0) + [3].list()
  match source {
    :table => dirichlet.from_table(values, then: :zeros)
    :repeating => dirichlet.from_table(values, then: :repeats)
    :rule => dirichlet.from_rule(after_zeros(_, zeros))
  }
}

// None of these is 0 at 1.
type Partner = constant(i8) | table | exponential | rule | mobius

fn with_partner(f: Function, partner: Partner) -> Function {
  match partner {
    :constant(constant) => f.times(Number(constant | 1))
    :table => f.convolve(dirichlet.from_table([2, 1], then: :zeros))
    :exponential => dirichlet.exponential(-3).convolve(f)
    :rule => dirichlet.from_rule(after_zeros(_, 0)).convolve(f)
    :mobius => f.convolve(dirichlet.mobius())
  }
}

fn expect_zeros_at_once(f: Function, n: Int) {
  for question in Question.all {
    reach = if question is :values { min(n, 1000) } else { n }
    expect within_megabytes(1, () => ask(f, question, reach)) == Number(0)
  }
}

test "every question about a power comes at once, as far as it has only zeros" (
  zeros: Zeros,
  source: Source,
  partners: [Partner?; 3],
  few: u8,
  many: Size?,
) {
  var f = starting_after(zeros, source)
  for partner in partners { f = with_partner(f, partner else continue) }
  copies = 2 + (many else Int(few) % 64)
  power = f.convolution_power(copies)
  start = (zeros + 1).checked_pow(copies) else return expect_zeros_at_once(power, Int.max_value())
  expect_zeros_at_once(power, start - 1)

  // Only equal factors add anything to the next value. Far out, an exponential's values don't fit.
  if not partners.has(:exponential) or start <= 1000 {
    expect power.at(start) == f.at(zeros + 1).pow(copies)
  }
}

test "so it does for a function that's 0 everywhere" {
  zero = each(dirichlet.exponential(0), dirichlet.from_table([0, 0], then: each(:zeros, :repeats)))
  power = with_partner(zero, :table).convolution_power(each(1, 2, Int.max_value()))
  expect_zeros_at_once(power, Int.max_value())
}

// Values of 32 to 63 more bits each take as much room by the thousand as those of 2^n do by the
// million.
fn large_ratio(bits: u32, is_negative: Bool) -> Int {
  if is_negative { Int.min_value() + bits } else { (1 << 32) + bits }
}

test "a sum of an exponential by itself holds just a few of its values" (
  bits: u32,
  is_negative: Bool,
  constant: i8,
  others: [Size?; 2],
) {
  set_time_limit(120s)

  // All the values take at least 4 MB.
  least = 1500
  f = dirichlet.exponential(large_ratio(bits, is_negative)).times(Number(constant))
  limits = [least, 1 << 16].list() + others.filter_map(other => other).map(other => least + other)
  expect within_megabytes(1, () => f.sum_over_quotients(limits, product_plus_one)) succeeds
}

test "a sum of a product with an exponential needs memory for its runs, and not for its terms" (
  bits: u32,
  is_negative: Bool,
  partners: [Partner; 2],
  spread: u8,
) {
  set_time_limit(120s)

  // All the values take at least 32 MB, and there are at most 600 runs.
  least = 4000
  var f = dirichlet.exponential(large_ratio(bits, is_negative))
  for partner in partners { f = with_partner(f, partner) }
  limits = [least, least + 250 * Int(spread)]
  expect within_megabytes(12, () => f.sum_over_quotients(limits, product_plus_one)) succeeds
}
