import dirichlet { NoLimits, NotAQuotient, Number, PastTable }
import ./model
import ./samples { digit_sum, last_digit, product }

fn never_called(_quotients: [Int]) -> Number { panic("the weight shouldn't be called") }

test "sums count coprime pairs and triples, and add up greatest common divisors" {
  expect dirichlet.mobius().sum_over_quotients([4, 6], product) == Number(16)
  expect dirichlet.mobius().sum_over_quotients([10, 10, 10], product) == Number(841)
  expect dirichlet.totient().sum_over_quotients([100, 60], product) == Number(17_094)
  expect model.one_to(100).sum(x => model.one_to(60).sum(y => x.gcd(y))) == 17_094
}

test "a sum counts the coprime pairs in a huge rectangle" {
  set_time_limit(120s)
  (a, b) = (100_000_000_000, 70_000_000_001)
  expect "{dirichlet.mobius().sum_over_quotients(each([a, b], [b, a]), product)}"
    == "4255489713101065311949"
}

test "the weight gets its quotients in the order of the limits" {
  expect dirichlet.one().sum_over_quotients([4, 6], q => Number(10 * q[0] + q[1])) == Number(92)
  expect dirichlet.one().sum_over_quotients([6, 4], q => Number(10 * q[0] + q[1])) == Number(128)
}

test "the one limit 100 has 19 runs" {
  var calls = 0
  sum = dirichlet.one().sum_over_quotients([100], quotients => {
    calls += 1
    product(quotients)
  })

  expect sum == Number(482) and calls <= 19
}

test "the weight is called at most once for each run, and only with quotients that some d gives" {
  limits = each([1].list(), [7, 7].list(), [300, 41, 1 << 62].list(), [50_000, 70_001].list())
  least = limits.min() else panic("there's a limit")
  var unused = Set.of(model.one_to(least).map(d => limits.map(limit => limit / d)))
  _ = each(dirichlet.one(), dirichlet.mobius()).sum_over_quotients(limits, quotients => {
    expect unused.swap_remove(quotients.list())
    Number(1)
  })
}

test "only the smallest limit has to be within a table" {
  f = dirichlet.from_table([2, 1, 5])
  expect f.sum_over_quotients([1_000_000_000_000_000_000, 3], product)
    == Number(8_166_666_666_666_666_665)
  expect f.sum_over_quotients([10, 4], _ => Number(0)) fails PastTable { asked: 4, known_up_to: 3 }
}

test "a table's end counts even after the table has canceled" {
  f = dirichlet.from_table([1, 1, 5])
  expect f.convolve(f.inverse()).sum_over_quotients([4], product) fails PastTable { asked: 4, .. }
}

test "a limit below 1 makes the sum 0, and no limits at all are refused" {
  f = dirichlet.from_table([2, 1, 5])
  limits = each([10, 0], [-5, 10], [Int.min_value(), Int.max_value()])
  expect f.sum_over_quotients(limits, never_called) == Number(0)
  expect f.sum_over_quotients([], never_called) fails NoLimits {}
}

test "a rule isn't asked about a huge limit that's beside a small one" {
  f = dirichlet.from_rule(digit_sum).convolve(dirichlet.mobius())
  expect "{f.sum_over_quotients([100_000, Int.max_value()], product)}"
    == "1952232046889717280540071"
}

test "a sum's values may be of any size" {
  f = dirichlet.exponential(2).convolve(dirichlet.mobius())
  expect "{f.sum_over_quotients([100], product)}" == "2535301200456458802993406410750"
}

test "a weight can ask for kept totals, and its failure is the sum's" {
  kept = dirichlet.totient().totals_at_quotients(100)
  expect dirichlet.one().sum_over_quotients([100], q => kept.total(q[0])) == Number(5050)
  expect dirichlet.one().sum_over_quotients([99], q => kept.total(q[0])) fails NotAQuotient { .. }
}

data NoWeight {}

fn one_unless_last(quotients: [Int]) -> Number fails NoWeight {
  if quotients[0] == 1 { fail NoWeight {} }
  Number(1)
}

test "a weight's failure goes unnoticed on a run whose values add up to 0" {
  expect dirichlet.one().sum_over_quotients([6], one_unless_last) fails NoWeight {}
  expect dirichlet.mobius().sum_over_quotients([6], one_unless_last) == Number(-1)
}

test "a repeating table has a sum with three limits that are far apart" {
  f = dirichlet.from_table([1, 0, -1, 0], then: :repeats)
  expect "{f.sum_over_quotients([10_000_000, 300_000_000_007, 1_000_000_000_000], product)}"
    == "2906838454366501519054632221326"
}

test "an exponential of a negative number has a sum with three limits" {
  expect dirichlet.exponential(-3).sum_over_quotients([50, 20, 1000], product)
    == Number(261_414_912_993)
}

test "a product with two copies of a rule has a sum with three limits" {
  d = dirichlet.from_rule(last_digit)
  f = d.convolve(d).convolve(dirichlet.mobius())
  expect f.sum_over_quotients([100_000, 150_001, 250_000], product) == Number(7_556_977_747_290_746)
}
