import dirichlet { NotAQuotient, Number, PastTable }
import ./model

test "the totient's totals at every quotient of 100" {
  kept = dirichlet.totient().totals_at_quotients(100)
  expect kept.quotients() == model.one_to(10) + [11, 12, 14, 16, 20, 25, 33, 50, 100].list()
  expect "{[10, 12, 33, 100, 0].map(x => kept.total(x))}" == "[32, 46, 344, 3044, 0]"
  expect kept.total(13) fails NotAQuotient { asked: 13, n: 100 }
  expect kept.total(101) fails NotAQuotient { asked: 101, n: 100 }
}

test "the Möbius function's totals at every quotient of 10^11" {
  set_time_limit(120s)
  kept = dirichlet.mobius().totals_at_quotients(100_000_000_000)
  expect kept.total(100_000_000_000) == Number(-87_856)
  expect kept.total(33_333_333_333) == Number(16_978)
  expect kept.total(10_000_000_000) == Number(-33_722)
  expect kept.total(33_333_333_334) fails NotAQuotient { asked: 33_333_333_334, .. }
}

test "a table's totals are kept as far as it's known" {
  f = dirichlet.from_table([2, 1, 5])
  kept = f.totals_at_quotients(3)
  expect kept.quotients() == [1, 3]
  expect kept.total(1) == Number(2) and kept.total(3) == Number(8)
  expect kept.total(2) fails NotAQuotient { asked: 2, n: 3 }
  expect f.totals_at_quotients(4) fails PastTable { asked: 4, known_up_to: 3 }
}

test "a table's end counts even after the table has canceled" {
  f = dirichlet.from_table([1, 1, 5])
  expect f.convolve(f.inverse()).totals_at_quotients(4) fails PastTable { asked: 4, known_up_to: 3 }
}

test "a number below 1 has no quotients" {
  n = each(0, -1, Int.min_value())
  kept = dirichlet.from_table([2, 1, 5]).totals_at_quotients(n)
  expect kept.quotients().is_empty()
  expect kept.total(each(0, -1, Int.min_value())) == Number(0)
  expect kept.total(each(1, Int.max_value())) fails NotAQuotient { .. }
}

test "just the quotients are listed and answered, each with its own total" {
  for n in 1..=300 {
    // All ones has a different total at every number.
    kept = dirichlet.one().totals_at_quotients(n)
    quotients = model.quotients(n)
    expect kept.quotients() == quotients
    for x in 1..n + 3 {
      if quotients.has(x) {
        expect kept.total(x) == Number(x)
      } else {
        expect kept.total(x) fails NotAQuotient { .. }
      }
    }
  }
}
