// What each refusal says.

import dirichlet { Number }
import ./samples { product }

fn refusal<R, E: Shown>(call: fn() -> R fails E) -> Text {
  _ = call() catch e { return "{e}" }
  "it wasn't refused"
}

test "an empty table, a value at 0 and a sum with no limits each say what's wrong" {
  expect refusal(() => dirichlet.from_number_table([])) == "a table needs at least one value"
  expect refusal(() => dirichlet.one().at(0)) == "there's no value at 0, since functions start at 1"
  expect refusal(() => dirichlet.one().sum_over_quotients([], product))
    == "a sum over quotients needs at least one limit"
}

test "a question past a table's end is refused, even where a power is sure to be 0" {
  f = dirichlet.from_table([0, 1, 5]).convolution_power(100)
  expect f.values(3) == List.filled(3, Number(0))

  message = "4 is past the end of a table, which stops at 3"
  expect refusal(() => f.at(4)) == message
  expect refusal(() => f.values(4)) == message
  expect refusal(() => f.total(4)) == message
  expect refusal(() => f.totals_at_quotients(4)) == message
  expect refusal(() => f.sum_over_quotients([4, 9], product)) == message
}

test "a number whose total wasn't kept is named beside n" {
  expect refusal(() => dirichlet.one().totals_at_quotients(100).total(13))
    == "13 isn't a quotient of 100, so there's no total kept for it"
}
