test "sums of powers agree with adding them up" {
  exponent = each(0..largest_expanded + 3)
  formula = PowerSum.new(exponent)
  var sum = Number(0)
  for n in 0..=40 {
    expect formula.up_to(n) == sum
    sum = sum.add(Number(n + 1).pow(exponent))
  }
}

test "the sum of the cubes is the square of the sum, up to the largest Int" {
  n = Int.max_value()
  expect PowerSum.new(3).up_to(n) == PowerSum.new(1).up_to(n).pow(2)
}

test "geometric sums agree with adding them up" {
  ratio = Number(each(Int.min_value(), -2, -1, 0, 1, 2, 26, Int.max_value()))
  var sum = Number(0)
  for n in 0..70 {
    expect geometric(ratio, n) == sum
    sum = sum.add(ratio.pow(n + 1))
  }
}
