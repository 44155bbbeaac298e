fn expect_runs(limits: [Int]) {
  least = limits.min() else panic("there's a limit")
  var runs = Runs.new(limits, least)
  for d in 1..=least {
    if limits.all(limit => limit / d == limit / (d + 1)) { continue }
    runs.advance()
    expect runs.end == d and runs.quotients == limits.map(limit => limit / d)
  }

  expect runs.end == least
}

test "a run ends just where a quotient changes, for every small limit" {
  for limit in 1..=1000 { expect_runs([limit]) }
}

test "so it does for several limits of any size" (size: u16, others: [Size?; 3]) {
  least = 1 + Int(size) % 2000
  expect_runs(others.filter_map(other => other).map(other => least + other) + [least].list())
}

test "a run may end at the largest Int" {
  most = Int.max_value()
  limits = [most]
  var runs = Runs { ..Runs.new(limits, most), end: most / 3, quotients: [3], lasts: [most / 3] }
  runs.advance()
  expect runs.end == most / 2
  runs.advance()
  expect runs.end == most
}
