import system { FakeLog, FakeStdout }

test "the demo prints its answers" {
  set_time_limit(120s)
  var stdout = FakeStdout.new()
  code = with Console = edit stdout, Log = FakeLog.new() { main() }
  expect code == 0
  expect stdout.out.utf8_lossy().lines() == [
    "Reduced fractions in (0, 1] with denominators up to 8: 22",
    "Coprime pairs up to 100 million: 6079271032731815",
    "Coprime pairs in a rectangle of 100000000000 by 70000000001: 4255489713101065311949",
    "Words of 20 letters that never repeat: 19928148895209267985244087700",
    "Whole points within 1000 of the origin: 3141549",
    "Coprime splits of 1 to 12: [1, 2, 2, 2, 2, 4, 2, 2, 2, 4, 2, 4]",
    "Runs that add up to 1 to 12: [1, 1, 2, 1, 2, 2, 2, 1, 3, 2, 2, 2]",
    "The inverse of [1, 2, 3, 4, 5, 6]: [1, -2, -3, 0, -5, 6]",
    "Their product: [1, 0, 0, 0, 0, 0]",
    "For [2, 1], there's no inverse, since the first value is 2 and not 1 or -1",
  ]
}
