import system { FakeLog, FakeStdout }

test "the optimizer finds Horner's rule, though it has to collect on the way" {
  var stdout = FakeStdout.new()
  code = with Console = edit stdout, Log = FakeLog.new() { main() }
  expect code == 0
  expect stdout.out.utf8_lossy().lines() == [
    "(((((a*x*x*x*x*x + b*x*x*x*x) + c*x*x*x) + d*x*x) + e*x) + f) costs 65",
    "saturated in round 10, after 2 collections",
    "(x*(x*(d + x*(x*(a*x + b) + c)) + e) + f) costs 25",
  ]
}
