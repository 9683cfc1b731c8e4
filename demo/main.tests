import system { FakeLog, FakeStdout }

test "the optimizer finds Horner's rule, though it has to collect on the way" {
  var stdout = FakeStdout.new()
  code = with Console = edit stdout, Log = FakeLog.new() { main() }
  expect code == 0
  expect stdout.out.utf8_lossy().lines() == [
    "(((((a*x*x*x*x*x + b*x*x*x*x) + c*x*x*x) + d*x*x) + e*x) + f) costs 65",
    "round 3: removed 200 nodes, cost 53",
    "round 5: removed 132 nodes, cost 37",
    "(x*(e + x*(d + x*(c + x*(a*x + b)))) + f) costs 25",
  ]
}
