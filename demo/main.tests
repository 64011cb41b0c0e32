import system { FakeLog, FakeStdout }

test "the demo learns its budget, and routes each call" {
  var stdout = FakeStdout.new()
  code = with Console = edit stdout, Log = FakeLog.new() { main() }
  expect code == 0
  expect stdout.out.utf8_lossy().lines() == [
    "128 bytes aren't enough: the routes need a budget of at least 720 bytes",
    "5 routes take 720 bytes",
    "2345678    -> Capital",
    "2700000    -> Harbor",
    "2718528    -> Palace",
    "112        -> Emergency",
    "0044207946 -> Abroad",
    "9876543    -> no route",
    "27-18      -> not a number",
  ]
}
