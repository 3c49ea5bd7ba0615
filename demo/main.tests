import system { FakeLog, FakeStdout }

test "the demo finds the twin sites, and explains the others" {
  var stdout = FakeStdout.new()
  code = with Console = edit stdout, Log = FakeLog.new() { main() }
  expect code == 0
  expect stdout.out.utf8_lossy().lines() == [
    "11 objects are in 8 classes",
    "The same disk: objects [2, 5]",
    "The same database: objects [1, 4]",
    "The same server: objects [0, 3]",
    "Alder and Birch are interchangeable",
    "Alder and Cedar differ at db -> backup: disk vs tape",
    "Alder and Damson differ at db -> backup: disk vs (missing)",
  ]
}
