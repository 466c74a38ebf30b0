import system { FakeLog, FakeStdout }

test "each fare is charged once, and the interrupted one is in doubt" {
  var stdout = FakeStdout.new()
  code = with Console = edit stdout, Log = FakeLog.new() { main() }
  expect code == 0
  expect stdout.out.utf8_lossy().lines() == [
    "Ann: receipt 1, 7 packets",
    "Bo: receipt 2, 4 packets",
    "Cy: receipt 3, 3 packets",
    "Dee: may have been charged (server_restarted), 5 packets",
    "Eve: receipt 5, 2 packets",
    "The bank charged Ann, Bo, Cy, Dee, Eve.",
  ]
}
