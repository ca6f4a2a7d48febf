import system { FakeLog, FakeStdout }

test "the demo shows two splits and a refusal" {
  var stdout = FakeStdout.new()
  with Console = edit stdout, Log = FakeLog.new() { main() }
  printed = stdout.out.utf8_lossy()
  expect printed.contains("ann gets 3334:") and printed.contains("editor gets 720:")
  expect printed.ends_with("Refused: the floors need 6, but the total is only 5.\n")
}
