import system { FakeLog, FakeStdout }

test "the visitor sees the captions that they asked for" {
  var stdout = FakeStdout.new()
  code = with Console = edit stdout, Log = FakeLog.new() { main() }
  expect code == 0
  expect stdout.out.utf8_lossy().lines() == [
    "4: {gallery[4]}",
    "1: {gallery[1]}",
    "2: (no caption)",
    "17: there's no caption with that number",
  ]
}
