import system { FakeLog, FakeStdout }

test "the visitor sees the captions that they asked for" {
  var stdout = FakeStdout.new()
  code = with Console = edit stdout, Log = FakeLog.new() { main() }
  expect code == 0
  expect stdout.out.utf8_lossy().lines() == [
    "205: {gallery[4].1}",
    "101: {gallery[1].1}",
    "102: (no caption)",
    "103: there's no caption with that number",
    "204: {gallery[3].1}",
    "1: {gallery[0].1}",
  ]
}
