import system { FakeLog, FakeStdout }

test "the visitor sees a line of each caption, and then the ones that they asked for" {
  var stdout = FakeStdout.new()
  code = with Console = edit stdout, Log = FakeLog.new() { main() }
  expect code == 0
  expect stdout.out.utf8_lossy().lines() == [
    "1: Welcome to the harbor museum. Ke…",
    "101: A ship's bell, cast in bronze in…",
    "102: (no caption)",
    "204: The lighthouse keeper's log. On …",
    "205: A sailor's valentine, made of so…",
    "90210: The last of the harbor's herring…",
    "",
    "205: {gallery[4].1}",
    "101: {gallery[1].1}",
    "102: (no caption)",
    "103: there's no caption with that number",
    "204: {gallery[3].1}",
    "1: {gallery[0].1}",
  ]
}
