import system { FakeLog, FakeStdout }

test "the editor hears each time that the interview leaves its place or returns" {
  var stdout = FakeStdout.new()
  with Console = edit stdout, Log = FakeLog.new() { main() }
  printed = stdout.out.utf8_lossy()
  expect printed.lines().filter(line => line.starts_with("  !")) == [
    "  ! Interview is at number 4, because Storm warning has its place.",
    "  ! Interview has its place back.",
    "  ! Interview is at number 1, because the page is too short.",
    "  ! Interview has its place back.",
  ]
}
