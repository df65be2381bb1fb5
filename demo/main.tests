import system { FakeLog, FakeStdout }

test "the minutes outlast every attempt on them, until they're due" {
  var stdout = FakeStdout.new()
  code = with Console = edit stdout, Log = FakeLog.new() { main() }
  expect code == 0
  expect stdout.out.utf8_lossy().lines() == [
    "The minutes are sealed, and kept until 2034-01-07",
    "  truncate them: refused, the file is sealed",
    "  write through the other link: refused, the file is sealed",
    "  rename over them: refused, the file is sealed",
    "  move them out of a held folder: done",
    "  they're still held by: road contract audit",
    "On 2034-01-08, due for disposal: 0",
    "The hold is released",
    "On 2034-01-08, due for disposal: 1",
    "  /scratch/january = /web/latest, kept until 2034-01-07",
    "  dispose of them: done",
  ]
}
