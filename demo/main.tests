import system { FakeStdout }

test "every contact that stayed online is still stored" {
  var stdout = FakeStdout.new()
  with Console = edit stdout { main() }
  printed = stdout.out.utf8_lossy()
  expect printed.contains("47 stayed online, and 47 are still stored")
  expect printed.contains("21 left, and 4 are still stored")
}
