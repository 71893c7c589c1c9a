import system { FakeLog, FakeStdout }

test "the search stops at its budget" {
  var stdout = FakeStdout.new()
  code = with Console = edit stdout, Log = FakeLog.new() { main() }
  text = stdout.out.utf8_lossy()
  expect code == 0
    and text.lines() == ["300.00", "400.00", "400.00", "400.00", "Done after 9 offers"]
}
