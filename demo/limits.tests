import system { FakeLog, FakeStdout }

test "the limits pass over a near copy" {
  var stdout = FakeStdout.new()
  code = with Console = edit stdout, Log = FakeLog.new() { main() }
  text = stdout.out.utf8_lossy()
  expect code == 0
    and text.lines() == [
      "310.00: Lisbon from 2027-06-05",
      "322.00: Lisbon from 2027-06-12",
      "337.00: Naples from 2027-06-05",
    ]
}
