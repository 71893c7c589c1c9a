import system { FakeLog, FakeStdout }

test "ten trips are found after reading about a thousand offers of each list" {
  var stdout = FakeStdout.new()
  code = with Console = edit stdout, Log = FakeLog.new() { main() }
  text = stdout.out.utf8_lossy()
  lines = text.lines()
  expect code == 0 and lines.size == 13
  expect lines[0]
    == "381.28  Athens    2027-05-01 to 2027-05-08  flight 187.49, room 155.71, transfer 38.08"
  expect lines[10] == "Read 1048 of 1,000,000,000 flights"
}
