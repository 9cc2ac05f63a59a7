import system { FakeLog, FakeStdout }

test "the demo prints a line for every key" {
  set_time_limit(120s)
  var stdout = FakeStdout.new()
  code = with Console = edit stdout, Log = FakeLog.new() { main() }
  text = stdout.out.utf8_lossy()
  expect code == 0 and text.lines().size == 89
  expect text.lines()[49]
    == "A4      440.000        16  0.0006631   0.0006631  4:2, 3.55 cents wide"
}
