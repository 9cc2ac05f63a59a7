import system { FakeLog, FakeStdout }

test "the demo prints a measurement and a target for every key" {
  set_time_limit(120s)
  var stdout = FakeStdout.new()
  code = with Console = edit stdout, Log = FakeLog.new() { main() }
  text = stdout.out.utf8_lossy()
  expect code == 0 and text.lines().size == 89 + 1 + 89
  expect text.lines()[49]
    == "A4      440.000        16  0.0006631   0.0006631  4:2, 3.55 cents wide"
  expect text.lines()[90 + 88]
    == "C8      4258.098           29.56  0.0220144  measured        -29.56  used"
}
