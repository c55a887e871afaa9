import system { FakeLog, FakeStdout }

test "the demo commits every gesture but the canceled one" {
  var stdout = FakeStdout.new()
  code = with Console = edit stdout, Log = FakeLog.new() { main() }
  expect code == 0
  output = stdout.out.utf8_lossy()
  expect output.lines().filter_map(line => line.cut_text("commit ").1)
    == ["[80, 100]", "[120, 120]", "[60, 120]", "[100, 200]"]
}
