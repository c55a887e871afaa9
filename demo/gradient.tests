import system { FakeLog, FakeStdout }

test "the gradient saves each color with its own thumb" {
  var stdout = FakeStdout.new()
  code = with Console = edit stdout, Log = FakeLog.new() { main() }
  expect code == 0
  expect stdout.out.utf8_lossy()
    == "save red green blue at [0, 25, 100]\nsave green blue at [25, 100]\n"
}
