import system { FakeLog, FakeStdout }

test "the demo copies what each gesture selected" {
  var stdout = FakeStdout.new()
  code = with Console = edit stdout, Log = FakeLog.new() { main() }
  expect code == 0
  printed = stdout.out.utf8_lossy()
  expect printed.lines().filter_map(line => line.strip_prefix("  copy "))
    == [`"dry at noon.\nBring boots.\nLow\t12:10\nHigh\t18:25"`, `"The causeway"`, `" is dry"`]
}
