import system { FakeLog, FakeStdout }

test "the demo follows the windows as they change" {
  var stdout = FakeStdout.new()
  code = with Console = edit stdout, Log = FakeLog.new() { main() }
  expect code == 0
  printed = stdout.out.utf8_lossy()
  expect printed.contains("> heron weir\n  Chapter 3: Grey [heron]s gather below the [weir].\n")
  expect printed.ends_with("> readings\n  no windows\n")
}
