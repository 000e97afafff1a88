// The tests of connections.stet are in tests/, beside this file.
import system { FakeLog, FakeStdout }

test "the demo serves six clients with two connections" {
  var stdout = FakeStdout.new()
  with Console = edit stdout, Log = FakeLog.new() { main() }
  lines = stdout.out.utf8_lossy()
  expect lines.count("opens") == 2 and lines.count("closes") == 2
  expect lines.ends_with("6 clients were served\n")
}
