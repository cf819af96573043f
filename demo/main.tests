import system { FakeLog, FakeStdout }

// Each cluster has 42 edges on its border, and 12 pairs of clusters share 7 each.
test "the map shows each border once, and two handovers" {
  var stdout = FakeStdout.new()
  code = with Console = edit stdout, Log = FakeLog.new() { main() }
  expect code == 0
  picture = stdout.out.utf8_lossy()
  expect picture.count("stroke='#233044'") == 7 * 42 - 12 * 7
  expect picture.count("crimson") == 2
}
