import system { FakeLog, FakeStdout }

// Each cluster has 42 edges on its border, and 12 pairs of clusters share 7 each.
test "the map shows a loop around each cluster, and two handovers" {
  var stdout = FakeStdout.new()
  code = with Console = edit stdout, Log = FakeLog.new() { main() }
  expect code == 0
  picture = stdout.out.utf8_lossy()
  borders = picture.lines().filter(line => line.contains("stroke='#233044'"))
  expect borders.size == 7

  var edges = Set<List<Text>>()
  for border in borders {
    points = (try border.split('\'').get(1)).words().map(point => "{point}")
    expect points.size == 42
    for at in 0..42 { edges.add([points[at], points[(at + 1) % 42]].sorted()) }
  }

  expect edges.size == 7 * 42 - 12 * 7
  expect picture.count("crimson") == 2
}
