import system { FakeLog, FakeStdout }

test "the demo finds both of its bugs, and the route that avoids the first" {
  var stdout = FakeStdout.new()
  code = with Console = edit stdout, Log = FakeLog.new() { main() }
  expect code == 0

  printed = stdout.out.utf8_lossy()
  expect printed.contains("first:\n  degrees_to_mercator and (write_csv or read_csv)\n")
  expect printed.contains("tower, name: the sample and [write_csv, read_csv] differ\n")
  expect printed.contains("name: [write_csv, read_csv] goes on changing it after the first of 3")
  expect printed.contains("name, degrees to csv: [write_csv] came back changed\n")
  expect printed.contains("mercator: [degrees_to_radians, radians_to_mercator] kept it, to within")
}
