import system { FakeLog, FakeStdout }

test "the demo draws all six panels" {
  set_time_limit(120s)
  var stdout = FakeStdout.new()
  code = with Console = edit stdout, Log = FakeLog.new() { main() }
  svg = stdout.out.utf8_lossy()
  expect code == 0 and svg.count("</g>") == 6
  expect svg.count("<polyline") > 50_000 and not svg.contains("NaN")
}
