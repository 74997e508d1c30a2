import system { FakeLog, FakeStdout }

test "the demo prints a picture with every market" {
  var stdout = FakeStdout.new()
  code = with Console = edit stdout, Log = FakeLog.new() { main() }
  svg = stdout.out.utf8_lossy()
  expect code == 0 and svg.starts_with("<svg ") and svg.ends_with("</svg>\n")
  expect markets.all(market => svg.contains(market.name))
}
