import system { FakeLog, FakeStdout }

test "the demo prints a picture with every market" {
  var stdout = FakeStdout.new()
  code = with Console = edit stdout, Log = FakeLog.new() { main() }
  svg = stdout.out.utf8_lossy()
  expect code == 0 and svg.starts_with("<svg ") and svg.ends_with("</svg>\n")
  expect markets.all(market => svg.contains(market.name))
}

test "the demo's labels are on the page, and off its legend" {
  labeled = exports()
  expect labeled.clashes == [] and labeled.map.overlaps == []
  for entry in labeled.labels {
    label = entry else panic("every market has a label")
    expect label.low.x >= 0.0 and label.low.y >= 0.0 and label.high().x <= 1000.0
    expect label.high().y <= if label.low.x < 560.0 { 600.0 } else { 640.0 }
  }
}
