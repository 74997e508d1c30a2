// A distant destination makes no difference to flows that are nowhere near it. test/distant.stet
// times such maps.
import flowmap { layout }
import ./helpers { home, to }

test "a grid has no overlaps, with one destination far off the other way" {
  set_time_limit(120s)
  grid = List.filled_by(100, i => to(100.0 + 30.0 * F64(i / 10), 30.0 * F64(i % 10) - 150.0, 10))
  expect layout(home, grid + [to(-100_000.0, 0.0, 10)], [], 10.0).overlaps == []
}
