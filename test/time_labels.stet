// Times how much a thousand labels add to a layout, as a built program.
import flowmap { Destination, Label, Labeling, point }

const origin = point(0.0, 0.0)

// The small labels all have room, and add about 0.1 seconds. The large ones would cover the map
// twice over, so each tries every place, and they add about 1.
const sizes = [(30.0, 8.0, 2s), (150.0, 40.0, 10s)]

fn main() -> u8 {
  destinations = List.filled_by(1000, i => Destination {
    at: point(200.0 + 80.0 * F64(i / 25), -500.0 + 40.0 * F64(i % 25)),
    amount: 1,
  })

  start = Clock.monotonic()
  map = flowmap.layout(origin, destinations, [], 20.0)
  plain_time = Clock.monotonic() - start

  var has_passed = true
  for (width, height, limit) in sizes {
    labeling = Labeling { labels: List.filled(destinations.size, Label { width, height }) }
    restart = Clock.monotonic()
    result = flowmap.layout_with_labels(origin, destinations, [], labeling, 20.0)
    added = Clock.monotonic() - restart - plain_time

    Console.print("{width} by {height}: {added} more, {result.clashes.size} clashes")
    is_whole = result.map == map and result.labels.count(label => label is not none) == 1000
    if not is_whole or added >= limit { has_passed = false }
  }

  if has_passed { 0 } else { 1 }
}
