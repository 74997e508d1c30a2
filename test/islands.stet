// Times seas of many islands, as a built program.
import flowmap { Destination, FlowMap, Obstacle, Point, point }

data Sea {
  name: Text,
  origin: Point = point(0.0, 0.0),
  destinations: List<Destination>,
  islands: List<Obstacle>,
  max_width: F64 = 10.0,
}

fn to(x: F64, y: F64, amount: Int) -> Destination { Destination { at: point(x, y), amount } }

fn grid(side: Size, corner: Point, spacing: F64, radius: F64) -> List<Obstacle> {
  List.filled_by(side * side, i => {
    Obstacle.circle(corner + point(F64(i / side), F64(i % side)) * spacing, radius)
  })
}

// The length of the way to a destination, as a multiple of its straight distance.
fn Sea.detour(self, map: FlowMap, tip: Int) -> F64 {
  var length = 0.0, at = @destinations[tip].at, next: Int? = tip
  while next is some(band) {
    for earlier in reverse map.bands[band].centerline {
      length += (at - earlier).length()
      at = earlier
    }

    next = map.bands[band].parent
  }

  length / (@destinations[tip].at - @origin).length()
}

// Whether it's laid out in time, with no overlaps and no long way round.
fn Sea.passes(self, limit: Duration, max_detour: F64 = 1.3) -> Bool {
  start = Clock.monotonic()
  map = flowmap.layout(@origin, @destinations, @islands, @max_width)
  time = Clock.monotonic() - start

  var detour = 1.0
  for tip in 0..@destinations.size { detour = max(detour, @detour(map, tip)) }
  Console.print("{@name}: {time}, {map.overlaps.size} overlaps, detour {detour.to_fixed(2)}")
  time < limit and map.overlaps.is_empty() and detour <= max_detour
}

fn main() -> u8 {
  small = Sea {
    name: "400 circles",
    destinations: List.filled_by(20, k => to(1150.0, -380.0 + 40.0 * F64(k), k + 1)),
    islands: grid(20, point(100.0, -475.0), 50.0, 3.0),
  }

  large = Sea {
    name: "1,600 circles",
    destinations: List.filled_by(20, k => to(2150.0, -950.0 + 100.0 * F64(k), k + 1)),
    islands: grid(40, point(100.0, -975.0), 50.0, 3.0),
  }

  remote = Sea {
    name: "1,600 circles far off",
    destinations: [to(400.0, 80.0, 60), to(400.0, -80.0, 39), to(380.0, -140.0, 1)],
    islands: grid(40, point(0.0, 1000.0), 30.0, 4.0) + [Obstacle.circle(point(200.0, 0.0), 50.0)],
    max_width: 20.0,
  }

  results = [small.passes(2s), large.passes(10s), remote.passes(2s)]
  if results.all(passed => passed) { 0 } else { 1 }
}
