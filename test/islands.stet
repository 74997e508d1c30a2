// Times seas of many islands, as a built program.
import flowmap { Destination, FlowMap, Obstacle, Point, point }
import math { tau }
import random { Rng }

data Sea {
  name: Text,
  origin: Point = point(0.0, 0.0),
  destinations: List<Destination>,
  islands: List<Obstacle>,
  max_width: F64 = 10.0,
}

fn to(x: F64, y: F64, amount: Int) -> Destination { Destination { at: point(x, y), amount } }

fn grid(side: Size, corner: Point, spacing: F64, radius: F64) -> List<Obstacle> {
  List.filled_by(side * side, i => {
    Obstacle.circle(corner + point(F64(i / side), F64(i % side)) * spacing, radius)
  })
}

// It's from 0.6 to 1.2 of `radius` from its center. The more corners it has, the less each juts.
fn ragged(edit rng: Rng, center: Point, radius: F64, corner_count: Size) -> Obstacle {
  (phase, roughness) = (tau * rng.float(), min(0.3, 10.0 / F64(corner_count)))
  outline = List.filled_by(corner_count, i => {
    angle = tau * F64(i) / F64(corner_count)
    share = 1.05 + 0.15 * (3.0 * angle + phase).sin() - roughness * rng.float()
    center + point(angle.cos(), angle.sin()) * (radius * share)
  })

  Obstacle { outline }
}

const continents = [point(-150.0, 0.0), point(600.0, 230.0), point(1000.0, -280.0)]

fn anywhere_at_sea(edit rng: Rng) -> Point {
  loop {
    at = point(200.0 + 1800.0 * rng.float(), 1000.0 * rng.float() - 500.0)
    if continents.all(center => (center - at).length() > 240.0) { return at }
  }
}

// A port on a continent's coast ships to 16 others, past more land and clusters of ragged islands.
fn world(seed: Int, island_count: Size) -> Sea {
  var rng = random.new(seed), destinations = List<Destination>()
  var islands = continents.map(center => ragged(edit rng, center, 180.0, 200))
  while destinations.size < 16 {
    at = anywhere_at_sea(edit rng)
    if destinations.all(other => (other.at - at).length() > 60.0) {
      destinations.push(Destination { at, amount: rng.between(1, 30) })
    }
  }

  var cluster = anywhere_at_sea(edit rng)
  while islands.size < continents.size + island_count {
    if rng.chance(0.04) { cluster = anywhere_at_sea(edit rng) }

    center = cluster + point(rng.float() - 0.5, rng.float() - 0.5) * 120.0
    if destinations.any(port => (port.at - center).length() < 40.0) { continue }

    (radius, corner_count) = (1.5 + 4.0 * rng.float(), rng.between(6, 20))
    islands.push(ragged(edit rng, center, radius, corner_count))
  }

  origin = islands[0].outline[0]
  Sea { name: "world {seed} of {island_count} islands", origin, destinations, islands }
}

// The same world with wider bands, and ports that are on the islands' own coasts. Some of those are
// too hemmed in to reach, so it needs every try.
fn crowded_world(seed: Int) -> Sea {
  var sea = world(seed, 1400), rng = random.new(seed)
  for edit port in sea.destinations {
    port.at = sea.islands[rng.between(continents.size, sea.islands.size - 1)].outline[0]
  }

  Sea { ..sea, name: "crowded {sea.name}", max_width: 24.0 }
}

// The length of the way to a destination, as a multiple of its straight distance.
fn Sea.detour(self, map: FlowMap, tip: Int) -> F64 {
  var length = 0.0, at = @destinations[tip].at, next: Int? = tip
  while next is some(band) {
    for earlier in reverse map.bands[band].centerline {
      length += (at - earlier).length()
      at = earlier
    }

    next = map.bands[band].parent
  }

  length / (@destinations[tip].at - @origin).length()
}

// Whether it's laid out in time, with few enough overlaps and no long way round.
fn Sea.passes(self, limit: Duration, max_detour: F64 = 1.3, max_overlaps: Int = 0) -> Bool {
  start = Clock.monotonic()
  map = flowmap.layout(@origin, @destinations, @islands, @max_width)
  time = Clock.monotonic() - start

  var detour = 1.0
  for tip in 0..@destinations.size { detour = max(detour, @detour(map, tip)) }
  Console.print("{@name}: {time}, {map.overlaps.size} overlaps, detour {detour.to_fixed(2)}")
  time < limit and map.overlaps.size <= max_overlaps and detour <= max_detour
}

fn main() -> u8 {
  small = Sea {
    name: "400 circles",
    destinations: List.filled_by(20, k => to(1150.0, -380.0 + 40.0 * F64(k), k + 1)),
    islands: grid(20, point(100.0, -475.0), 50.0, 3.0),
  }

  large = Sea {
    name: "1,600 circles",
    destinations: List.filled_by(20, k => to(2150.0, -950.0 + 100.0 * F64(k), k + 1)),
    islands: grid(40, point(100.0, -975.0), 50.0, 3.0),
  }

  remote = Sea {
    name: "1,600 circles far off",
    destinations: [to(400.0, 80.0, 60), to(400.0, -80.0, 39), to(380.0, -140.0, 1)],
    islands: grid(40, point(0.0, 1000.0), 30.0, 4.0) + [Obstacle.circle(point(200.0, 0.0), 50.0)],
    max_width: 20.0,
  }

  var results: List<Bool> = [small.passes(2s), large.passes(10s), remote.passes(2s)]

  // The order of the islands breaks ties between routes, and no case should depend on that luck.
  for (sea, limit) in [(small, 2s), (large, 10s)] {
    reversed = Sea { ..sea, name: "{sea.name} in reverse", islands: sea.islands.reversed() }
    results.push(reversed.passes(limit))
  }

  // The time allowed is in proportion to the islands, at the same rate as for 1,600 circles.
  for seed, island_count in [500, 500, 1400, 1400] {
    results.push(world(seed, island_count).passes(10s * island_count / 1600, max_detour: 1.6))
  }

  // This one takes several tries, and about 4 seconds on a quiet machine.
  results.push(world(4, 4000).passes(60s, max_detour: 1.6))

  // Three destinations are among circles that are too close for any strait to help the widest.
  packed = Sea {
    name: "1,600 circles close together",
    destinations: List.filled_by(20, k => to(800.0, 40.0 * F64(k) - 380.0, k + 1))
      + [to(505.0, 0.0, 200), to(405.0, 100.0, 5), to(405.0, -100.0, 40)],
    islands: grid(40, point(300.0, -195.0), 10.0, 2.0),
    max_width: 24.0,
  }

  // These take 7 to 9 seconds on a quiet machine, where finishing every search would take 23 to 30.
  results.push(packed.passes(20s, max_detour: 2.5, max_overlaps: 31))
  for (seed, max_overlaps) in [(0, 8), (1, 8), (2, 9)] {
    results.push(crowded_world(seed).passes(20s, max_detour: 2.0, max_overlaps))
  }

  if results.all(passed => passed) { 0 } else { 1 }
}
