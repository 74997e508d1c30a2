// Seas of many islands, for the scripts that time them.
import flowmap { Destination, Obstacle, Point, point }
import math { tau }
import random { Rng }
import ./ways { detour }

pub data Sea {
  name: Text,
  origin: Point = point(0.0, 0.0),
  destinations: List<Destination>,
  islands: List<Obstacle>,
  max_width: F64 = 10.0,
}

pub fn grid(side: Size, corner: Point, spacing: F64, radius: F64) -> List<Obstacle> {
  List.filled_by(side * side, i => {
    Obstacle.circle(corner + point(F64(i / side), F64(i % side)) * spacing, radius)
  })
}

// It's from 0.6 to 1.2 of `radius` from its center. The more corners it has, the less each juts.
fn ragged(edit rng: Rng, center: Point, radius: F64, corner_count: Size) -> Obstacle {
  (phase, roughness) = (tau * rng.float(), min(0.3, 10.0 / F64(corner_count)))
  outline = List.filled_by(corner_count, i => {
    angle = tau * F64(i) / F64(corner_count)
    share = 1.05 + 0.15 * (3.0 * angle + phase).sin() - roughness * rng.float()
    center + point(angle.cos(), angle.sin()) * (radius * share)
  })

  Obstacle { outline }
}

pub const continents = [point(-150.0, 0.0), point(600.0, 230.0), point(1000.0, -280.0)]

fn anywhere_at_sea(edit rng: Rng) -> Point {
  loop {
    at = point(200.0 + 1800.0 * rng.float(), 1000.0 * rng.float() - 500.0)
    if continents.all(center => (center - at).length() > 240.0) { return at }
  }
}

// A port on a continent's coast ships to 16 others, past more land and clusters of ragged islands.
pub fn world(seed: Int, island_count: Size) -> Sea {
  var rng = random.new(seed), destinations = List<Destination>()
  var islands = continents.map(center => ragged(edit rng, center, 180.0, 200))
  while destinations.size < 16 {
    at = anywhere_at_sea(edit rng)
    if destinations.all(other => (other.at - at).length() > 60.0) {
      destinations.push(Destination { at, amount: rng.between(1, 30) })
    }
  }

  var cluster = anywhere_at_sea(edit rng)
  while islands.size < continents.size + island_count {
    if rng.chance(0.04) { cluster = anywhere_at_sea(edit rng) }

    center = cluster + point(rng.float() - 0.5, rng.float() - 0.5) * 120.0
    if destinations.any(port => (port.at - center).length() < 40.0) { continue }

    (radius, corner_count) = (1.5 + 4.0 * rng.float(), rng.between(6, 20))
    islands.push(ragged(edit rng, center, radius, corner_count))
  }

  origin = islands[0].outline[0]
  Sea { name: "world {seed} of {island_count} islands", origin, destinations, islands }
}

// Whether it's laid out in time, with few enough overlaps and no long way round.
pub fn Sea.passes(self, limit: Duration, max_detour: F64 = 1.3, max_overlaps: Int = 0) -> Bool {
  start = Clock.monotonic()
  map = flowmap.layout(@origin, @destinations, @islands, @max_width)
  time = Clock.monotonic() - start

  var longest = 1.0
  for tip in 0..@destinations.size { longest = max(longest, detour(map, tip)) }
  Console.print("{@name}: {time}, {map.overlaps.size} overlaps, detour {longest.to_fixed(2)}")
  time < limit and map.overlaps.size <= max_overlaps and longest <= max_detour
}
