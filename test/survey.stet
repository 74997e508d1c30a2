// Avoiding overlaps is a search that can miss, so this counts how often it does, as a built
// program.
import flowmap { Destination, FlowMap, Obstacle, point }
import math { tau }
import random { Rng }

// Draws maps of one kind, and says whether few enough have a band on a band or on itself.
fn is_rarely_tangled(name: Str, count: Size, limit: Int, draw: fn(edit Rng) -> FlowMap) -> Bool {
  var rng = random.new(1), tangled = 0
  for _ in 0..count {
    if draw(edit rng).overlaps.any(each => each.other is not :obstacle(_)) { tangled += 1 }
  }

  Console.print("{name}: {tangled} of {count} are tangled, and {limit} may be")
  tangled <= limit
}

fn draw(destinations: [Destination], obstacles: [Obstacle], max_width: F64) -> FlowMap {
  flowmap.layout(point(0.0, 0.0), destinations, obstacles, max_width) catch e { panic("{e}") }
}

// From 3 to 15 destinations, each in the middle of its own island.
fn islanders(edit rng: Rng) -> FlowMap {
  count = rng.between(3, 15)
  var destinations = List<Destination>()
  while destinations.size < count {
    at = point(100.0 + 800.0 * rng.float(), 600.0 * rng.float() - 300.0)
    if destinations.all(other => (other.at - at).length() > 70.0) {
      destinations.push(Destination { at, amount: rng.between(1, 100) })
    }
  }

  half = point(25.0, 25.0)
  draw(
    destinations,
    destinations.map(each => Obstacle.rectangle(each.at - half, each.at + half)),
    20.0,
  )
}

// From 4 to 14 ports, just off the capes and bays of three ragged islands.
fn ports(edit rng: Rng, max_width: F64, corner_count: Size) -> FlowMap {
  centers = [point(300.0, 180.0), point(450.0, -200.0), point(750.0, 100.0)]
  islands = centers.map(center => Obstacle {
    outline: List.filled_by(corner_count, i => {
      angle = tau * F64(i) / F64(corner_count)
      center + point(angle.cos(), angle.sin()) * (90.0 + 50.0 * rng.float())
    }),
  })

  var destinations = List<Destination>()
  for _ in 0..rng.between(4, 14) {
    island = rng.below(centers.size)
    corner = islands[island].outline[rng.below(corner_count)]
    at = corner + (corner - centers[island]).normalize_or_zero() * (2.0 + 6.0 * rng.float())
    if destinations.all(other => (other.at - at).length() > 22.0) {
      destinations.push(Destination { at, amount: rng.between(1, 10).pow(2) })
    }
  }

  draw(destinations, islands, max_width)
}

fn main() -> u8 {
  results = [
    is_rarely_tangled("an island each", 400, 40, islanders),
    is_rarely_tangled("ports", 400, 2, (edit rng) => ports(edit rng, 24.0, 12)),
    is_rarely_tangled(
      "thin bands to jagged coasts",
      200,
      2,
      (edit rng) => ports(edit rng, 2.0, 40),
    ),
  ]
  if results.all(passed => passed) { 0 } else { 1 }
}
