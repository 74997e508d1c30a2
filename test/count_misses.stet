// Avoiding overlaps is a search that can miss, so this counts how often it does, as a built
// program.
import flowmap { Destination, FlowMap, Obstacle, Point, point }
import math { tau }
import random { Rng }
import /tests/support/maps { island }
import /tests/support/ways { detour }

// Draws maps of one kind, and says whether few enough have a band on a band or on itself.
fn is_rarely_tangled(name: Str, count: Size, limit: Int, draw: fn(edit Rng) -> FlowMap) -> Bool {
  var rng = random.new(1), tangled = 0
  for _ in 0..count {
    if is_tangled(draw(edit rng)) { tangled += 1 }
  }

  Console.print("{name}: {tangled} of {count} are tangled, and {limit} may be")
  tangled <= limit
}

fn is_tangled(map: FlowMap) -> Bool { map.overlaps.any(each => each.other is not :obstacle(_)) }

fn draw(destinations: [Destination], obstacles: [Obstacle], max_width: F64) -> FlowMap {
  flowmap.layout(point(0.0, 0.0), destinations, obstacles, max_width) catch e { panic("{e}") }
}

// From 3 to 15 destinations, each in the middle of its own island.
fn islanders(edit rng: Rng) -> FlowMap {
  count = rng.between(3, 15)
  var destinations = List<Destination>()
  while destinations.size < count {
    at = point(100.0 + 800.0 * rng.float(), 600.0 * rng.float() - 300.0)
    if destinations.all(other => (other.at - at).length() > 70.0) {
      destinations.push(Destination { at, amount: rng.between(1, 100) })
    }
  }

  draw(destinations, destinations.map(each => island(each.at)), 20.0)
}

// From 4 to 14 ports, just off the capes and bays of three ragged islands.
fn ports(edit rng: Rng, max_width: F64, corner_count: Size) -> FlowMap {
  centers = [point(300.0, 180.0), point(450.0, -200.0), point(750.0, 100.0)]
  islands = centers.map(center => Obstacle {
    outline: List.filled_by(corner_count, i => {
      angle = tau * F64(i) / F64(corner_count)
      center + point(angle.cos(), angle.sin()) * (90.0 + 50.0 * rng.float())
    }),
  })

  var destinations = List<Destination>()
  for _ in 0..rng.between(4, 14) {
    which = rng.below(centers.size)
    corner = islands[which].outline[rng.below(corner_count)]
    at = corner + (corner - centers[which]).normalize_or_zero() * (2.0 + 6.0 * rng.float())
    if destinations.all(other => (other.at - at).length() > 22.0) {
      destinations.push(Destination { at, amount: rng.between(1, 10).pow(2) })
    }
  }

  draw(destinations, islands, max_width)
}

// From 3 to 15 destinations among up to 4 islands, from an origin that's `depth` inland.
fn exports(edit rng: Rng, depth: F64) -> FlowMap {
  (island_count, count) = (rng.between(1, 4), rng.between(3, 15))
  var centers = List<Point>(), destinations = List<Destination>()
  while centers.size < island_count {
    at = point(200.0 + 700.0 * rng.float(), 600.0 * rng.float() - 300.0)
    if centers.all(other => (other - at).length() > 150.0) { centers.push(at) }
  }

  while destinations.size < count {
    at = point(100.0 + 800.0 * rng.float(), 600.0 * rng.float() - 300.0)
    is_at_sea = centers.all(center => (center - at).length() > 70.0)
    if is_at_sea and destinations.all(other => (other.at - at).length() > 70.0) {
      destinations.push(Destination { at, amount: rng.between(1, 100) })
    }
  }

  mainland = Obstacle.rectangle(point(-400.0, -400.0), point(depth, 400.0))
  draw(destinations, [mainland] + centers.map(island), 20.0)
}

// Whether the way to any destination is over 1.6 times the straight distance.
fn has_long_way(map: FlowMap) -> Bool {
  any tip, band in map.bands { band.arrowhead is not none and detour(map, tip) > 1.6 }
}

fn is_mostly_direct(depth: F64) -> Bool {
  var rng = random.new(1)
  maps = List.filled_by(400, _ => exports(edit rng, depth))
  (tangled, long) = (maps.count(is_tangled), maps.count(has_long_way))
  Console.print("{depth} inland: {tangled} of 400 are tangled, and {long} have a long way")
  tangled <= 20 and long <= 40
}

fn main() -> u8 {
  results = [
    is_rarely_tangled("an island each", 400, 40, islanders),
    is_rarely_tangled("ports", 400, 2, (edit rng) => ports(edit rng, 24.0, 12)),
    is_rarely_tangled(
      "thin bands to jagged coasts",
      200,
      2,
      (edit rng) => ports(edit rng, 2.0, 40),
    ),
    is_mostly_direct(1.0),
    is_mostly_direct(20.0),
    is_mostly_direct(60.0),
  ]
  if results.all(passed => passed) { 0 } else { 1 }
}
