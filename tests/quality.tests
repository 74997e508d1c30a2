// Reporting every overlap would keep the rules, so these check that fair maps have none.
import flowmap { Destination, FlowMap, Obstacle, Point, layout, point }
import math { tau }
import random
import ./support/flow_rules { clean_layout }
import ./support/maps { block, fan, to, usual_origin }
import ./support/measures { trunk_count }
import ./support/request { Request }

fn fair_layout(
  destinations: [Destination],
  obstacles: [Obstacle] = [],
  max_width: F64 = 30.0,
) -> FlowMap {
  clean_layout(Request { destinations, obstacles, max_width })
}

test "destinations on one side share a trunk" { expect trunk_count(fair_layout(fan)) == 1 }

test "destinations on opposite sides don't" {
  expect trunk_count(fair_layout([to(300.0, 0.0, 3), to(-300.0, 0.0, 1)])) == 2
}

test "destinations in a line" {
  _ = fair_layout(List.filled_by(8, i => to(100.0 * F64(i + 1), 0.0, 10)))
}

test "destinations in a ring" {
  ring = List.filled_by(24, i => tau * F64(i) / 24.0)
  _ = fair_layout(ring.map(angle => to(400.0 * angle.cos(), 400.0 * angle.sin(), 10)))
}

test "two destinations in one place" { _ = fair_layout([to(400.0, 0.0, 5), to(400.0, 0.0, 5)]) }

test "an obstacle dead ahead" {
  wall = Obstacle { outline: [point(300.0, -200.0), point(300.0, 200.0)] }
  obstacle =
    each(Obstacle.circle(point(300.0, 0.0), 120.0), block(250.0, -200.0, 350.0, 200.0), wall)
  _ = fair_layout(fan, [obstacle])
}

// Going round would take a band more than 900 from the origin's line.
fn strait(width: F64) -> List<Obstacle> {
  [block(200.0, 80.0, 400.0, 900.0), block(200.0, -900.0, 400.0, 80.0 - width)]
}

fn goes_round(map: FlowMap) -> Bool {
  map.bands.any(band => band.centerline.any(at => at.y.abs() > 900.0))
}

test "a trunk takes a strait that's just wide enough, and goes round one that isn't" {
  expect not goes_round(fair_layout(fan, strait(36.0)))
  expect goes_round(fair_layout(fan, strait(24.0)))
}

test "a thin band takes a strait that the widest couldn't" {
  expect not goes_round(fair_layout(fan + [to(-300.0, 0.0, 150)], strait(15.0)))
}

test "a channel that doubles back" {
  _ = fair_layout(fan, [block(150.0, -900.0, 170.0, 200.0), block(300.0, -200.0, 320.0, 900.0)])
}

test "an origin in a bay that opens away from the destinations" {
  bay = [
    block(80.0, -90.0, 100.0, 90.0),
    block(-100.0, 70.0, 100.0, 90.0),
    block(-100.0, -90.0, 100.0, -70.0),
  ]
  _ = fair_layout(fan, bay)
}

test "ports on the coasts of an island" {
  ports = [to(300.0, 0.0, 4), to(400.0, 100.0, 2), to(500.0, 0.0, 3), to(450.0, -100.0, 1)]
  _ = fair_layout(ports, [block(300.0, -100.0, 500.0, 100.0)])
}

test "an origin on the coast, with a destination behind the land" {
  destinations = [to(-500.0, 0.0, 4), to(60.0, 300.0, 2)]
  _ = fair_layout(destinations, [block(-300.0, -100.0, 0.0, 100.0)])
}

test "only the arrow to a destination inside an obstacle lies on it" {
  map = layout(usual_origin, fan, [Obstacle.circle(point(720.0, 160.0), 50.0)], 30.0)
  expect map.overlaps.map(overlap => (overlap.band, overlap.other)) == [(0, :obstacle(0))]
}

fn scattered(seed: Int, count: Size, island_count: Size) -> (List<Destination>, List<Obstacle>) {
  var rng = random.new(seed), islands = List<Point>(), destinations = List<Destination>()
  for _ in 0..island_count {
    islands.push(point(200.0 + 800.0 * rng.float(), 600.0 * rng.float() - 300.0))
  }

  while destinations.size < count {
    next = to(80.0 + 900.0 * rng.float(), 600.0 * rng.float() - 300.0, rng.between(1, 12).pow(3))
    is_at_sea = islands.all(center => (center - next.at).length() > 80.0)
    if is_at_sea and destinations.all(other => (other.at - next.at).length() > 40.0) {
      destinations.push(next)
    }
  }

  (destinations, islands.map(center => Obstacle.circle(center, 60.0)))
}

test "scattered destinations among islands" {
  (destinations, islands) = scattered(each(0..20), 15, 4)
  _ = fair_layout(destinations, islands)
}

test "thinner bands don't bring overlaps, however thin they are" {
  (destinations, islands) = scattered(each(0..10), each(1, 4, 12), each(0, 6))
  _ = fair_layout(destinations, islands, each(3.0, 0.3, 0.001))
}

test "a thin band keeps off the corner that it rounds" {
  _ = fair_layout([to(1000.0, 50.0, 1)], [block(650.0, -150.0, 750.0, 50.0)], 3.0)
}

test "thin branches keep off each other in open water" {
  _ = fair_layout([to(1000.0, 50.0, 20), to(300.0, -100.0, 90)], [], 0.5)
}
