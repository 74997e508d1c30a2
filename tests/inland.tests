// The flow from an origin on land gets to the sea near the origin, and takes no long way round.
import flowmap { Destination, FlowMap, Obstacle, point }
import math { tau }
import random
import ./support/flow_rules { sound_layout }
import ./support/maps { block, island, polygon, to }
import ./support/measures { length_ashore, reports, trunk_count }
import ./support/random_maps { any_island, roomy }
import ./support/request { Request }
import ./support/ways { detour, way, way_length }

// The origin is `depth` from its east coast.
fn mainland(depth: F64) -> Obstacle { block(-400.0, -400.0, depth, 400.0) }

// Each trunk is reported on the first obstacle. `others` are the rest of the map's overlaps, as an
// arrow and the obstacle that it's on.
fn expect_trunks_ashore(map: FlowMap, others: [(Int, Int)] = []) {
  for i, band in map.bands {
    expect reports(map).has((i, :obstacle(0))) == (band.parent is none)
  }

  for (arrow, obstacle) in others { expect reports(map).has((arrow, :obstacle(obstacle))) }
  expect map.overlaps.size == trunk_count(map) + others.size
}

fn expect_direct(destinations: [Destination], obstacles: [Obstacle], max_detour: F64) {
  map = sound_layout(Request { destinations, obstacles })
  expect_trunks_ashore(map)
  for i in 0..destinations.size { expect detour(map, i) <= max_detour }
}

test "an arrow doesn't loop round an island that's nowhere near its way" {
  (depth, max_detour) = each((1.0, 1.25), (60.0, 1.6))
  expect_direct(
    [to(100.0, 250.0, 10), to(750.0, 200.0, 30)],
    [mainland(depth), island(point(400.0, 300.0))],
    max_detour,
  )

  expect_direct(
    [to(100.0, 100.0, 60), to(100.0, 300.0, 20), to(900.0, 250.0, 50)],
    [mainland(depth), island(point(800.0, 300.0))],
    max_detour,
  )
}

test "arrows from a port just inland don't cross in open sea" {
  expect_direct(
    [to(100.0, 200.0, 60), to(450.0, 50.0, 40), to(250.0, 250.0, 90)],
    [mainland(1.0), island(point(700.0, 0.0)), island(point(200.0, 300.0))],
    max_detour: 1.3,
  )
}

test "flows to the north don't set off south" {
  west = [(412.0, 272.0), (480.0, 272.0), (520.0, 240.0), (580.0, 216.0), (560.0, 156.0)]
  south = [(528.0, 136.0), (492.0, 92.0), (448.0, 20.0), (420.0, 40.0), (436.0, 160.0)]
  east = [(696.0, 380.0), (848.0, 364.0), (924.0, 288.0), (800.0, 100.0), (756.0, 256.0)]
  land = [polygon(west[..] + south + [(396.0, 220.0)]), polygon(east[..] + [(652.0, 296.0)])]
  origin = point(532.0, 148.0)
  destinations = [to(1000.0, 200.0, 620), to(680.0, 420.0, 210), to(428.0, 396.0, 110)]
  map = sound_layout(Request { origin, destinations, obstacles: land, max_width: 24.0 })
  expect_trunks_ashore(map)
  for i, longest in [610.0, 455.0, 565.0] { expect way_length(map, i) <= longest }
}

test "a trunk gets to the sea near its origin, and heads for its destination" {
  land = block(-100.0, -300.0, 500.0, 40.0)
  map = sound_layout(Request { destinations: [to(600.0, 0.0, 100)], obstacles: [land] })
  expect reports(map) == [(0, :obstacle(0))]
  expect length_ashore(map, 0, land) <= 120.0 and detour(map, 0) <= 1.3
}

test "flows from land to islands take no long way round" {
  destinations = [to(200.0, -200.0, 10), to(400.0, -100.0, 30), to(400.0, 200.0, 20)]
  land = [mainland(60.0)] + destinations.map(each => island(each.at))
  map = sound_layout(Request { destinations, obstacles: land })
  expect_trunks_ashore(map, others: [(0, 1), (1, 2), (2, 3)])
  for i in 0..destinations.size { expect detour(map, i) <= 1.4 }
}

test "an arrow to the origin's own land goes overland" {
  map = sound_layout(Request {
    destinations: [to(-300.0, 0.0, 50), to(400.0, 0.0, 50)],
    obstacles: [mainland(1.0)],
  })

  expect reports(map) == [(0, :obstacle(0)), (1, :obstacle(0))] and trunk_count(map) == 2
  expect map.bands.all(band => band.centerline.all(at => at.y.abs() < 0.1))
}

// The coast is x = 0, and runs far enough that it's the nearest from any depth.
test "however far inland the origin is, its flows are about as direct as from the shore" {
  var rng = random.new(each(0..8))
  (depth, has_islands) = (each(0.2, 8.0, 150.0, 2000.0), rng.chance(0.5))
  destinations = roomy(edit rng)
  var land: List<Obstacle> = [block(-9000.0, -5000.0, 0.0, 5000.0)], own = List<(Int, Int)>()
  for i, destination in destinations {
    if not has_islands { break }

    own.push((i, land.size))
    land.push(any_island(edit rng, destination.at, 35.0))
  }

  from_shore = sound_layout(Request { destinations, obstacles: land })
  map = sound_layout(Request { origin: point(-depth, 0.0), destinations, obstacles: land })
  expect_trunks_ashore(map, others: own)
  for i in 0..destinations.size {
    expect way_length(map, i) <= depth + 1.25 * way_length(from_shore, i)
  }
}

test "a flow from anywhere on a continent crosses little more of it than it has to" {
  var rng = random.new(each(0..24))
  origin = point(790.0 * rng.float() - 395.0, 590.0 * rng.float() - 295.0)
  (land, angle) = (block(-400.0, -300.0, 400.0, 300.0), tau * rng.float())
  destination = to(700.0 * angle.cos(), 700.0 * angle.sin(), 1)
  map = sound_layout(Request {
    origin,
    destinations: [destination],
    obstacles: [land, island(point(origin.x, 2000.0))],
    max_width: each(20.0, 2.0),
  })

  depth = min(400.0 - origin.x.abs(), 300.0 - origin.y.abs())
  expect reports(map) == [(0, :obstacle(0))] and length_ashore(map, 0, land) <= 2.0 * depth + 30.0

  // It may have to go round the continent, but not wide of it.
  expect map.bands[0].centerline.all(at => at.length() < 720.0)
}

test "a flow from a landlocked country goes straight out, and is reported on its neighbor too" {
  var countries = List.filled_by(9, i => {
    (x, y) = (100.0 * F64(i / 3) - 150.0, 100.0 * F64(i % 3) - 150.0)
    block(x, y, x + 100.0, y + 100.0)
  })

  countries.push(island(point(900.0, 0.0)))
  origin = point(each(0.0, 20.0, 45.0), each(0.0, -20.0))
  map = sound_layout(Request {
    origin,
    destinations: [to(500.0, 100.0, 1)],
    obstacles: countries,
    max_width: 10.0,
  })

  expect map.overlaps.size == 2 and detour(map, 0) <= 1.02
  expect [4, 7].all(country => reports(map).has((0, :obstacle(country))))
}

test "a flow leaves by a gulf that points at its origin, or a river that it fits" {
  (head, half, max_width) = each((point(100.0, 75.0), 35.0, 10.0), (point(0.0, 4.0), 3.0, 2.0))
  inlet = [
    (900.0, head.y - half),
    (head.x, head.y - 3.0),
    (head.x, head.y + 3.0),
    (900.0, head.y + half),
  ]
  land = polygon(
    [(-2000.0, -2000.0), (900.0, -2000.0)][..] + inlet + [(900.0, 2000.0), (-2000.0, 2000.0)]
  )
  map = sound_layout(Request {
    destinations: [to(1300.0, 400.0, 1), to(1200.0, -300.0, 1)],
    obstacles: [land],
    max_width,
  })

  expect_trunks_ashore(map)
  for i in 0..2 {
    expect length_ashore(map, i, land) <= 3.0 * head.length() + 30.0
  }
}

test "arrows that go overland share a trunk, and keep to the land" {
  land = mainland(each(1.0, 60.0))
  destinations = [to(-200.0, 120.0, 30), to(-260.0, 20.0, 30), to(300.0, 250.0, 40)]
  map = sound_layout(Request { destinations, obstacles: [land] })
  expect map.bands[0].parent == map.bands[1].parent and trunk_count(map) == 2
  expect map.overlaps.all(overlap => overlap.other == :obstacle(0))
  for i in 0..2 { expect way(map, i).all(at => at.x <= 0.0) }
}

test "an origin that's within a graze of the shore takes no long way round, and isn't reported" {
  land = [mainland(0.05), island(point(800.0, 300.0))]
  map = sound_layout(Request {
    destinations: [to(100.0, 300.0, 20), to(900.0, 250.0, 50)],
    obstacles: land,
  })

  expect map.overlaps == [] and detour(map, 0) <= 1.25 and detour(map, 1) <= 1.25
}

test "a lake that's nearer than the sea sends no arrow the long way round" {
  coast = [(-900.0, -900.0), (200.0, -900.0), (200.0, 900.0), (-900.0, 900.0), (-900.0, -900.0)]
  (west, east) = each((-100.0, -20.0), (-100.0, -1.0), (30.0, 110.0))
  lake = [(west, -60.0), (west, 60.0), (east, 60.0), (east, -60.0), (west, -60.0)]
  expect_direct(
    [to(400.0, 350.0, 10), to(900.0, 200.0, 30), to(350.0, -300.0, 30)],
    [polygon(coast[..] + lake), island(point(700.0, 400.0))],
    max_detour: 1.25,
  )
}

test "an origin that's on a border isn't taken to be on the shore" {
  land = [block(-400.0, -400.0, 60.0, 0.0), block(-400.0, 0.0, 60.0, 400.0)]
  destinations = [to(100.0, 250.0, 10), to(750.0, 200.0, 30)]
  origin = point(0.0, each(0.0, 0.05, -0.05))
  map = sound_layout(Request {
    origin,
    destinations,
    obstacles: land[..] + [island(point(400.0, 300.0))],
  })

  expect detour(map, 0) <= 1.25 and detour(map, 1) <= 1.25
  expect map.overlaps.all(
    each => map.bands[each.band].parent is none and each.other is :obstacle(0 | 1)
  )
}

test "an arrow along the origin's own coast goes by sea, and one that's far inland goes overland" {
  land = block(-900.0, -900.0, 1.0, 900.0)
  by_sea = sound_layout(Request { destinations: [to(-20.0, 350.0, 100)], obstacles: [land] })
  expect length_ashore(by_sea, 0, land) <= 60.0 and detour(by_sea, 0) <= 1.1

  overland = sound_layout(Request { destinations: [to(-300.0, 100.0, 100)], obstacles: [land] })
  expect detour(overland, 0) <= 1.0001
  for map in [by_sea, overland] { expect reports(map) == [(0, :obstacle(0))] }
}

test "a flow from land goes round a small neighbor" {
  land = [mainland(100.0), block(100.0, -30.0, 160.0, 30.0)]
  expect_direct([to(600.0, 0.0, 100)], land, max_detour: 1.1)
}

test "a flow from land goes straight across a neighbor that has all of the near coast" {
  land = [mainland(100.0), block(100.0, -400.0, 130.0, 400.0)]
  map = sound_layout(Request { destinations: [to(600.0, 0.0, 100)], obstacles: land })
  expect_trunks_ashore(map, others: [(0, 1)])
  expect detour(map, 0) <= 1.0001
}

// An origin that's exactly on a west coast counts as inside it, but needs no way to the sea.
test "an arrow from the shore goes overland too, unless it can keep to the sea" {
  land = block(0.0, -900.0, 900.0, 900.0)
  by_sea = sound_layout(Request { destinations: [to(20.0, 350.0, 100)], obstacles: [land] })
  expect length_ashore(by_sea, 0, land) <= 60.0

  overland = sound_layout(Request { destinations: [to(300.0, 100.0, 100)], obstacles: [land] })
  expect detour(overland, 0) <= 1.0001
}

// They're a right angle apart, so they only just join, and their fork rounds onto the origin.
test "a fork that's right on an origin on land is reached as the origin is" {
  destinations = [to(1217.0, 1249.0, 5), to(1249.0, 783.0, 5)]
  land = block(600.0, 600.0, 1001.0, 1400.0)
  map = sound_layout(Request { origin: point(1000.0, 1000.0), destinations, obstacles: [land] })
  expect trunk_count(map) == 1
  expect_trunks_ashore(map)
}
