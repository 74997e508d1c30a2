// The flow from an origin on land gets to the sea near the origin, and takes no long way round.
import flowmap { Destination, FlowMap, Obstacle, point }
import ./helpers {
  block, detour, home, island, length_ashore, polygon, reports, sound_layout, to, trunk_count,
}

// The origin is `depth` from its east coast.
fn mainland(depth: F64) -> Obstacle { block(-400.0, -400.0, depth, 400.0) }

// Each trunk is reported on the first obstacle. `others` are the rest of the map's overlaps, as an
// arrow and the obstacle that it's on.
fn expect_trunks_ashore(map: FlowMap, others: [(Int, Int)] = []) {
  for i, band in map.bands {
    expect reports(map).has((i, :obstacle(0))) == (band.parent is none)
  }

  for (arrow, obstacle) in others { expect reports(map).has((arrow, :obstacle(obstacle))) }
  expect map.overlaps.size == trunk_count(map) + others.size
}

fn expect_direct(destinations: [Destination], obstacles: [Obstacle], max_detour: F64) {
  map = sound_layout(home, destinations, obstacles, 20.0)
  expect_trunks_ashore(map)
  for i in 0..destinations.size { expect detour(map, i) <= max_detour }
}

test "an arrow doesn't loop round an island that's nowhere near its way" {
  (depth, max_detour) = each((1.0, 1.25), (60.0, 1.6))
  expect_direct(
    [to(100.0, 250.0, 10), to(750.0, 200.0, 30)],
    [mainland(depth), island(point(400.0, 300.0))],
    max_detour,
  )

  expect_direct(
    [to(100.0, 100.0, 60), to(100.0, 300.0, 20), to(900.0, 250.0, 50)],
    [mainland(depth), island(point(800.0, 300.0))],
    max_detour,
  )
}

test "arrows from a port just inland don't cross in open sea" {
  expect_direct(
    [to(100.0, 200.0, 60), to(450.0, 50.0, 40), to(250.0, 250.0, 90)],
    [mainland(1.0), island(point(700.0, 0.0)), island(point(200.0, 300.0))],
    max_detour: 1.3,
  )
}

test "flows to the north don't set off south" {
  west = [(412.0, 272.0), (480.0, 272.0), (520.0, 240.0), (580.0, 216.0), (560.0, 156.0)]
  south = [(528.0, 136.0), (492.0, 92.0), (448.0, 20.0), (420.0, 40.0), (436.0, 160.0)]
  east = [(696.0, 380.0), (848.0, 364.0), (924.0, 288.0), (800.0, 100.0), (756.0, 256.0)]
  land = [polygon(west[..] + south + [(396.0, 220.0)]), polygon(east[..] + [(652.0, 296.0)])]
  origin = point(532.0, 148.0)
  destinations = [to(1000.0, 200.0, 620), to(680.0, 420.0, 210), to(428.0, 396.0, 110)]
  map = sound_layout(origin, destinations, land, 24.0)
  expect_trunks_ashore(map)
  for i, longest in [610.0, 455.0, 565.0] {
    expect detour(map, i) * (destinations[i].at - origin).length() <= longest
  }
}

test "a trunk gets to the sea near its origin, and heads for its destination" {
  land = block(-100.0, -300.0, 500.0, 40.0)
  map = sound_layout(home, [to(600.0, 0.0, 100)], [land], 20.0)
  expect reports(map) == [(0, :obstacle(0))]
  expect length_ashore(map, 0, land) <= 120.0 and detour(map, 0) <= 1.3
}

test "flows from land to islands take no long way round" {
  destinations = [to(200.0, -200.0, 10), to(400.0, -100.0, 30), to(400.0, 200.0, 20)]
  land = [mainland(60.0)] + destinations.map(each => island(each.at))
  map = sound_layout(home, destinations, land, 20.0)
  expect_trunks_ashore(map, others: [(0, 1), (1, 2), (2, 3)])
  for i in 0..destinations.size { expect detour(map, i) <= 1.4 }
}

test "an arrow to the origin's own land goes overland" {
  map = sound_layout(home, [to(-300.0, 0.0, 50), to(400.0, 0.0, 50)], [mainland(1.0)], 20.0)
  expect reports(map) == [(0, :obstacle(0)), (1, :obstacle(0))] and trunk_count(map) == 2
  expect map.bands.all(band => band.centerline.all(at => at.y.abs() < 0.1))
}
