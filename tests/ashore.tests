// An arrow to a destination on land keeps to the sea until it's near, and takes no long way round.
import flowmap { Clash, Destination, Label, Labeling, Obstacle, Obstruction, layout }
import math { tau }
import random
import ./support/flow_rules { sound_layout }
import ./support/label_rules { sound_labels }
import ./support/maps { block, island, lattice, pinned, to, usual_origin }
import ./support/measures { length_ashore, reports }
import ./support/random_maps { any_island, roomy }
import ./support/request { Request }
import ./support/ways { detour, way }

// Lays out a map on which each arrow should lie on its own island, and on nothing else.
fn expect_own_islands(
  destinations: [Destination],
  islands: [Obstacle],
  max_width: F64,
  max_detour: F64,
) {
  map = sound_layout(Request { destinations, obstacles: islands, max_width })
  expect reports(map) == List.filled_by(destinations.size, i => (i, Obstruction.obstacle(i)))
  for i in 0..destinations.size { expect detour(map, i) <= max_detour }
}

// The same, with a label pinned over each destination in place of an island.
fn expect_own_labels(destinations: [Destination], max_detour: F64) {
  labels: List<Label?> = destinations.map(each => pinned(each.at.x - 30.0, each.at.y - 6.0))
  result = sound_labels(Request { destinations }, Labeling { labels })
  expect result.map.overlaps == []
  expect result.clashes == List.filled_by(labels.size, i => Clash { label: i, other: :band(i) })
  for i in 0..destinations.size { expect detour(result.map, i) <= max_detour }
}

test "arrows to two islands keep to their own sides" {
  destinations = [to(400.0, 150.0, 50), to(400.0, -150.0, 50)]
  expect_own_islands(
    destinations,
    destinations.map(each => island(each.at)),
    20.0,
    max_detour: 1.25,
  )
}

test "arrows to three islands don't cross" {
  destinations = [to(200.0, -200.0, 10), to(400.0, -100.0, 30), to(400.0, 200.0, 20)]
  expect_own_islands(
    destinations,
    destinations.map(each => island(each.at)),
    20.0,
    max_detour: 1.25,
  )
}

test "labels that are pinned over their destinations send no band the long way round" {
  destinations = [to(400.0, 80.0, 60), to(400.0, -80.0, 39), to(380.0, -140.0, 1)]
  expect_own_labels(destinations, max_detour: 1.25)
}

test "an arrow keeps to the sea until it's near its destination" {
  land = block(100.0, -300.0, 700.0, 40.0)
  map = sound_layout(Request { destinations: [to(600.0, 0.0, 100)], obstacles: [land] })
  expect reports(map) == [(0, :obstacle(0))] and length_ashore(map, 0, land) <= 120.0
}

test "an arrow to a distant island doesn't swing" {
  land = block(-17050.0, -50.0, -16950.0, 50.0)
  map = sound_layout(Request {
    destinations: [to(-17000.0, 0.0, 10)],
    obstacles: [land],
    max_width: 10.0,
  })

  expect reports(map) == [(0, :obstacle(0))]
  expect map.bands[0].outline.all(at => at.y.abs() <= 100.0)
}

test "on a roomy map, each arrow lies on just its own island, and takes no long way round" {
  var rng = random.new(each(0..16))
  destinations = roomy(edit rng)
  islands = destinations.map(each => any_island(edit rng, each.at, 35.0))
  expect_own_islands(destinations, islands, each(20.0, 2.0), max_detour: 1.5)
}

test "on a roomy map, each arrow lies on just its own label, and takes no long way round" {
  var rng = random.new(each(0..12))
  expect_own_labels(roomy(edit rng), max_detour: 1.5)
}

test "the way to an island is all but straight, however far off that is" {
  var rng = random.new(each(0..12))
  (range, angle) = (each(400.0, 5000.0, 100_000.0), tau * rng.float())
  destination = to(range * angle.cos(), range * angle.sin(), 1)
  expect_own_islands([destination], [any_island(edit rng, destination.at, 60.0)], 10.0, 1.02)
}

test "an arrow to anywhere on a continent crosses little more of it than it has to" {
  var rng = random.new(each(0..24))
  (x, y) = (110.0 + 780.0 * rng.float(), 580.0 * rng.float() - 290.0)
  (land, rock) = (block(100.0, -300.0, 900.0, 300.0), block(x, 2000.0, x + 10.0, 2010.0))
  map = sound_layout(Request {
    destinations: [to(x, y, 1)],
    obstacles: [land, rock],
    max_width: 10.0,
  })

  depth = min(400.0 - (x - 500.0).abs(), 300.0 - y.abs())
  expect reports(map) == [(0, :obstacle(0))] and length_ashore(map, 0, land) <= 2.0 * depth + 30.0
  expect way(map, 0).all(at => at.y.abs() < 500.0)
}

test "a continent that's full of destinations has no band on another" {
  set_time_limit(120s)
  map = layout(usual_origin, lattice(10, 10), [block(60.0, -190.0, 410.0, 160.0)], 10.0)
  expect map.overlaps.all(overlap => overlap.other == :obstacle(0))
}

test "an arrow to a landlocked country comes straight in, and is reported on its neighbor too" {
  countries = List.filled_by(9, i => {
    (x, y) = (200.0 + 100.0 * F64(i / 3), 100.0 * F64(i % 3) - 150.0)
    block(x, y, x + 100.0, y + 100.0)
  })

  map = sound_layout(Request {
    destinations: [to(each(320.0, 350.0, 370.0), each(0.0, 20.0), 1)],
    obstacles: countries,
    max_width: 10.0,
  })

  expect map.overlaps.size == 2 and detour(map, 0) <= 1.02
  expect [1, 4].all(country => reports(map).has((0, :obstacle(country))))
}

test "an origin that's just off the shore, on it or inland sends its arrow straight in" {
  land = block(each(30.0, 5.0, 0.0, -5.0, -200.0), -300.0, 900.0, 300.0)
  expect_own_islands([to(150.0, each(0.0, 40.0), 1)], [land], 20.0, max_detour: 1.02)
}
