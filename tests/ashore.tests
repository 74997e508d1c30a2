// An arrow to a destination on land keeps to the sea until it's near, and takes no long way round.
import flowmap { Clash, Destination, FlowMap, Label, Labeling, Obstacle, Obstruction }
import ./captions { from_home, pinned, sound_labels }
import ./helpers { block, detour, home, reports, sound_layout, to, way }
import ./ink { is_in, stretches }

fn island_under(destination: Destination) -> Obstacle {
  at = destination.at
  block(at.x - 25.0, at.y - 25.0, at.x + 25.0, at.y + 25.0)
}

// Lays out a map on which each arrow should lie on its own island, and on nothing else.
fn expect_own_islands(
  destinations: [Destination],
  islands: [Obstacle],
  max_width: F64,
  max_detour: F64,
) {
  map = sound_layout(home, destinations, islands, max_width)
  expect reports(map) == List.filled_by(destinations.size, i => (i, Obstruction.obstacle(i)))
  for i in 0..destinations.size { expect detour(map, i) <= max_detour }
}

// The same, with a label pinned over each destination in place of an island.
fn expect_own_labels(destinations: [Destination], max_detour: F64) {
  labels: List<Label?> = destinations.map(each => pinned(each.at.x - 30.0, each.at.y - 6.0))
  result = sound_labels(from_home(destinations), Labeling { labels })
  expect result.map.overlaps == []
  expect result.clashes == List.filled_by(labels.size, i => Clash { label: i, other: :band(i) })
  for i in 0..destinations.size { expect detour(result.map, i) <= max_detour }
}

// How much of the way to a destination is on an obstacle.
fn length_ashore(map: FlowMap, tip: Int, land: Obstacle) -> F64 {
  var length = 0.0
  for step in stretches(way(map, tip)) {
    ashore = List
      .filled_by(100, i => step.from.mix(step.to, (F64(i) + 0.5) / 100.0))
      .count(at => is_in(land.outline, at))
    length += (step.to - step.from).length() * F64(ashore) / 100.0
  }

  length
}

test "arrows to two islands keep to their own sides" {
  destinations = [to(400.0, 150.0, 50), to(400.0, -150.0, 50)]
  expect_own_islands(destinations, destinations.map(island_under), 20.0, max_detour: 1.25)
}

test "arrows to three islands don't cross" {
  destinations = [to(200.0, -200.0, 10), to(400.0, -100.0, 30), to(400.0, 200.0, 20)]
  expect_own_islands(destinations, destinations.map(island_under), 20.0, max_detour: 1.25)
}

test "labels that are pinned over their destinations send no band the long way round" {
  destinations = [to(400.0, 80.0, 60), to(400.0, -80.0, 39), to(380.0, -140.0, 1)]
  expect_own_labels(destinations, max_detour: 1.25)
}

test "an arrow keeps to the sea until it's near its destination" {
  land = block(100.0, -300.0, 700.0, 40.0)
  map = sound_layout(home, [to(600.0, 0.0, 100)], [land], 20.0)
  expect reports(map) == [(0, :obstacle(0))] and length_ashore(map, 0, land) <= 120.0
}

test "an arrow to a distant island doesn't swing" {
  island = block(-17050.0, -50.0, -16950.0, 50.0)
  map = sound_layout(home, [to(-17000.0, 0.0, 10)], [island], 10.0)
  expect reports(map) == [(0, :obstacle(0))]
  expect map.bands[0].outline.all(at => at.y.abs() <= 100.0)
}
