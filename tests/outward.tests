// An arrow doesn't run past its destination and come back, unless an obstacle makes it.
import flowmap { Destination, FlowMap, Obstacle }
import ./helpers { block, clean_layout, home, points_outward, to, trunk_count }

// The length of the way to a destination, along the middles of its bands and on to its point.
fn way_length(map: FlowMap, tip: Int, destination: Destination) -> F64 {
  var length = 0.0, at = destination.at, next: Int? = tip
  while next is some(band) {
    for earlier in reverse map.bands[band].centerline {
      length += (at - earlier).length()
      at = earlier
    }

    next = map.bands[band].parent
  }

  length
}

// Lays out a map whose arrows should all point outward, and take no long way round.
fn outward_layout(destinations: [Destination], obstacles: [Obstacle] = []) -> FlowMap {
  map = clean_layout(home, destinations, obstacles)
  for i, destination in destinations {
    expect points_outward(map.bands[i], home)
    expect way_length(map, i, destination) <= 1.5 * destination.at.length()
  }

  map
}

fn arrow_widths(map: FlowMap) -> List<F64> {
  map.bands.filter(band => band.end is :tip(_)).map(band => band.width)
}

const neighbor = [to(90.0, 0.0, 80), to(400.0, 50.0, 20)]

test "a big flow to a near destination goes outward" {
  expect arrow_widths(outward_layout(neighbor)) == [24.0, 6.0]
}

test "half of the flow to a very near destination goes outward" {
  expect arrow_widths(outward_layout([to(50.0, 0.0, 50), to(400.0, 50.0, 50)])) == [15.0, 15.0]
}

test "a big flow goes outward in front of a fan" {
  fan = [to(300.0, 100.0, 10), to(400.0, 0.0, 10), to(300.0, -100.0, 10)]
  expect arrow_widths(outward_layout([to(60.0, 0.0, 70)] + fan)) == [21.0, 3.0, 3.0, 3.0]
}

test "a big flow goes outward with another trunk behind it" {
  _ = outward_layout([to(0.0, -70.0, 80), to(50.0, -400.0, 20), to(-300.0, 200.0, 10)])
}

test "an obstacle that's nowhere near doesn't excuse a hook" {
  _ = outward_layout(neighbor, [block(200.0, -400.0, 300.0, -300.0)])
}

test "a big flow that has room to fork shares its trunk" {
  map = outward_layout([to(150.0, 0.0, 80), to(400.0, 50.0, 20)])
  expect trunk_count(map) == 1 and map.bands[2].width == 30.0
}

test "an arrow points back into a bay that opens away from the origin" {
  bay = [
    block(200.0, -60.0, 220.0, 60.0),
    block(200.0, 40.0, 340.0, 60.0),
    block(200.0, -60.0, 340.0, -40.0),
  ]

  arrow = clean_layout(home, [to(260.0, 0.0, 5)], bay).bands[0]
  expect arrow.centerline.any(at => at.x > 340.0) and not points_outward(arrow, home)
}
