// An arrow doesn't run past its destination and come back, unless an obstacle makes it.
import flowmap { Destination, FlowMap, Obstacle, Options, layout, point }
import math { tau }
import random
import ./support/flow_rules { clean_layout, expect_no_hooks, sound_layout }
import ./support/maps { block, to, usual_origin }
import ./support/measures { points_outward, trunk_count }
import ./support/request { Request }
import ./support/ways { detour }

// Lays out a map whose arrows should all point outward, and take no long way round.
fn outward_layout(destinations: [Destination], obstacles: [Obstacle] = []) -> FlowMap {
  map = clean_layout(Request { destinations, obstacles, max_width: 30.0 })
  for i, destination in destinations {
    expect points_outward(map.bands[i], usual_origin)
    expect detour(map, i) <= 1.5
  }

  map
}

fn arrow_widths(map: FlowMap) -> List<F64> {
  map.bands.filter(band => band.end is :tip(_)).map(band => band.width)
}

const neighbor = [to(90.0, 0.0, 80), to(400.0, 50.0, 20)]

test "a big flow to a near destination goes outward" {
  expect arrow_widths(outward_layout(neighbor)) == [24.0, 6.0]
}

test "half of the flow to a very near destination goes outward" {
  expect arrow_widths(outward_layout([to(50.0, 0.0, 50), to(400.0, 50.0, 50)])) == [15.0, 15.0]
}

test "a big flow goes outward in front of a fan" {
  behind = [to(300.0, 100.0, 10), to(400.0, 0.0, 10), to(300.0, -100.0, 10)]
  expect arrow_widths(outward_layout([to(60.0, 0.0, 70)] + behind)) == [21.0, 3.0, 3.0, 3.0]
}

test "a big flow goes outward with another trunk behind it" {
  _ = outward_layout([to(0.0, -70.0, 80), to(50.0, -400.0, 20), to(-300.0, 200.0, 10)])
}

test "an obstacle that's nowhere near doesn't excuse a hook" {
  _ = outward_layout(neighbor, [block(200.0, -400.0, 300.0, -300.0)])
}

test "a big flow that has room to fork shares its trunk" {
  map = outward_layout([to(150.0, 0.0, 80), to(400.0, 50.0, 20)])
  expect trunk_count(map) == 1 and map.bands[2].width == 30.0
}

test "an arrow points back into a bay that opens away from the origin" {
  bay = [
    block(200.0, -60.0, 220.0, 60.0),
    block(200.0, 40.0, 340.0, 60.0),
    block(200.0, -60.0, 340.0, -40.0),
  ]

  arrow = clean_layout(Request {
    destinations: [to(260.0, 0.0, 5)],
    obstacles: bay,
    max_width: 30.0,
  }).bands[0]

  expect arrow.centerline.any(at => at.x > 340.0) and not points_outward(arrow, usual_origin)
}

// Scatters destinations over a share of the circle, with more going to the nearer ones.
fn partners(seed: Int, count: Size, share: F64, spacing: F64) -> List<Destination> {
  var rng = random.new(seed), destinations = List<Destination>()
  while destinations.size < count {
    (range, angle) = (50.0 + 500.0 * rng.float(), tau * share * rng.float())
    amount = (1e7 * (0.2 + rng.float()) / (range * range)).to_int() else panic("it's small")
    next = to(range * angle.cos(), range * angle.sin(), amount)
    if destinations.all(other => (other.at - next.at).length() >= spacing) {
      destinations.push(next)
    }
  }

  destinations
}

test "maps that send more to nearer destinations have no hooks or overlaps" {
  _ = clean_layout(Request {
    destinations: partners(each(0..10), each(3, 20), each(0.25, 1.0), 40.0),
    max_width: 30.0,
  })
}

test "a neighbor that gets any share of the flow has no hook or overlap" {
  near = to(each(45.0, 60.0, 70.0, 80.0, 110.0), 0.0, each(20, 100, 400, 2000))
  _ = clean_layout(Request {
    destinations: [near, to(400.0, each(0.0, 50.0, -200.0), 100)],
    max_width: 30.0,
  })
}

test "crowding doesn't excuse a hook" {
  destinations = partners(each(0..12), 12, 0.1, 0.0)
  _ = sound_layout(Request { destinations, max_width: 50.0 })
}

type Offset = Int where -200 <= it <= 200
type Stops = List<(Offset, Offset, u8)> where it.size <= 6
type Width = Int where 1 <= it <= 200
type Degrees = Int where 1 <= it <= 89

test "no map of open water has a hook" (stops: Stops, width: Width, degrees: Degrees) {
  origin = point(0.5, 0.25)
  destinations = stops.map(((x, y, amount)) => to(F64(x), F64(y), amount))
  map = layout(origin, destinations, [], F64(width), Options { max_turn_degrees: F64(degrees) })
  expect_no_hooks(map, origin, [])
}

test "a destination that only rounding keeps from the origin has no hook" {
  (start, step) = each((0.0, 1e-300), (0.0, 1e-15), (0.3, 1e-16), (1e8, 2e-8))
  (origin, angle) = (point(start, start), tau * F64(each(0..12)) / 12.0)
  near = to(start + step * angle.cos(), start + step * angle.sin(), 5)
  destinations = [near, to(start + 100.0, start + 10.0, 5)]
  _ = sound_layout(Request { origin, destinations })
}

// The way bends at the corner of the obstacle, and leaves little room for a fork after that.
test "an arrow that has just rounded an obstacle has no hook" {
  near = to(each(290.0, 310.0, 330.0, 350.0), each(40.0, 55.0), each(5, 20, 80))
  _ = outward_layout([near, to(600.0, 0.0, 20)], [block(200.0, -300.0, 250.0, 50.0)])
}

// The first obstacle has this map planned again for wider bands, which would go round the channel.
test "a channel that only a wider band would have to go round doesn't excuse a hook" {
  obstacles = [
    block(650.0, -150.0, 750.0, 50.0),
    block(1.0, 100.0, 100.0, 295.0),
    block(-100.0, 100.0, -1.0, 295.0),
  ]

  map = sound_layout(Request {
    destinations: [to(1000.0, 50.0, 1), to(0.0, 300.0, 1)],
    obstacles,
    max_width: 0.1,
  })

  expect points_outward(map.bands[1], usual_origin)
}
