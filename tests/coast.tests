// A port on the coast doesn't lie on it, unless its trunk's middle goes ashore.
import flowmap { Destination, FlowMap, Options }
import random
import ./support/flow_rules { clean_layout, sound_layout }
import ./support/ink { crossings, sides, stretches }
import ./support/maps { block, fence, polygon, to }
import ./support/measures { reports }
import ./support/request { Request, due_east }

test "a trunk that leaves the coast a little off square doesn't lie on it" {
  _ = clean_layout(Request {
    destinations: [to(400.0, 100.0, 1)],
    obstacles: [block(-200.0, -200.0, 0.0, 200.0)],
  })
}

test "a trunk that leaves a slanting shore doesn't lie on it" {
  land = polygon([(-100.0, -300.0), (100.0, 300.0), (-400.0, 300.0), (-400.0, -300.0)])
  destinations = [to(400.0, 300.0, 60), to(500.0, 100.0, 30), to(400.0, -50.0, 10)]
  _ = clean_layout(Request { destinations, obstacles: [land] })
}

test "an origin may be a graze inland" {
  _ = clean_layout(Request {
    destinations: [to(400.0, 100.0, 1)],
    obstacles: [block(-200.0, -200.0, 0.09, 200.0)],
  })
}

test "an origin that's farther inland is reported" {
  land = block(-200.0, -200.0, each(0.11, 5.0), 200.0)
  expect reports(sound_layout(Request { destinations: [to(400.0, 100.0, 1)], obstacles: [land] }))
    == [(0, :obstacle(0))]
}

test "of the walls round an origin, just the one that the trunk's middle goes through is reported" {
  half = each(6.0, 0.5, 0.05)
  walls = fence(block(-half, -half, half, half))
  map = sound_layout(Request { ..due_east, obstacles: walls })
  [(0, :obstacle(wall))] = reports(map) else panic("not one wall")
  expect not crossings(stretches(map.bands[0].centerline), sides(walls[wall].outline)).is_empty()
}

test "an inlet that's too narrow for the trunk is reported" {
  south = [(-200.0, -200.0), (60.0, -200.0), (60.0, -5.0), (0.0, -5.0)]
  north = [(0.0, 5.0), (60.0, 5.0), (60.0, 200.0), (-200.0, 200.0)]
  map = sound_layout(Request { ..due_east, obstacles: [polygon(south[..] + north)] })

  expect reports(map) == [(0, :obstacle(0))]
}

test "an origin on a ragged coast gives no overlaps, whichever way the coast is drawn" {
  var rng = random.new(each(0..20))
  shore = List.filled_by(31, i => {
    (if i == 15 { 0.0 } else { 16.0 * rng.float() - 8.0 }, 25.0 * F64(i - 15))
  })

  corners = shore + [(-300.0, 375.0), (-300.0, -375.0)]
  destinations = List.filled_by(3, i => {
    to(400.0 + 300.0 * rng.float(), 150.0 * (F64(i) + 0.5 * rng.float()) - 200.0, rng.between(1, 9))
  })

  _ = clean_layout(Request {
    destinations,
    obstacles: [polygon(each(corners, corners.reversed()))],
  })
}

// The first destination is a big port on a cape, and the second is just beyond it.
fn past_the_cape(destinations: [Destination]) -> FlowMap {
  land = [
    polygon([(300.0, 232.0), (344.0, 156.0), (252.0, -32.0)]),
    polygon([
      (652.0, 264.0),
      (660.0, 228.0),
      (608.0, 188.0),
      (608.0, 156.0),
      (584.0, 116.0),
      (316.0, 252.0),
    ]),
  ]

  sound_layout(Request {
    destinations,
    obstacles: land,
    max_width: 24.0,
    options: Options { full_amount: 1533 },
  })
}

test "a small flow passes a big port on the seaward side" {
  map = past_the_cape([to(664.0, 232.0, 620), to(688.0, 244.0, 70), to(184.0, 320.0, 210)])
  expect map.overlaps == []
}

test "it does so wherever the two are, and whatever they get" {
  var rng = random.new(each(0..40))
  port = to(664.0 + 4.0 * rng.float(), 226.0 + 12.0 * rng.float(), rng.between(400, 800))
  beyond = to(676.0 + 24.0 * rng.float(), 230.0 + 28.0 * rng.float(), rng.between(30, 120))
  expect past_the_cape([port, beyond, to(184.0, 320.0, 210)]).overlaps == []
}
