// A band whose only other way is over land takes a strait that's twice its own width.
import flowmap { Obstacle, Options, point }
import random { Rng }
import ./support/flow_rules { sound_layout }
import ./support/maps { block, fence, polygon, to, usual_origin }
import ./support/measures { reports }
import ./support/request { Request }

// A wall round the origin, with a mouth on its east side from y = `low` to y = `high`.
fn harbor(low: F64, high: F64) -> Obstacle {
  inner = [(200.0, -300.0), (-200.0, -300.0), (-200.0, 300.0), (200.0, 300.0)]
  outer = [(210.0, 310.0), (-210.0, 310.0), (-210.0, -310.0), (210.0, -310.0)]
  polygon([(200.0, low)][..] + inner + [(200.0, high), (210.0, high)] + outer + [(210.0, low)])
}

test "a lean year's band takes the harbor's mouth" {
  options = Options { full_amount: 1000 }
  map = sound_layout(Request {
    destinations: [to(400.0, 0.0, 100)],
    obstacles: [harbor(50.0, 55.0)],
    options,
  })

  expect map.bands[0].width == 2.0 and map.overlaps == []
}

test "a thin band takes the harbor's mouth, while a wide one stays inside" {
  destinations = [to(400.0, 0.0, 10), to(-100.0, 0.0, 90)]
  expect sound_layout(Request { destinations, obstacles: [harbor(50.0, 55.0)] }).overlaps == []
}

test "a band from a port on any of the harbor's own walls takes its mouth" {
  origin = each(point(-200.0, 0.0), point(0.0, 300.0), point(0.0, -300.0), point(200.0, -200.0))
  (low, options) = (each(-120.0, 0.0, 170.0), Options { full_amount: 1000 })
  map = sound_layout(Request {
    origin,
    destinations: [to(400.0, 0.0, 100)],
    obstacles: [harbor(low, low + 4.0)],
    options,
  })

  expect map.overlaps == []
}

test "a band from a port just inland takes the harbor's mouth" {
  quay = block(-600.0, -320.0, -150.0, 320.0)
  options = Options { full_amount: 1000 }
  map = sound_layout(Request {
    origin: point(-151.0, 0.0),
    destinations: [to(400.0, 0.0, 100)],
    obstacles: [harbor(50.0, 55.0), quay],
    options,
  })

  expect reports(map) == [(0, :obstacle(1))]
}

test "a band that's too wide for the harbor's mouth is reported on the wall" {
  map = sound_layout(Request {
    destinations: [to(400.0, 0.0, 100)],
    obstacles: [harbor(50.0, 55.0)],
  })

  expect reports(map) == [(0, :obstacle(0))]
}

// An enclosure round the origin. Its one way out is a channel of this width, with up to three legs.
// Its shores are one obstacle or two.
fn channel(edit rng: Rng, width: F64) -> List<Obstacle> {
  // Each leg has the same slope, up or down, so the shores are the same way apart all along.
  slope = rng.float()
  var middle: List<(F64, F64)> = [(200.0, 300.0 * rng.float() - 150.0)]
  for _ in 0..rng.between(1, 3) {
    ((x, y), run) = (middle[middle.size - 1], 15.0 + 35.0 * rng.float())
    middle.push((x + run, y + run * slope * if rng.chance(0.5) { 1.0 } else { -1.0 }))
  }

  (east, rise) = (middle[middle.size - 1].0, width / 2.0 * (1.0 + slope * slope).sqrt())
  halves = [1.0, -1.0].map(side => {
    outside = [(east, 420.0), (-220.0, 420.0), (-220.0, 0.0)]
    inside = [(-200.0, 0.0), (-200.0, 400.0), (200.0, 400.0)]
    middle.map(((x, y)) => (x, y + side * rise))
      + (outside[..] + inside).map(((x, y)) => (x, y * side))
  })

  if rng.chance(0.5) { return halves.map(half => polygon(half)) }
  (north, south) = (halves[0], halves[1])
  cut = middle.size + 2
  [polygon(north[..cut] + south[..cut].reversed() + south[cut + 2..].reversed() + north[cut + 2..])]
}

test "a band takes any channel that's twice its width, whatever the widest width is" {
  var rng = random.new(each(0..8))
  (width, times) = each((2.0, 1), (2.0, 10), (0.2, 100), (4.0, 25))
  shores = channel(edit rng, 2.0 * width)
  outside = to(450.0 + 200.0 * rng.float(), 400.0 * rng.float() - 200.0, 1)

  // It goes out of the enclosure, or into it.
  (origin, destination) = if rng.chance(0.5) {
    (usual_origin, outside)
  } else {
    (outside.at, to(0.0, 0.0, 1))
  }

  options = Options {
    min_width: width * if rng.chance(0.5) { 1.0 } else { 0.25 },
    full_amount: times,
  }

  expect sound_layout(Request {
    origin,
    destinations: [destination],
    obstacles: shores,
    max_width: width * F64(times),
    options,
  }).overlaps == []
}

test "two bands of different widths each take their own strait" {
  lagoons = [(600.0, 400.0, 0.8), (600.0, -400.0, 4.0)].map(((x, y, mouth)) => Obstacle {
    outline: harbor(50.0, 50.0 + mouth).outline.map(at => point(x - at.x, y + at.y)),
  })

  destinations = [to(600.0, 400.0, 2), to(600.0, -400.0, 10), to(-300.0, 0.0, 88)]
  expect sound_layout(Request {
    destinations,
    obstacles: lagoons,
    options: Options { min_width: 0.2 },
  }).overlaps == []
}

test "a band takes its strait, though a thinner one is walled in" {
  low = 20.0 * F64(each(0..10)) - 100.0
  obstacles = [harbor(low, low + 4.0)] + fence(block(-80.0, -20.0, -40.0, 20.0))
  options = Options { min_width: 0.1, full_amount: 10_000 }
  map = sound_layout(Request {
    destinations: [to(400.0, 130.0, 1000), to(-60.0, 0.0, 1)],
    obstacles,
    options,
  })

  expect map.overlaps.map(overlap => overlap.band) == [1]
}
