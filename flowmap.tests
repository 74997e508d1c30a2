// The search avoids most tangles, so these skip it, and give shape to courses that wander anywhere.
import math { tau }
import random { Rng }
import ./layout/course { Knot }
import ./layout/tree { Tree }
import ./tests/support/ink { Ink, Segment, crossings, sides, stretches }
import ./tests/support/overlap_rules { expect_honest_overlaps, past_hub }

fn any_knot(edit rng: Rng) -> Knot {
  heading = plane.turned(point(1.0, 0.0), tau * rng.float())
  Knot { at: point(rng.float(), rng.float()) * 200.0, heading }
}

// A trunk that divides among up to three destinations, which are often widened.
fn tangle(edit rng: Rng) -> Plan {
  var forks = Tree.new(List.filled_by(rng.between(1, 3), _ => (5).pow(rng.below(5)))), trunk = 0
  for tip in 1..forks.amounts.size { trunk = forks.join(trunk, tip) }

  var courses = forks.branches.map(_ => List.filled_by(rng.between(1, 3), _ => any_knot(edit rng)))
  courses[trunk].insert(0, any_knot(edit rng))
  max_width = 40.0 * (0.02).pow(rng.float())
  scale = Scale.new(forks.amounts.sum(), max_width * (0.02).pow(rng.float()), max_width)
  Plan { origin: courses[trunk][0].at, scale, tree: forks, courses }
}

fn map_of(plan: Plan, obstacles: [Obstacle]) -> FlowMap {
  shapes = List.filled_by(plan.courses.size, branch => Shape.of(plan, branch))
  found = overlaps.find(plan, Terrain.new(obstacles), shapes)
  FlowMap { bands: bands_of(plan, shapes), overlaps: found, scale: plan.scale }
}

fn expect_honest_tangle(seed: Int) {
  var rng = random.new(seed)
  plan = tangle(edit rng)
  obstacles = [Obstacle { outline: List.filled_by(rng.between(2, 4), _ => any_knot(edit rng).at) }]
  expect_honest_overlaps(map_of(plan, obstacles), obstacles)
}

test "any tangle is reported truly" (seed: Int) { expect_honest_tangle(seed) }

test "these tangles are reported truly" { expect_honest_tangle(each(0..200)) }

// A wall, a rock or a shore, with a side that's anywhere from on the origin to a band's width off.
fn beside_origin(edit rng: Rng, plan: Plan) -> Obstacle {
  along = any_knot(edit rng).heading
  offset = if rng.chance(0.5) {
    plan.scale.min_width * F64(rng.between(-3, 3)) * 0.04
  } else {
    plan.scale.max_width * (0.001).pow(rng.float())
  }

  near = plan.origin + along.perpendicular() * offset
  size = 2.0 * plan.scale.max_width * (0.01).pow(rng.float())
  side = [near - along * (size * rng.float()), near + along * (size * rng.float())]
  others = List.filled_by(rng.below(3), _ => near + any_knot(edit rng).heading * size)
  Obstacle { outline: side[..] + others }
}

// Half of the trunks start to bend within their first stretch.
fn expect_honest_start(seed: Int) {
  var rng = random.new(seed), plan = tangle(edit rng)
  edit trunk = plan.courses[plan.courses.size - 1]
  if rng.chance(0.5) {
    heading = plane.turned(trunk[0].heading, rng.float() - 0.5)
    at = trunk[0].at + heading * (plan.scale.max_width * (0.1 + 0.9 * rng.float()))
    trunk.insert(1, Knot { at, heading })
  }

  obstacles = List.filled_by(8, _ => beside_origin(edit rng, plan))
  expect_honest_overlaps(map_of(plan, obstacles), obstacles)
}

test "whatever is beside the origin is reported truly" (seed: Int) { expect_honest_start(seed) }

test "what's beside these origins is reported truly" { expect_honest_start(each(0..200)) }

// One is a hair from a side, one wades too deep for a moment, and one bends back over its own wall.
test "what's beside these awkward origins is reported truly" {
  expect_honest_start(each(-19, 100_013, 200_952))
}

// Lines on a band that chance would never pick: straight across it, from corner to corner of each
// step, and across its arrowhead, ever nearer to the base.
fn lines_on(band: Band, min_width: F64) -> List<Segment> {
  core = Ink.of(band, min_width / 10.0)
  var lines = List<Segment>()
  for i in 1..core.rungs.size {
    (before, after) = (core.rungs[i - 1], core.rungs[i])
    diagonals = [
      Segment { from: before.from, to: after.to },
      Segment { from: before.to, to: after.from },
    ]
    lines.push(after)
    lines.extend(diagonals.filter(line => core.reaches(line.middle(), 1e-9 * min_width)))
  }

  if band.arrowhead is some(head) {
    last = core.rungs[core.rungs.size - 1]
    for halvings in 1..30 {
      ahead = (head.point - last.middle()) * (0.5).powi(halvings)
      lines.push(Segment { from: last.from + ahead, to: last.to + ahead })
    }
  }

  // A band may start against a wall.
  lines.filter(line => core.rungs[0].distance(line.middle()) > 1e-3 * min_width)
}

fn expect_walls_found(seed: Int) {
  var rng = random.new(seed)
  plan = tangle(edit rng)
  (band, reach) = (rng.below(plan.courses.size), (0.01).pow(rng.float()) * 3.0)
  map = map_of(plan, [])
  var walls = lines_on(map.bands[band], plan.scale.min_width).map(line => Obstacle {
    outline: [line.middle().mix(line.from, reach), line.middle().mix(line.to, reach)],
  })

  // A trunk's first stretch may lie on a wall that its middle misses.
  if map.bands[band].parent is none {
    middle = stretches(map.bands[band].centerline)
    rest = Ink.of(past_hub(map.bands[band], map), 0.0)
    walls.retain(wall => {
      rest.reaches(sides(wall.outline)[0].middle(), 1e-9 * plan.scale.min_width)
        or not crossings(middle, sides(wall.outline)).is_empty()
    })
  }

  found = map_of(plan, walls).overlaps
  expect found.count(each => each.band == band and each.other is :obstacle(_)) == walls.size
}

test "a wall on any band is reported, however they line up" (seed: Int) { expect_walls_found(seed) }

test "walls on these bands are reported, however they line up" { expect_walls_found(each(0..50)) }
