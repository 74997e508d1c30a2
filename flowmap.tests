// The search avoids most tangles, so these skip it, and give shape to courses that wander anywhere.
import math { tau }
import random { Rng }
import ./layout/course { Knot }
import ./layout/tree { Tree }
import ./tests/reports { expect_honest_overlaps }

fn any_knot(edit rng: Rng) -> Knot {
  heading = plane.turned(point(1.0, 0.0), tau * rng.float())
  Knot { at: point(rng.float(), rng.float()) * 200.0, heading }
}

// A trunk that divides among up to three destinations, which are often widened.
fn tangle(edit rng: Rng) -> Plan {
  var forks = Tree.new(List.filled_by(rng.between(1, 3), _ => (5).pow(rng.below(5)))), trunk = 0
  for tip in 1..forks.amounts.size { trunk = forks.join(trunk, tip) }

  var courses = forks.branches.map(_ => List.filled_by(rng.between(1, 3), _ => any_knot(edit rng)))
  courses[trunk].insert(0, any_knot(edit rng))
  max_width = 40.0 * (0.02).pow(rng.float())
  scale = Scale.new(forks.amounts.sum(), max_width * (0.02).pow(rng.float()), max_width)
  Plan { origin: courses[trunk][0].at, scale, tree: forks, courses }
}

fn expect_honest_tangle(seed: Int) {
  var rng = random.new(seed)
  plan = tangle(edit rng)
  obstacles = [Obstacle { outline: List.filled_by(rng.between(2, 4), _ => any_knot(edit rng).at) }]
  shapes = List.filled_by(plan.courses.size, branch => Shape.of(plan, branch))
  found = overlaps.find(plan, Terrain.new(obstacles), shapes)
  expect_honest_overlaps(
    FlowMap { bands: bands_of(plan, shapes), overlaps: found, scale: plan.scale },
    obstacles,
  )
}

test "any tangle is reported truly" (seed: Int) { expect_honest_tangle(seed) }

test "these tangles are reported truly" { expect_honest_tangle(each(0..200)) }
