import ./overlaps
import ./plane { point }
import ./shape { Shape }
import ./terrain { Obstacle }
import ./tree { Tree }

// It runs east for 1,000, but starts out to the northeast, so its curve swings 100 to the north.
fn swinging() -> Plan {
  start = Knot { at: point(0.0, 0.0), heading: direction(point(0.0, 0.0), point(1.0, 1.0)) }
  end = Knot { at: point(1000.0, 0.0), heading: point(1.0, 0.0) }
  Plan {
    origin: start.at,
    scale: Scale.new(1, 1.0, 10.0),
    tree: Tree.new([1]),
    courses: [[start, end]],
  }
}

fn is_clear(plan: Plan, terrain: Terrain) -> Bool {
  overlaps.find(plan, terrain, [Shape.of(plan, 0)]).is_empty()
}

test "a curve that swings onto an island is pinned to its leg" {
  var plan = swinging()
  terrain = Terrain.new([Obstacle.circle(point(330.0, 100.0), 40.0)])
  expect not is_clear(plan, terrain)
  pin(edit plan, terrain)
  expect plan.courses[0].size == 4 and is_clear(plan, terrain)
}

test "a curve is left alone if it's clear, or if its leg isn't" {
  var plan = swinging()
  island = Obstacle.circle(point(330.0, each(-100.0, 0.0, 50.0)), each(10.0, 20.0))
  pin(edit plan, Terrain.new([island]))
  expect plan.courses == swinging().courses

  pin(edit plan, Terrain.new([Obstacle.circle(point(330.0, 50.0), 80.0)]))
  expect plan.courses == swinging().courses
}
