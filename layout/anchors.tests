import /tests/support/plans { knot, overlaps_of, plan_of }
import ./plane { point }
import ./terrain { Obstacle }
import ./tree { Tree }

// It runs east for 1,000, but starts out to the northeast, so its curve swings 100 to the north.
fn swinging() -> Plan {
  plan_of(Tree.new([1]), [[knot(0.0, 0.0, 45.0), knot(1000.0, 0.0)]])
}

test "a curve that swings onto an island is anchored to its leg" {
  var plan = swinging()
  terrain = Terrain.new([Obstacle.circle(point(330.0, 100.0), 40.0)])
  expect overlaps_of(plan, terrain) != []
  add(edit plan, terrain)
  expect plan.courses[0].size == 4 and overlaps_of(plan, terrain) == []
}

test "a curve is left alone if it's clear, or if its leg isn't" {
  var plan = swinging()
  island = Obstacle.circle(point(330.0, each(-100.0, 0.0, 50.0)), each(10.0, 20.0))
  add(edit plan, Terrain.new([island]))
  expect plan.courses == swinging().courses

  add(edit plan, Terrain.new([Obstacle.circle(point(330.0, 50.0), 80.0)]))
  expect plan.courses == swinging().courses
}
