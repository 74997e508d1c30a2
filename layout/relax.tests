import /tests/support/plans { forked, knot, overlaps_of, plan_of }
import ./plane { point, turn_between }
import ./terrain { Obstacle }
import ./tree { Tree }

fn relax_on(edit plan: Plan, terrain: Terrain, focus: Int? = none) {
  terms = Terms { limits: Limits.of(plan), grounds: plan.courses.map(_ => List<Ground>()) }
  relax(edit plan, terrain, terms, 0.03, focus)
}

test "a needless zigzag is straightened, and the ends stay put" {
  var plan = plan_of(Tree.new([1]), [[knot(0.0, 0.0), knot(90.0, 40.0), knot(200.0, 0.0)]])
  relax_on(edit plan, Terrain.new([]))
  expect Shape.of(plan, 0).spine.all(each => each.at.y.abs() < 1.0)
  expect plan.courses[0][0].at == point(0.0, 0.0) and plan.end(0).at == point(200.0, 0.0)
}

test "a band is eased off an obstacle that it clips" {
  var plan = plan_of(Tree.new([1]), [[knot(0.0, 0.0), knot(200.0, 0.0)]])
  terrain = Terrain.new([Obstacle.circle(point(100.0, 22.0), 20.0)])
  expect overlaps_of(plan, terrain).size == 1
  relax_on(edit plan, terrain)
  expect overlaps_of(plan, terrain).size == 0
}

test "a trunk lines up with the heavier of its branches" {
  var plan = forked([9, 1], [knot(200.0, 50.0)], [knot(200.0, -50.0)], fork_x: 150.0)
  relax_on(edit plan, Terrain.new([]))
  fork = plan.end(2).at
  expect turn_between(fork, plan.end(0).at - fork).abs()
    < turn_between(fork, plan.end(1).at - fork).abs() / 2.0
}

test "branches that cross change sides" {
  var plan = forked([1, 1], [knot(250.0, -50.0)], [knot(250.0, 50.0)], fork_x: 150.0)
  relax_on(edit plan, Terrain.new([]))
  expect plan.tree.branches[2].end == :fork(1, 0) and overlaps_of(plan).size == 0
}

test "the fork that's in focus keeps its sides" {
  var plan = forked([1, 1], [knot(250.0, -50.0)], [knot(250.0, 50.0)], fork_x: 150.0)
  relax_on(edit plan, Terrain.new([]), focus: 2)
  expect plan.tree.branches[2].end == :fork(0, 1)
}

test "a band gives way to a destination that's in its path" {
  var plan =
    forked(each([9, 1], [1, 9], [999, 1]), [knot(400.0, 0.0)], [knot(200.0, 0.0)], fork_x: 150.0)
  expect overlaps_of(plan).size == 1
  relax_on(edit plan, Terrain.new([]))
  expect overlaps_of(plan).size == 0
}
