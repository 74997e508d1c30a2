import ./overlaps
import ./course { Knot }
import ./plane { point, turn_between }
import ./scale { Scale }
import ./shape { Shape }
import ./terrain { Obstacle }
import ./tree { Tree }

fn eastward(x: F64, y: F64) -> Knot { Knot { at: point(x, y), heading: point(1.0, 0.0) } }

fn plan_of(take tree: Tree, take courses: List<List<Knot>>) -> Plan {
  Plan { origin: point(0.0, 0.0), scale: Scale.new(tree.amounts.sum(), 1.0, 10.0), tree, courses }
}

fn relax_on(edit plan: Plan, terrain: Terrain, focus: Int? = none) {
  terms = Terms { limits: Limits.of(plan), grounds: plan.courses.map(_ => List<Ground>()) }
  relax(edit plan, terrain, terms, 0.03, focus)
}

fn overlap_count(plan: Plan, terrain: Terrain) -> Int {
  overlaps.find(plan, terrain, List.filled_by(plan.courses.size, i => Shape.of(plan, i))).size
}

test "a needless zigzag is straightened, and the ends stay put" {
  var plan =
    plan_of(Tree.new([1]), [[eastward(0.0, 0.0), eastward(90.0, 40.0), eastward(200.0, 0.0)]])
  relax_on(edit plan, Terrain.new([]))
  expect Shape.of(plan, 0).spine.all(knot => knot.at.y.abs() < 1.0)
  expect plan.courses[0][0].at == point(0.0, 0.0) and plan.end(0).at == point(200.0, 0.0)
}

test "a band is eased off an obstacle that it clips" {
  var plan = plan_of(Tree.new([1]), [[eastward(0.0, 0.0), eastward(200.0, 0.0)]])
  terrain = Terrain.new([Obstacle.circle(point(100.0, 22.0), 20.0)])
  expect overlap_count(plan, terrain) == 1
  relax_on(edit plan, terrain)
  expect overlap_count(plan, terrain) == 0
}

// A trunk runs east, and forks at x = 150.
fn forked(amounts: [Int], left: Knot, right: Knot) -> Plan {
  var tree = Tree.new(amounts)
  _ = tree.join(0, 1)
  plan_of(tree, [[left], [right], [eastward(0.0, 0.0), eastward(150.0, 0.0)]])
}

test "a trunk lines up with the heavier of its branches" {
  var plan = forked([9, 1], eastward(200.0, 50.0), eastward(200.0, -50.0))
  relax_on(edit plan, Terrain.new([]))
  fork = plan.end(2).at
  expect turn_between(fork, plan.end(0).at - fork).abs()
    < turn_between(fork, plan.end(1).at - fork).abs() / 2.0
}

test "branches that cross change sides" {
  var plan = forked([1, 1], eastward(250.0, -50.0), eastward(250.0, 50.0))
  relax_on(edit plan, Terrain.new([]))
  expect plan.tree.branches[2].end == :fork(1, 0) and overlap_count(plan, Terrain.new([])) == 0
}

test "the fork that's in focus keeps its sides" {
  var plan = forked([1, 1], eastward(250.0, -50.0), eastward(250.0, 50.0))
  relax_on(edit plan, Terrain.new([]), focus: 2)
  expect plan.tree.branches[2].end == :fork(0, 1)
}

test "a band gives way to a destination that's in its path" {
  var plan = forked(each([9, 1], [1, 9], [999, 1]), eastward(400.0, 0.0), eastward(200.0, 0.0))
  expect overlap_count(plan, Terrain.new([])) == 1
  relax_on(edit plan, Terrain.new([]))
  expect overlap_count(plan, Terrain.new([])) == 0
}
