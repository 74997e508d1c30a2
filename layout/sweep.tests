import math { pi }
import ./chart { Chart }
import ./places { corner_places }
import ./plane { crossing }
import ./scale { Scale }
import ./terrain { Obstacle, Terrain }
import ./tree { Tree }

type Coordinate = Int where -100 <= it <= 100
type Degrees = Int where 1 <= it <= 89

fn swept(
  targets: [Point],
  max_turn: F64 = pi / 4.0,
  obstacles: [Obstacle] = [],
  few_places: Int = 1000,
) -> Plan {
  scale = Scale.new(targets.size, 0.1, 2.0)
  tree = Tree.new(targets.map(_ => 1))
  var plan = Plan { origin: point(0.0, 0.0), scale, tree, courses: [] }
  terrain = Terrain.new(obstacles)
  room = scale.clearance(2.0)
  linked = Chart.new(terrain, corner_places(terrain, room), few_places)
  routes = Routes.new(terrain, plan.origin, targets, linked, room)
  grow(edit plan, targets, routes, max_turn, roominess: 1.0)
  plan
}

test "a symmetric pair meets on the line between them" {
  at = meeting_point(point(100.0, 20.0), point(100.0, -20.0), pi / 4.0) else panic("no meeting")
  expect distance(at, point(80.0, 0.0)) < 1e-9
}

test "a point that's on the way to another is where they meet" {
  near = point(50.0, 0.0)
  expect meeting_point(near, point(100.0, 10.0), pi / 4.0) == near
  expect meeting_point(point(100.0, 10.0), near, pi / 4.0) == near
}

test "neither branch turns more than it may" (coordinates: [Coordinate; 4], degrees: Degrees) {
  a = point(F64(coordinates[0]) + 0.5, F64(coordinates[1]))
  b = point(F64(coordinates[2]) + 0.5, F64(coordinates[3]))
  max_turn = F64(degrees).to_radians()
  at = meeting_point(a, b, max_turn) else {
    expect turn_between(a, b).abs() >= 2.0 * max_turn
    return
  }

  for end in [a, b] {
    expect distance(at, end) < 1e-6 or turn_between(at, end - at).abs() <= max_turn + 1e-6
  }
}

test "neighbors join first, and are ordered from left to right" {
  plan = swept([point(100.0, -40.0), point(100.0, 30.0), point(100.0, 40.0)])
  expect plan.tree.branches[3].end == :fork(2, 1) and plan.tree.branches[4].end == :fork(3, 0)
  expect plan.courses[4][0].at == plan.origin
}

test "branches stay apart if joining would take too sharp a turn" {
  targets = [point(100.0, 60.0), point(100.0, -60.0)]
  expect swept(targets, pi / 4.0).tree.branches.size == 3
  expect swept(targets, pi / 8.0).tree.branches.size == 2
}

test "a smaller angle gives an earlier fork" {
  targets = [point(100.0, 10.0), point(100.0, -10.0)]
  expect swept(targets, pi / 8.0).end(2).at.x < swept(targets, pi / 4.0).end(2).at.x - 10.0
}

test "a destination on the way to another is still a tip" {
  plan = swept([point(50.0, 0.0), point(100.0, 0.0)])
  expect plan.tree.branches.size == 3 and plan.end(2).at.x < 50.0
}

test "a destination that has no room for a fork gets its own trunk" {
  expect swept([point(3.0, 0.0), point(100.0, 0.0)]).tree.branches.size == 2
}

test "a fork is never inside an arrowhead" {
  plan = swept([point(each(4.0, 5.0, 50.0), 0.0), point(100.0, 0.0)])
  expect plan.end(2).at.x < plan.end(0).at.x - plan.scale.arrowhead_length(plan.width(0))
}

test "branches join behind an obstacle, and go round it as one" {
  obstacle = Obstacle.rectangle(point(40.0, -40.0), point(60.0, 20.0))
  plan = swept([point(150.0, 10.0), point(150.0, -10.0)], obstacles: [obstacle])
  [_, first_bend, second_bend, fork] = plan.courses[2] else panic("the trunk should bend twice")
  expect first_bend.at.y > 20.0 and second_bend.at.y > 20.0 and fork.at.x > 100.0
}

test "a branch that bends round a corner still takes the side that it ends on" {
  obstacle = Obstacle.rectangle(point(40.0, -40.0), point(44.0, 5.0))
  plan = swept([point(46.0, 4.5), point(150.0, -5.0)], obstacles: [obstacle])
  expect plan.tree.branches[2].end == :fork(1, 0)
}

test "branches don't join inside an obstacle that lies between them" {
  obstacle = Obstacle.rectangle(point(40.0, -5.0), point(120.0, 5.0))
  plan = swept([point(100.0, 20.0), point(100.0, -20.0)], obstacles: [obstacle])
  expect plan.tree.branches.size == 3 and plan.end(2).at.x < 40.0
}

// The straight lines between a branch's knots, a little short of each end.
fn legs(plan: Plan, branch: Int) -> List<(Point, Point)> {
  var points = plan.courses[branch].map(knot => knot.at)
  if plan.tree.branches[branch].parent is some(parent) { points.insert(0, plan.end(parent).at) }
  List.filled_by(points.size - 1, i => {
    (points[i].mix(points[i + 1], 0.01), points[i].mix(points[i + 1], 0.99))
  })
}

test "among many rocks, two branches don't join across a third" {
  shift = F64(each(0..12))
  rocks = List.filled_by(100, i => {
    corner = point(30.0 + 25.0 * F64(i / 10), 25.0 * F64(i % 10) - 120.0 + shift)
    Obstacle.rectangle(corner, corner + point(8.0, 8.0))
  })

  targets = List.filled_by(20, i => point(300.0, 12.0 * F64(i) - 105.0))
  plan = swept(targets, obstacles: rocks, few_places: 0)
  all = List.filled_by(plan.courses.size, branch => legs(plan, branch)).flat_map(each => each)
  for i, (a, b) in all {
    expect all[..i].all(((c, d)) => crossing(a, b, c, d) is none)
  }
}
