import /tests/support/plans { forked, knot, overlaps_of, plan_of }
import ./plane { point }
import ./terrain { Obstacle }
import ./tree { Tree }

// Each course is a trunk's, and they share a width of 10.
fn overlaps_of_trunks(take courses: List<List<Knot>>, obstacles: [Obstacle] = []) -> List<Overlap> {
  overlaps_of(plan_of(Tree.new(courses.map(_ => 1)), courses), Terrain.new(obstacles))
}

test "a clean fork has no overlaps, even if its branches are widened" {
  amounts = each([1, 1], [999, 1], [0, 0])
  expect overlaps_of(forked(amounts, [knot(150.0, 40.0)], [knot(150.0, -40.0)])).is_empty()
}

test "branches that leave a fork on the wrong sides cross, even if one is widened" {
  amounts = each([1, 1], [999, 1], [1, 999])
  [overlap] =
    overlaps_of(forked(amounts, [knot(150.0, -40.0)], [knot(150.0, 40.0)])) else panic("not one")
  expect overlap.band == 0 and overlap.other == :band(1) and 50.0 < overlap.at.x < 100.0
}

test "a widened branch that parts from the other and then crosses it is reported" {
  right = [knot(100.0, -30.0), knot(200.0, 60.0, 45.0)]
  [overlap] = overlaps_of(forked([999, 1], [knot(300.0, 0.0)], right)) else panic("not one")
  expect overlap.other == :band(1) and overlap.at.x > 100.0
}

test "a widened branch that parts from the other and is back on it in one step is reported" {
  plan = forked([999, 1], [], [])
  (y, has_parted) = each((-9.0, true), (-5.0, false))
  shapes = [
    Shape { width: 10.0, spine: [knot(50.0, 0.0), knot(300.0, 0.0)], arrowhead: none },
    Shape {
      width: 1.0,
      spine: [knot(50.0, -4.5), knot(100.0, y), knot(150.0, -4.5), knot(200.0, -9.0)],
      arrowhead: none,
    },
    Shape { width: 10.0, spine: [knot(0.0, 0.0), knot(50.0, 0.0)], arrowhead: none },
  ]

  expect find(plan, Terrain.new([]), shapes).size == Int(has_parted)
}

test "a widened branch whose arrowhead never gets clear is reported" {
  overlaps = overlaps_of(forked([999, 1], [knot(300.0, 0.0)], [knot(100.0, -4.5)]))
  expect overlaps.map(overlap => overlap.other) == [:band(1)]
}

test "trunks may share the origin, but no more" {
  east = [knot(0.0, 0.0), knot(100.0, 0.0)]
  north = [knot(0.0, 0.0, 90.0), knot(0.0, 100.0, 90.0)]
  close = [knot(0.0, 0.0, 20.0), knot(100.0, 40.0, 20.0)]
  expect overlaps_of_trunks([east, north]).is_empty()
  expect overlaps_of_trunks([east, close]).size == 1
}

test "a bend that's too tight for its band lies on itself" {
  course = [knot(0.0, 0.0), knot(50.0, 0.0), knot(52.0, 2.0, 90.0), knot(52.0, 90.0, 90.0)]
  [overlap] = overlaps_of_trunks([course]) else panic("not one")
  expect overlap.other == :itself and distance(overlap.at, point(50.0, 2.0)) < 6.0
}

test "a band lies on an obstacle that it clips, covers or is inside, but not one that it touches" {
  obstacles = [
    Obstacle.rectangle(point(20.0, 4.5), point(30.0, 20.0)),
    Obstacle.rectangle(point(40.0, 5.0), point(50.0, 20.0)),
    Obstacle.circle(point(60.0, 1.0), 0.1),
    Obstacle.rectangle(point(100.0, -9.0), point(120.0, 9.0)),
    Obstacle.circle(point(0.0, 0.0), 500.0),
    Obstacle.circle(point(87.0, 7.0), 0.5),
  ]

  overlaps = overlaps_of_trunks([[knot(0.0, 0.0), knot(100.0, 0.0)]], obstacles)
  expect overlaps.size == 4
  expect [0, 2, 4, 5].all(i => overlaps.any(overlap => overlap.other == :obstacle(i)))
}

test "a squashed arrowhead doesn't reach what's behind it" {
  wall = Obstacle { outline: [point(-0.01, -50.0), point(-0.01, 50.0)] }
  expect overlaps_of_trunks([[knot(0.0, 0.0), knot(0.02, 0.0)]], [wall]).is_empty()
}

test "a band that folds at its fork doesn't reach the branch on the outside of the bend" {
  var plan = forked([1, 1], [knot(170.0, -80.0, -30.0)], [knot(80.0, -120.0, -80.0)])
  plan.courses[2].push(knot(52.0, -1.0, -50.0))
  overlaps = overlaps_of(plan)
  expect overlaps.map(overlap => (overlap.band, overlap.other)) == [(1, :band(2)), (2, :itself)]
}

// It heads east, turns left three times, and ends heading south at x = 60.
fn looped(last_y: F64) -> List<Overlap> {
  turns = [knot(100.0, 0.0), knot(140.0, 40.0, 90.0), knot(100.0, 80.0, 180.0)]
  overlaps_of_trunks([
    [knot(0.0, 0.0)] + turns + [knot(60.0, 40.0, 270.0), knot(60.0, last_y, 270.0)],
  ])
}

test "a band that loops lies on itself where it crosses" {
  [overlap] = looped(-60.0) else panic("not one")
  expect overlap.other == :itself and (overlap.at - point(60.0, 0.0)).max_abs_component() < 5.0
}

test "an arrowhead lies on its own band once it's past the edge" {
  expect looped(5.5).is_empty()
  [overlap] = looped(each(4.0, 0.0, -7.0)) else panic("not one")
  expect overlap.other == :itself and (overlap.at - point(60.0, 0.0)).max_abs_component() < 10.0
}

test "a band that doubles straight back lies on itself" {
  course = [knot(0.0, 0.0), knot(100.0, 0.0), knot(50.0, 0.0, 180.0)]
  expect overlaps_of_trunks([course]).map(overlap => overlap.other) == [:itself]
}

test "a band that folds in a single step lies on itself" {
  plan = plan_of(Tree.new([1]), [])
  drawn = Shape { width: 10.0, spine: [knot(0.0, 0.0), knot(0.1, 0.0, 2.5)], arrowhead: none }
  expect find(plan, Terrain.new([]), [drawn]).map(overlap => overlap.other) == [:itself]
}

test "a step with a dented corner is cut into triangles that don't overlap" {
  side = each(1.0, -1.0)
  parts = cut(knot(0.0, 0.0), knot(0.97, 0.92 * side, -10.0 * side), 5.0).parts
  [first, second] =
    parts.filter_map(part => Triangle.of(part[0], part[1], part[2], 1e-9)) else panic("not two")
  expect first.meet(second) is none
}
