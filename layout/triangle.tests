import ./plane { point }

type Coordinate = Int where 0 <= it <= 5
type Corners = [(Coordinate, Coordinate); 3]

fn triangle(corners: Corners) -> Triangle? {
  points = corners.map(((x, y)) => point(F64(x), F64(y)))
  Triangle.of(points[0], points[1], points[2], 1e-9)
}

// Two convex shapes are apart exactly when a side of one has all of the other outside it.
fn has_separating_side(a: Triangle, b: Triangle) -> Bool {
  [0, 1, 2].any(i => {
    side = a.corners[(i + 1) % 3] - a.corners[i]
    b.corners.all(corner => side.cross(corner - a.corners[i]) <= 0.0)
  })
}

test "a flat triangle has no inside" { expect triangle([(0, 0), (2, 2), (4, 4)]) is none }

test "a segment meets a triangle if it passes through, and not if it runs along a side" {
  shape = triangle([(0, 0), (0, 4), (4, 0)]) else panic("it isn't flat")
  expect shape.meet_segment(point(-9.0, 1.0), point(9.0, 1.0)) is some(at)
    and distance(at, point(1.5, 1.0)) < 1e-6
  expect shape.meet_segment(point(-9.0, 0.0), point(9.0, 0.0)) is none
}

test "triangles meet unless a side separates them" (first: Corners, second: Corners) {
  a = triangle(first) else return
  b = triangle(second) else return
  expect (a.meet(b) is none) == (has_separating_side(a, b) or has_separating_side(b, a))
  expect a.meet(a) is not none
}
