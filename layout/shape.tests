import /tests/support/plans { forked, knot }
import ./plane { point }

// The trunk is 8 wide.
fn sharing(left_amount: Int, right_amount: Int) -> Plan {
  forked([left_amount, right_amount], [knot(100.0, 1.0)], [knot(100.0, -30.0)], max_width: 8.0)
}

test "a fork's branches start side by side, and fill it" {
  plan = sharing(3, 1)
  left = Shape.of(plan, 0).outline()
  right = Shape.of(plan, 1).outline()
  expect left.last() == point(50.0, 4.0) and left.first() == point(50.0, -2.0)
  expect right.last() == point(50.0, -2.0) and right.first() == point(50.0, -4.0)
}

test "a widened branch starts within its parent" {
  right = Shape.of(sharing(999, 1), 1).outline()
  expect right.last() == point(50.0, -3.0) and right.first() == point(50.0, -4.0)
}

test "an outline goes around the band and its arrowhead" {
  corners = [
    (50.0, -2.0),
    (90.0, -2.0),
    (90.0, -5.3),
    (100.0, 1.0),
    (90.0, 7.3),
    (90.0, 4.0),
    (50.0, 4.0),
  ]
  outline = Shape.of(sharing(3, 1), 0).outline()
  expect outline.size == corners.size
  for i, (x, y) in corners { expect distance(outline[i], point(x, y)) < 1e-9 }
}

test "a trunk starts at the origin, and has no arrowhead" {
  trunk = Shape.of(sharing(3, 1), 2)
  expect trunk.spine == [knot(0.0, 0.0), knot(4.0, 0.0), knot(50.0, 0.0)]
  expect trunk.arrowhead is none
}
