import ./plane { point }
import ./scale { Scale }
import ./tree { Tree }

fn eastward(x: F64, y: F64) -> Knot { Knot { at: point(x, y), heading: point(1.0, 0.0) } }

// A trunk that's 8 wide runs east, and forks at x = 50.
fn forked(left_amount: Int, right_amount: Int) -> Plan {
  var tree = Tree.new([left_amount, right_amount])
  _ = tree.join(0, 1)
  Plan {
    origin: point(0.0, 0.0),
    scale: Scale.new(left_amount + right_amount, 1.0, 8.0),
    tree,
    courses: [
      [eastward(100.0, 1.0)],
      [eastward(100.0, -30.0)],
      [eastward(0.0, 0.0), eastward(50.0, 0.0)],
    ],
  }
}

test "a fork's branches start side by side, and fill it" {
  plan = forked(3, 1)
  left = Shape.of(plan, 0).outline()
  right = Shape.of(plan, 1).outline()
  expect left.last() == point(50.0, 4.0) and left.first() == point(50.0, -2.0)
  expect right.last() == point(50.0, -2.0) and right.first() == point(50.0, -4.0)
}

test "a widened branch starts within its parent" {
  right = Shape.of(forked(999, 1), 1).outline()
  expect right.last() == point(50.0, -3.0) and right.first() == point(50.0, -4.0)
}

test "an outline goes around the band and its arrowhead" {
  corners = [
    (50.0, -2.0),
    (90.0, -2.0),
    (90.0, -5.3),
    (100.0, 1.0),
    (90.0, 7.3),
    (90.0, 4.0),
    (50.0, 4.0),
  ]
  outline = Shape.of(forked(3, 1), 0).outline()
  expect outline.size == corners.size
  for i, (x, y) in corners { expect distance(outline[i], point(x, y)) < 1e-9 }
}

test "a trunk starts at the origin, and has no arrowhead" {
  trunk = Shape.of(forked(3, 1), 2)
  expect trunk.spine == [eastward(0.0, 0.0), eastward(4.0, 0.0), eastward(50.0, 0.0)]
  expect trunk.arrowhead is none
}
