import ./course { Knot }
import ./plane { point, turned }
import ./scale { Scale }
import ./tree { Tree }

fn knot(x: F64, y: F64, degrees: F64 = 0.0) -> Knot {
  Knot { at: point(x, y), heading: turned(point(1.0, 0.0), degrees.to_radians()) }
}

// A trunk runs east, and forks at x = 50. The nearer arrow arrives at this angle.
fn forked(degrees: F64) -> Plan {
  var tree = Tree.new([1, 1])
  _ = tree.join(0, 1)
  courses: List<List<Knot>> = [
    [knot(100.0, 0.0, degrees)],
    [knot(300.0, 0.0)],
    [knot(0.0, 0.0), knot(50.0, 0.0)],
  ]
  Plan { origin: point(0.0, 0.0), scale: Scale.new(2, 1.0, 10.0), tree, courses }
}

test "an arrow may turn aside but not back, even if an obstacle has turned it a little" {
  limits = Limits.of(forked(each(0.0, 55.0)))
  side = each(1.0, -1.0)
  expect limits.allow(forked(85.0 * side), 0) and not limits.allow(forked(90.0 * side), 0)
}

test "an arrow that an obstacle has turned back may stay so" {
  plan = forked(170.0)
  expect Limits.of(plan).allow(plan, 0)
}

test "a fork may only pass a destination that an obstacle has turned back" {
  (degrees, x) = (each(0.0, 170.0), each(99.0, 101.0, 301.0))
  var plan = forked(degrees)
  limits = Limits.of(plan)
  plan.courses[2][1].at = point(x, 0.0)
  expect limits.allow(plan, 2) == (x < if degrees == 0.0 { 100.0 } else { 300.0 })
}
