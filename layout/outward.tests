import /tests/support/plans { forked, knot }
import ./plane { point }

// The nearer of two arrows arrives at this angle.
fn arriving(degrees: F64) -> Plan {
  forked([1, 1], [knot(100.0, 0.0, degrees)], [knot(300.0, 0.0)])
}

test "an arrow may turn aside but not back, even if an obstacle has turned it a little" {
  limits = Limits.of(arriving(each(0.0, 55.0)))
  side = each(1.0, -1.0)
  expect limits.allow(arriving(85.0 * side), 0) and not limits.allow(arriving(90.0 * side), 0)
}

test "an arrow that an obstacle has turned back may stay so" {
  plan = arriving(170.0)
  expect Limits.of(plan).allow(plan, 0)
}

test "a fork may only pass a destination that an obstacle has turned back" {
  (degrees, x) = (each(0.0, 170.0), each(99.0, 101.0, 301.0))
  var plan = arriving(degrees)
  limits = Limits.of(plan)
  plan.courses[2][1].at = point(x, 0.0)
  expect limits.allow(plan, 2) == (x < if degrees == 0.0 { 100.0 } else { 300.0 })
}
