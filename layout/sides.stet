// A branch that leaves its fork on the wrong side can't be nudged to the other, since it would have
// to go through its sibling's end. This takes it there in one move.
import ./course { Knot, Plan, keeps_ends }
import ./outward { Limits }
import ./plane { direction, distance }
import ./shape { Shape, beside }

// Exchanges a fork's branches, and lays the longer one alongside the shorter. The result is rough,
// and needs relaxing.
pub fn swap(edit plan: Plan, fork: Int, limits: Limits) {
  proved require plan.has(fork) and limits.fit(plan)
  claim terminates
  claim never panics except ["deep recursion"]
  claim keeps_ends(old plan, plan) and limits.fit(plan)

  :fork(left, right) = plan.tree.branches[fork].end else return
  start = plan.end(fork).at
  is_left_longer = distance(start, plan.end(left).at) > distance(start, plan.end(right).at)
  (long, short) = if is_left_longer { (left, right) } else { (right, left) }
  plan.tree.flip(fork)
  plan.courses[long] = alongside(plan, long, short, side: if is_left_longer { -1.0 } else { 1.0 })

  // An arrow still points the way that it came by its old side.
  course = copy plan.courses[long]
  last = course.size - 1
  if last > 0 and plan.tree.branches[long].end is :tip(_) {
    plan.courses[long][last].heading = direction(course[last - 1].at, course[last].at)
    if not limits.allow(plan, long) { plan.courses[long] = course }
  }
}

// Returns a course for `long` that passes `short` on the left if `side` is 1, or the right if -1.
fn alongside(plan: Plan, long: Int, short: Int, side: F64) -> List<Knot> {
  proved require plan.has(long) and plan.has(short)
  claim terminates
  claim never panics except ["deep recursion"]
  claim result.size > 0 and identical(result[result.size - 1], plan.end(long))

  Shape { width, spine, .. } = Shape.of(plan, short)
  (start, end) = (spine[0].at, plan.end(long))
  offset = plan.scale.arrowhead_width(width) / 2.0 + plan.scale.clearance(plan.width(long))
  passing = [spine[spine.size / 2], spine[spine.size - 1]].map(knot => Knot {
    ..knot,
    at: beside(knot, side * offset),
  })

  // A knot that's too near the end would only make a hook.
  room = 2.0 * plan.scale.arrowhead_length(plan.width(long))
  knots = passing[..].filter(knot => distance(start, knot.at) + room < distance(start, end.at))
  passed = distance(start, plan.end(short).at) + offset
  course = plan.courses[long]
  knots + course[..course.size - 1].filter(knot => distance(start, knot.at) > passed) + [end]
}
