// A smooth curve swings wide of a long, straight leg. In a sea of islands it then runs over some,
// and relaxing can't ease it off one without pushing it onto another. So such a leg gets an anchor
// near each end, which is a knot that holds the curve to it. Relaxing drops those that it can do
// without.
import ./course { Knot, Plan, keeps_ends }
import ./curve
import ./plane { Point, direction, distance }
import ./scale { Scale }
import ./terrain { Terrain }

pub fn add(edit plan: Plan, terrain: Terrain) {
  proved require plan.is_complete()
  claim terminates
  claim never panics except ["deep recursion"]
  claim keeps_ends(old plan, plan)

  for branch in 0..plan.courses.size {
    plan.courses[branch] = anchored_course(plan, branch, terrain)
  }
}

fn anchored_course(plan: Plan, branch: Int, terrain: Terrain) -> List<Knot> {
  proved require plan.has(branch)
  claim terminates
  claim never panics except ["deep recursion"]
  claim result.size >= plan.courses[branch].size
  claim identical(result[result.size - 1], plan.end(branch))
  claim plan.tree.branches[branch].parent is not none
    or identical(result[0], plan.courses[branch][0])

  (course, width) = (plan.courses[branch], plan.width(branch))
  var knots = List<Knot>()
  if plan.tree.branches[branch].parent is some(parent) {
    knots = anchors_between(plan.end(parent), course[0], width, plan.scale, terrain)
  }

  knots.push(course[0])
  for i in 1..course.size {
    knots.append(anchors_between(course[i - 1], course[i], width, plan.scale, terrain))
    knots.push(course[i])
  }

  knots
}

// There are none unless a band would be clear of the obstacles on the leg, but not on the curve.
fn anchors_between(from: Knot, to: Knot, width: F64, scale: Scale, terrain: Terrain) -> List<Knot> {
  claim terminates
  claim never panics except ["deep recursion"]

  // This leaves room for any band to turn onto the leg, and for its arrowhead.
  inset = 3.0 * scale.max_width + scale.arrowhead_length(scale.max_width)
  if distance(from.at, to.at) < 3.0 * inset or scrapes(from.at, to.at, width, terrain) { return [] }

  steps = curve.flatten([from, to], scale.min_width)
  if not any i in 1..steps.size { scrapes(steps[i - 1].at, steps[i].at, width, terrain) } {
    return []
  }

  heading = direction(from.at, to.at)
  [Knot { at: from.at + heading * inset, heading }, Knot { at: to.at - heading * inset, heading }]
}

fn scrapes(from: Point, to: Point, width: F64, terrain: Terrain) -> Bool {
  terrain.fit(from, to, width / 2.0).squeeze > 0.0
}
