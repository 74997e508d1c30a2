// A band in a strait that it only just fits has no room to swing wide of its legs, and a sketch is
// too rough to say whether it touches the shore.
import ./course { Knot, Plan, keeps_ends }
import ./ground { Ground, passages }
import ./plane { direction, distance }
import ./shape { Shape }
import ./terrain { Terrain }

// How far a band goes into the obstacles, other than its own ground. It's added up over the steps
// of its spine, as a multiple of its width, and is 0 if the band is clear.
pub fn scrape(drawn: Shape, terrain: Terrain, grounds: [Ground]) -> F64 {
  claim terminates
  claim never panics

  var depth = 0.0
  for i in 1..drawn.spine.size {
    for each in passages(grounds, drawn.spine[i - 1].at, drawn.spine[i].at) {
      if each.is_near_destination { continue }

      fit = terrain.fit(each.from, each.to, drawn.width / 2.0, each.ignored)
      depth += (fit.squeeze + fit.buried) / drawn.width + F64(fit.crossings)
    }
  }

  depth
}

// Makes each band that scrapes follow its legs, and turn tightly between them. Relaxing then
// smooths as much of it as there's room for.
pub fn tighten(edit plan: Plan, terrain: Terrain, grounds: [List<Ground>]) {
  proved require plan.is_complete() and grounds.size == plan.tree.branches.size
  claim terminates
  claim never panics except ["deep recursion"]
  claim keeps_ends(old plan, plan)

  for branch in 0..plan.courses.size {
    if scrape(Shape.of(plan, branch), terrain, grounds[branch]) > 0.0 {
      plan.courses[branch] = tight_course(plan, branch)
    }
  }
}

// Each bend becomes two knots, one on each of its legs.
fn tight_course(plan: Plan, branch: Int) -> List<Knot> {
  proved require plan.has(branch)
  claim terminates
  claim never panics
  claim result.size >= plan.courses[branch].size
  claim identical(result[result.size - 1], plan.end(branch))
  claim plan.tree.branches[branch].parent is not none
    or identical(result[0], plan.courses[branch][0])

  (course, parent) = (plan.courses[branch], plan.tree.branches[branch].parent)
  var knots = List<Knot>(), before = if parent is some(it) { plan.end(it).at } else { course[0].at }
  if parent is none { knots.push(course[0]) }
  first = knots.size
  for i in first..course.size - 1 {
    (at, after) = (course[i].at, course[i + 1].at)
    inset = min(plan.width(branch), 0.45 * min(distance(before, at), distance(at, after)))
    (arriving, leaving) = (direction(before, at), direction(at, after))
    knots.push(Knot { at: at - arriving * inset, heading: arriving })
    knots.push(Knot { at: at + leaving * inset, heading: leaving })
    before = at
  }

  knots.push(plan.end(branch))
  knots
}
