// Gives a branch's course its thickness.
import ./course { Knot, Plan }
import ./curve
import ./plane { Point, distance }

// An arrowhead is at least this share of `min_width` long. That's too short to see, but rounding
// its corners could make a shorter one point any way at all.
const least_arrowhead = 5e-5

// A bend isn't cut into steps that are much shorter than this share of `min_width`, since rounding
// would decide which way they point.
const least_step = 5e-5

// `left` and `right` are the corners of its base.
pub data Arrowhead { left: Point, point: Point, right: Point }

// The spine runs along the middle of the band, up to its fork or the base of its arrowhead.
pub data Shape { width: F64, spine: List<Knot>, arrowhead: Arrowhead? }

pub fn Shape.of(plan: Plan, branch: Int) -> Shape {
  proved require plan.has(branch)
  claim terminates
  claim never panics except ["deep recursion"]
  claim result.spine.size > 0 and result.follows(plan, branch)

  spine = curve.flatten(spine_knots(plan, branch), least_step * plan.scale.min_width)
  Shape { width: plan.width(branch), spine, arrowhead: arrowhead(plan, branch) }
}

// A trunk starts where its course does, and a tip has an arrowhead whose point ends its course.
pub spec fn Shape.follows(self, plan: Plan, branch: Int) -> Bool {
  plan.has(branch) and @spine.size > 0 and {
    course = plan.courses[branch]
    (plan.tree.branches[branch].parent is not none or identical(@spine[0].at, course[0].at))
      and (@arrowhead is not none) == (branch < plan.tree.amounts.size)
      and if @arrowhead is some(head) { identical(head.point, course[course.size - 1].at) }
  }
}

// Goes counterclockwise, from the right corner of the band's start.
pub fn Shape.outline(self) -> List<Point> {
  claim terminates
  claim never panics
  claim result.size >= @spine.size
  claim if @arrowhead is some(head) {
    result.size > @spine.size + 1 and identical(result[@spine.size + 1], head.point)
  }

  var outline = @spine.map(knot => beside(knot, -@width / 2.0))
  if @arrowhead is some(head) { outline.extend([head.right, head.point, head.left]) }
  for knot in reverse @spine { outline.push(beside(knot, @width / 2.0)) }
  outline
}

// Cuts a band across, `length` along its spine or else at the end of that. Returns the middle of
// the first part, and the shape of the rest.
pub fn Shape.split(self, take length: F64) -> (List<Point>, Shape) {
  proved require @spine.size > 0
  claim terminates
  claim never panics
  claim result.0.size > 0 and result.1.spine.size > 0

  var middle: List<Point> = [@spine[0].at]
  for i in 1..@spine.size {
    (from, to) = (@spine[i - 1], @spine[i])
    step = distance(from.at, to.at)
    if length < step {
      // This heading is a little short, which keeps the cut's corners on the band's edges.
      share = length / step
      cut = Knot { at: from.at.mix(to.at, share), heading: from.heading.mix(to.heading, share) }
      return (middle + [cut.at], Shape { ..self, spine: [cut][..] + @spine[i..] })
    }

    middle.push(to.at)
    length -= step
  }

  (middle, Shape { ..self, spine: [@spine[@spine.size - 1]] })
}

// The point that's `offset` to the left of a knot.
pub fn beside(knot: Knot, offset: F64) -> Point { knot.at + knot.heading.perpendicular() * offset }

// The knots that the middle of a band passes through.
pub fn spine_knots(plan: Plan, branch: Int) -> List<Knot> {
  proved require plan.has(branch)
  claim terminates
  claim never panics
  claim result.size == plan.courses[branch].size + 1
  claim if plan.tree.branches[branch].parent is none {
    identical(result[0], plan.courses[branch][0])
  }

  var knots = copy plan.courses[branch]
  if plan.tree.branches[branch].end is :tip(_) {
    knots[knots.size - 1] = behind(plan.end(branch), head_length(plan, branch))
  }

  if plan.tree.branches[branch].parent is some(parent) {
    knots.insert(0, start_in_fork(plan, branch, parent))
  } else {
    heading = knots[0].heading
    length = min(plan.scale.hub_radius(), distance(plan.origin, knots[1].at) / 2.0)
    knots.insert(1, Knot { at: plan.origin + heading * length, heading })
  }

  knots
}

// Each branch of a fork starts flush with its own side of the parent. Their widths add up to the
// parent's, so they fill it exactly, unless one was widened.
fn start_in_fork(plan: Plan, branch: Int, parent: Int) -> Knot {
  :fork(left, _) = plan.tree.branches[parent].end else panic("a parent ends in a fork")
  fork = plan.end(parent)
  offset = (plan.width(parent) - plan.width(branch)) / 2.0
  Knot { ..fork, at: beside(fork, if branch == left { offset } else { -offset }) }
}

pub fn arrowhead(plan: Plan, branch: Int) -> Arrowhead? {
  if plan.tree.branches[branch].end is not :tip(_) { return none }

  tip = plan.end(branch)
  length = max(head_length(plan, branch), least_arrowhead * plan.scale.min_width)
  base = behind(tip, length)
  half = plan.scale.arrowhead_width(plan.width(branch)) / 2.0
  Arrowhead { left: beside(base, half), point: tip.at, right: beside(base, -half) }
}

// An arrowhead near the origin is shortened, so that some band is left to show the amount.
fn head_length(plan: Plan, branch: Int) -> F64 {
  range = distance(plan.origin, plan.end(branch).at)
  min(plan.scale.arrowhead_length(plan.width(branch)), range / 2.0)
}

fn behind(knot: Knot, length: F64) -> Knot { Knot { ..knot, at: knot.at - knot.heading * length } }
