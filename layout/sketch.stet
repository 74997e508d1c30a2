// A rough, cheap stand-in for a band's shape, with scores for how bad it looks. Each score is a
// length: how much longer the widest band could fairly be made to be rid of the fault.
import ./bounds { Bounds }
import ./course { Knot, Plan, gap }
import ./curve { Curve }
import ./plane { Point, crossing, direction, distance, distance_between_segments }
import ./scale { Scale }
import ./shape
import ./terrain { Terrain }

// Where each curve is cut into strokes. They're shorter near the start, which is beside a sibling.
const cuts = [0.05, 0.13, 0.25, 0.4, 0.55, 0.7, 0.85, 1.0]

// What each unit of length costs when it has no gap left, and for each gap that it overlaps by.
const crowding_weight = 1.0
const overlap_weight = 30.0

// Everything within `radius` of a segment.
data Stroke { from: Point, to: Point, radius: F64, length: F64 }

// `strain` scores the band's own length and bends.
pub type Sketch { strokes: List<Stroke>, pub readonly bounds: Bounds, pub readonly strain: F64 }

fn stroke(from: Point, to: Point, radius: F64) -> Stroke {
  Stroke { from, to, radius, length: distance(from, to) }
}

fn Stroke.bounds(self) -> Bounds {
  Bounds { low: @from.min(@to), high: @from.max(@to) }.grown(@radius)
}

// `ease` is the radius of a comfortable bend in a thin band.
pub fn Sketch.of(plan: Plan, branch: Int, ease: F64) -> Sketch {
  width = plan.width(branch)
  knots = shape.spine_knots(plan, branch)
  first = if plan.tree.branches[branch].parent is none { 1 } else { 0 }

  var strokes = List<Stroke>(), from = knots[first].at
  strokes.reserve(cuts.size * knots.size)
  for i in first + 1..knots.size {
    curve = Curve.between(knots[i - 1], knots[i])
    for cut in cuts {
      to = curve.at(cut)
      strokes.push(stroke(from, to, width / 2.0))
      from = to
    }
  }

  strain = strain_of(strokes, knots[0].heading, knots[knots.size - 1].heading, ease, plan.scale)
  if shape.arrowhead(plan, branch) is some(head) {
    center = from.mix(head.point, 0.2)
    radius = distance(head.left, head.right) / 2.0
    strokes.push(Stroke { from: center, to: center, radius, length: radius })
    strokes.push(stroke(center, head.point, 0.0))
  }

  var bounds = strokes[0].bounds()
  for each in strokes { bounds = bounds.merged(each.bounds()) }
  Sketch { strokes, bounds, strain }
}

// A wide band counts for more, so trunks run straight and twigs do the turning. But it counts for
// less than its parts would, so they stay together for as long as that's reasonable.
fn strain_of(
  strokes: [Stroke],
  first_heading: Point,
  last_heading: Point,
  ease: F64,
  scale: Scale,
) -> F64 {
  radius = strokes[0].radius
  stiffness = (ease + 3.0 * radius).powi(2)
  var strain = 0.0, folding = 0.0, heading = first_heading, length = 0.0
  for i in 0..=strokes.size {
    (next_heading, next_length) = if strokes.get(i) is some(next) {
      (direction(next.from, next.to), next.length)
    } else {
      (last_heading, 0.0)
    }

    turn = distance(heading, next_heading)
    span = (length + next_length) / 2.0 + scale.min_width / 100.0
    strain += span + stiffness * turn * turn / span
    folding += max(0.0, 1.5 * turn * radius - span)
    (heading, length) = (next_heading, next_length)
  }

  strain * (2.0 * radius / scale.max_width).sqrt() + overlap_weight * folding
}

// Scores a stretch that has this much space beside it. The space is negative where it overlaps.
fn crowding(length: F64, space: F64, gap: F64) -> F64 {
  if space >= gap { return 0.0 }
  missing = 1.0 - max(space, 0.0) / gap
  length * (crowding_weight * missing * missing + overlap_weight * max(-space, 0.0) / gap)
}

pub fn Sketch.obstruction(self, terrain: Terrain, scale: Scale) -> F64 {
  wanted = gap(scale)
  if terrain.is_clear_of(@bounds.grown(wanted)) { return 0.0 }

  var score = 0.0
  for Stroke { from, to, radius, length } in @strokes {
    reach = radius + wanted
    fit = terrain.fit(from, to, reach)
    score += crowding(length + wanted, wanted - fit.squeeze, wanted)
    score += overlap_weight * (2.0 * fit.buried + F64(fit.crossings) * scale.max_width) * reach
      / wanted
  }

  score
}
