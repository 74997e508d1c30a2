// A rough, cheap stand-in for a band's shape, with scores for how bad it looks. Each score is a
// length: how much longer the widest band could fairly be made to be rid of the fault.
import ./bounds { Bounds }
import ./course { Plan }
import ./curve { Curve }
import ./ground { Ground, Passage, passages }
import ./plane {
  Point, crossing, direction, distance, distance_between_segments, distance_to_segment,
}
import ./scale { Scale }
import ./shape { Arrowhead }
import ./terrain { Terrain }

// Where each curve is cut into strokes. They're shorter near the start, which is beside a sibling.
const cuts = [0.05, 0.13, 0.25, 0.4, 0.55, 0.7, 0.85, 1.0]

// What each unit of length costs when it has no gap left, and for each gap that it overlaps by.
const crowding_weight = 1.0
const overlap_weight = 30.0

// Sliding a crossing along doesn't get rid of it, so it costs as much as this many of the widest
// band's widths, however thin the bands are.
const crossing_weight = 40.0

// Siblings leave one fork, where they overlap by this much because one was widened. Of two bands
// that are in line, one is upstream of the other.
pub type Kinship = siblings(F64) | in_line | unrelated

// Everything within `radius` of a segment.
data Stroke { from: Point, to: Point, radius: F64, length: F64, bounds: Bounds }

// The strokes after the first `body_size` are the arrowhead. `hub` is the stretch by which a trunk
// leaves the origin. `strain` scores the band's own length and bends.
pub type Sketch {
  strokes: List<Stroke>,
  body_size: Int,
  hub: Stroke?,
  pub readonly bounds: Bounds,
  pub readonly strain: F64,
}

fn stroke(from: Point, to: Point, radius: F64) -> Stroke {
  bounds = Bounds { low: from.min(to), high: from.max(to) }.grown(radius)
  Stroke { from, to, radius, length: distance(from, to), bounds }
}

// `ease` is the radius of a comfortable bend in a thin band.
pub fn Sketch.of(plan: Plan, branch: Int, ease: F64) -> Sketch {
  proved require plan.has(branch)
  claim terminates
  claim never panics

  radius = plan.width(branch) / 2.0
  var knots = shape.spine_knots(plan, branch), strain = 0.0, hub: Stroke? = none

  // Trunks may share the stretch that leaves the origin, so that's kept apart. But a fork mustn't
  // cut it short, or the bands beyond would have no room. An arrow may, since it could only make
  // more room by turning its head back.
  if plan.tree.branches[branch].parent is none {
    origin = knots.remove(0).at
    hub = stroke(origin, knots[0].at, radius)
    if plan.tree.branches[branch].end is :fork(_, _) {
      strain += 4.0 * overlap_weight * (plan.scale.hub_radius() - distance(origin, knots[0].at))
    }
  }

  var strokes = List<Stroke>(), from = knots[0].at
  strokes.reserve(cuts.size * knots.size)
  for i in 1..knots.size {
    curve = Curve.between(knots[i - 1], knots[i])
    for cut in cuts {
      to = curve.at(cut)
      strokes.push(stroke(from, to, radius))

      // Otherwise a band could double back between two of its knots.
      strain += overlap_weight * max(0.0, (from - to).dot(knots[i - 1].heading))
      from = to
    }
  }

  strain += strain_of(strokes, knots[0].heading, knots[knots.size - 1].heading, ease, plan.scale)
  body_size = strokes.size
  if shape.arrowhead(plan, branch) is some(head) {
    strokes.extend(arrowhead_strokes(head, plan.scale))
  }

  var bounds = strokes[0].bounds
  for each in strokes { bounds = bounds.merged(each.bounds) }
  Sketch { strokes, body_size, hub, bounds, strain }
}

// A disc around its base, with room to spare so that it stands out, and a line to its point.
fn arrowhead_strokes(head: Arrowhead, scale: Scale) -> [Stroke; 2] {
  center = head.left.mix(head.right, 0.5).mix(head.point, 0.2)
  radius = distance(head.left, head.right) / 2.0 + scale.min_width
  [Stroke { ..stroke(center, center, radius), length: radius }, stroke(center, head.point, 0.0)]
}

// A wide band counts for more, so trunks run straight and twigs do the turning. But it counts for
// less than its parts would, so they stay together for as long as that's reasonable.
fn strain_of(
  strokes: [Stroke],
  first_heading: Point,
  last_heading: Point,
  ease: F64,
  scale: Scale,
) -> F64 {
  radius = strokes[0].radius
  stiffness = (ease + 3.0 * radius).powi(2)
  var strain = 0.0, folding = 0.0, heading = first_heading, length = 0.0
  for i in 0..=strokes.size {
    (next_heading, next_length) = if strokes.get(i) is some(next) {
      (direction(next.from, next.to), next.length)
    } else {
      (last_heading, 0.0)
    }

    turn = distance(heading, next_heading)
    span = (length + next_length) / 2.0 + scale.min_width / 100.0
    strain += span + stiffness * turn * turn / span
    folding += max(0.0, 1.5 * turn * radius - span)
    (heading, length) = (next_heading, next_length)
  }

  strain * (2.0 * radius / scale.max_width).sqrt() + overlap_weight * folding
}

// Scores a stretch that has this much space beside it. The space is negative where it overlaps.
fn crowding(length: F64, space: F64, gap: F64) -> F64 {
  if space >= gap { return 0.0 }
  missing = 1.0 - max(space, 0.0) / gap
  length * (crowding_weight * missing * missing + overlap_weight * max(-space, 0.0) / gap)
}

// A trunk has to be off another by the end of its hub, so it leaves a wide one at a wide angle.
fn hub_clash(mine: Stroke, theirs: Stroke, gap: F64) -> F64 {
  alignment = direction(mine.from, mine.to).dot(direction(theirs.from, theirs.to))
  corner_reach = mine.radius * max(alignment, 0.0)
  space = distance_to_segment(mine.to, theirs.from, theirs.to) - theirs.radius - corner_reach
  crowding(theirs.length, space, gap)
}

// Scores how two bands get in each other's way.
pub fn Sketch.clash(self, other: Sketch, kinship: Kinship, scale: Scale) -> F64 {
  claim terminates
  claim never panics

  wanted = scale.gap()
  var score = 0.0
  if @hub is some(mine) and other.hub is some(theirs) {
    score += hub_clash(mine, theirs, wanted) + hub_clash(theirs, mine, wanted)
  }

  // Most neighbors only come near with a few of their strokes.
  near = @bounds.grown(wanted)
  first = other.strokes.find_where(each => near.touches(each.bounds)) else return score
  last = other.strokes.find_last_where(each => near.touches(each.bounds)) else return score
  for i, mine in @strokes {
    around = mine.bounds.grown(wanted)
    if not around.touches(other.bounds) { continue }

    for j in first..=last {
      theirs = other.strokes[j]
      if not around.touches(theirs.bounds) { continue }

      are_bodies = i < @body_size and j < other.body_size
      is_at_fork = match kinship {
        :siblings(_) => i == 0 and j == 0
        :in_line => i == 0 or j == 0
        :unrelated => false
      }

      // Their rounded strokes reach into each other, though their real ends only touch.
      if kinship is :in_line and are_bodies {
        if not is_at_fork and crossing(mine.from, mine.to, theirs.from, theirs.to) is not none {
          score += crossing_weight * scale.max_width
        }

        continue
      }

      apart = distance_between_segments(mine.from, mine.to, theirs.from, theirs.to)
      if apart == 0.0 and not is_at_fork { score += crossing_weight * scale.max_width }

      var space = apart - mine.radius - theirs.radius
      if kinship is :siblings(allowance) and are_bodies and space < 0.0 {
        space = min(space + allowance, 0.0)
      }

      score += crowding(min(mine.length, theirs.length) + wanted, space, wanted)
    }
  }

  score
}

// Scores how the obstacles get in a band's way, apart from its own ground.
pub fn Sketch.obstruction(self, terrain: Terrain, grounds: [Ground], scale: Scale) -> F64 {
  claim terminates
  claim never panics

  wanted = 2.0 * scale.gap()
  if terrain.is_clear_of(@bounds.grown(wanted)) { return 0.0 }

  var score = 0.0
  for each in @strokes {
    // Only a stroke that's on some ground is cut up, since that's slow, and loses a disc's length.
    if grounds.any(ground => ground.meets(each.from, each.to)) {
      for Passage { from, to, ignored, .. } in passages(grounds, each.from, each.to) {
        score += stroke(from, to, each.radius).obstruction(terrain, ignored, scale)
      }
    } else {
      score += each.obstruction(terrain, [], scale)
    }
  }

  score
}

fn Stroke.obstruction(self, terrain: Terrain, ignored: [Int], scale: Scale) -> F64 {
  claim terminates
  claim never panics

  wanted = 2.0 * scale.gap()
  reach = @radius + wanted
  fit = terrain.fit(@from, @to, reach, ignored)
  trespass = 2.0 * fit.buried + F64(fit.crossings) * scale.max_width
  crowding(@length + wanted, wanted - fit.squeeze, wanted)
    + overlap_weight * trespass * reach / wanted
}
