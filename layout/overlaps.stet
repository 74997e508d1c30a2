// Finds what overlaps in the finished picture, by cutting each band into triangles.
import ./bounds { Bounds, Index }
import ./course { Knot, Plan }
import ./plane { Point, crossing, distance, distance_to_segment }
import ./scale { Scale, rounding }
import ./shape { Arrowhead, Shape, beside }
import ./terrain { Terrain }
import ./triangle { Triangle }

// What a band lies on. A band lies on itself if it loops, or bends too tightly for its width.
pub type Obstruction = band(Int) | obstacle(Int) | itself

// `at` is one point where they overlap. Two bands are reported once, with the lower index as
// `band`.
pub data Overlap { band: Int, other: Obstruction, at: Point }

// Its bands are among the first `count`.
pub spec fn Overlap.is_among(self, count: Int) -> Bool {
  0 <= @band < count and if @other is :band(i) { 0 <= i < count }
}

// `step` counts along the band's spine, and is none for its arrowhead.
data Piece { triangle: Triangle, step: Int? }

// `start` is the corners of the band's first end. `fold` is a point where it bends too tightly for
// its width.
type Mesh { pieces: List<Piece>, index: Index, bounds: Bounds, start: (Point, Point), fold: Point? }
  claim @index.count() == @pieces.size

pub fn find(plan: Plan, terrain: Terrain, shapes: [Shape]) -> List<Overlap> {
  proved require shapes.size == plan.tree.branches.size
  proved require every drawn in shapes { drawn.spine.size > 0 }
  claim terminates
  claim never panics except ["deep recursion"]
  claim every overlap in result { overlap.is_among(shapes.size) }

  meshes = shapes.map(drawn => Mesh.of(drawn, plan.scale))
  index = Index.new(meshes.map(mesh => mesh.bounds))
  var overlaps = List<Overlap>()
  for band, mesh in meshes {
    for other in index.touching(mesh.bounds).sorted() {
      if other < band { continue }
      found = contact(plan, shapes, meshes, band, other) else crossover(plan, shapes, band, other)
      at = found else continue
      overlaps.push(Overlap { band, other: if other == band { :itself } else { :band(other) }, at })
    }

    var under = mesh.obstacles_under(terrain, plan.scale)
    if plan.tree.branches[band].parent is none {
      excuse_hub(edit under, shapes[band], terrain, plan.scale)
    }

    for obstacle, at in under {
      overlaps.push(Overlap { band, other: :obstacle(obstacle), at })
    }
  }

  overlaps
}

// Bands that run side by side may graze each other, since their curves are drawn as short lines. So
// a sliver that's too thin to see is trimmed from each.
fn Mesh.of(drawn: Shape, scale: Scale) -> Mesh {
  proved require drawn.spine.size > 0
  claim terminates
  claim never panics except ["deep recursion"]

  trim = scale.graze()
  margin = scale.min_width * rounding
  half = drawn.width / 2.0 - trim

  var pieces = List<Piece>(), fold: Point? = none
  for step in 0..drawn.spine.size - 1 {
    Cut { parts, pivot } = cut(drawn.spine[step], drawn.spine[step + 1], half)
    triangles = parts.filter_map(part => Triangle.of(part[0], part[1], part[2], margin))
    if fold is none and triangles.size == 2 { fold = pivot }
    for triangle in triangles { pieces.push(Piece { triangle, step }) }
  }

  if drawn.arrowhead is some(head) {
    for part in head_parts(head, drawn.spine[drawn.spine.size - 1], half, trim) {
      triangle = Triangle.of(part[0], part[1], part[2], margin) else continue
      pieces.push(Piece { triangle, step: none })
    }
  }

  index = Index.new(pieces.map(piece => Bounds.of(piece.triangle.corners)))
  start = (beside(drawn.spine[0], -half), beside(drawn.spine[0], half))
  Mesh { pieces, index, bounds: Bounds.of(drawn.outline()), start, fold }
}

// Trimming an arrowhead takes its base off the band's `end`, so two more triangles fill that gap.
fn head_parts(head: Arrowhead, end: Knot, half: F64, trim: F64) -> [[Point; 3]; 3] {
  center = (head.left + head.point + head.right) / 3.0
  corners = [head.left, head.point, head.right].map(
    at => at.mix(center, min(trim / distance(at, center), 0.5))
  )

  gap = (corners[0] - head.left).dot(end.heading)
  neck = cut(end, Knot { ..end, at: end.at + end.heading * gap }, half).parts
  [neck[0], neck[1], [corners[0], corners[1], corners[2]]]
}

// Two triangles that cover one step of a band, and nothing else. If its inner edge runs backward,
// its ends cross, and the triangles meet only at that `pivot`.
pub data Cut { parts: [[Point; 3]; 2], pivot: Point? = none }

// `half` is half of the band's width.
pub fn cut(from: Knot, to: Knot, half: F64) -> Cut {
  (a, b, c, d) = (beside(from, -half), beside(to, -half), beside(to, half), beside(from, half))
  if crossing(a, d, b, c) is some(share) {
    pivot = a.mix(d, share)
    return Cut { parts: [[a, b, pivot], [c, d, pivot]], pivot }
  }

  // If a corner is dented, only one of the diagonals is inside.
  is_inside = ((c - a).cross(b - a) > 0.0) != ((c - a).cross(d - a) > 0.0)
  Cut { parts: if is_inside { [[a, c, d], [a, c, b]] } else { [[b, d, a], [b, d, c]] } }
}

// Returns a point on each obstacle that the band lies on. If no edge passes through a triangle,
// it's either all in or all out.
//
// A wall may run exactly between two triangles, or two bands, so touching a triangle is enough. But
// a trunk may start flush against an obstacle, and any other start is also its parent's end.
fn Mesh.obstacles_under(self, terrain: Terrain, scale: Scale) -> Map<Int, Point> {
  var found = Map<Int, Point>()
  for Piece { triangle, .. } in @pieces {
    for edge in terrain.edges_in(Bounds.of(triangle.corners).grown(scale.slack())) {
      at = triangle.touch_segment(edge.from, edge.to) else continue
      if distance_to_segment(at, @start.0, @start.1) > scale.slack() { found[edge.obstacle] = at }
    }

    for obstacle in terrain.obstacles_at(triangle.center()) { found[obstacle] = triangle.center() }
  }

  found
}

// A trunk's end is square, so a corner of it is ashore if the origin is on a coast. This removes
// the obstacles that are only under the stretch by which it leaves, and that its middle stays out
// of.
fn excuse_hub(edit under: Map<Int, Point>, trunk: Shape, terrain: Terrain, scale: Scale) {
  proved require trunk.spine.size > 0
  claim terminates
  claim never panics except ["deep recursion"]

  if under.is_empty() { return }

  (middle, rest) = trunk.split(scale.hub_radius())
  under_rest = Mesh.of(rest, scale).obstacles_under(terrain, scale)
  under.retain((obstacle, _) => {
    under_rest.has(obstacle) or terrain.is_entered(obstacle, middle, scale.graze(), scale.slack())
  })
}

// Returns a point where two bands overlap, if they do anywhere but where they have to.
fn contact(plan: Plan, shapes: [Shape], meshes: [Mesh], a: Int, b: Int) -> Point? {
  proved require meshes.size == shapes.size == plan.tree.branches.size
    and 0 <= a < meshes.size
    and 0 <= b < meshes.size
  claim terminates
  claim never panics

  if a == b and meshes[a].fold is some(at) { return at }

  shared_by_a = shared_steps(plan, shapes[a], meshes[b], a, b)
  shared_by_b = shared_steps(plan, shapes[b], meshes[a], b, a)
  for i, piece in meshes[a].pieces {
    for j in meshes[b].index.touching(Bounds.of(piece.triangle.corners)) {
      other = meshes[b].pieces[j]
      if a == b and j <= i { continue }
      if piece.is_within(shared_by_a) and other.is_within(shared_by_b) { continue }
      if piece.triangle.meet(other.triangle) is some(at) { return at }
    }
  }

  none
}

fn Piece.is_within(self, steps: Int) -> Bool { @step is some(step) and step < steps }

// How many of a's first steps are meant to lie on b. Trunks all start on the origin. And a fork has
// no room for a widened band, which lies on the other branch until they first part.
fn shared_steps(plan: Plan, mine: Shape, theirs: Mesh, a: Int, b: Int) -> Int {
  (first, second) = (plan.tree.branches[a], plan.tree.branches[b])
  if a == b or first.parent != second.parent { return 0 }
  if first.parent is none { return 1 }
  if not plan.scale.needs_widening(min(first.amount, second.amount)) { return 0 }

  // They've parted at the first knot where a line across one misses the other.
  half = mine.width / 2.0
  for step, knot in mine.spine {
    if step > 0 and not theirs.is_under(beside(knot, -half), beside(knot, half)) { return step }
  }

  mine.spine.size
}

fn Mesh.is_under(self, from: Point, to: Point) -> Bool {
  nearby = @index.touching(Bounds.of([from, to]))
  nearby.any(i => @pieces[i].triangle.touch_segment(from, to) is not none)
}

// A widened band may lie on the other branch, but not cut across it. Returns a point where the
// middles of two branches cross. If they start on top of each other, either may take either side.
fn crossover(plan: Plan, shapes: [Shape], a: Int, b: Int) -> Point? {
  if plan.tree.branches[a].parent != plan.tree.branches[b].parent { return none }

  (first, second) = (shapes[a].spine, shapes[b].spine)
  if distance(first[0].at, second[0].at) <= plan.scale.min_width / 2.0 { return none }

  for i in 1..first.size {
    (from, to) = (first[i - 1].at, first[i].at)
    for j in 1..second.size {
      if crossing(from, to, second[j - 1].at, second[j].at) is some(share) {
        return from.mix(to, share)
      }
    }
  }

  none
}
