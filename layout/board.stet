// What a label has to keep off: the finished picture, and the labels that are on it so far.
import ./bounds { Bounds, Index }
import ./drawing { Drawing }
import ./label { Leader, PlacedLabel, box_of }
import ./overlaps { cut }
import ./plane { Point, crossing }
import ./scale { Scale, rounding }
import ./shape { Shape, beside }
import ./terrain { Terrain }
import ./triangle { Triangle }

// The origin's marker may reach this share of `max_width`.
const marker_radius = 0.75

// What's wrong with a label. It lies on a band, another label, an obstacle that bars labels or the
// origin's marker, or some of it is off the page, or its leader goes through another label.
pub type Hindrance =
  | band(Int)
  | label(Int)
  | obstacle(Int)
  | origin
  | off_page
  | leader_through(Int)

// A label's number is its destination's. Two labels that lie on each other are reported once, with
// the lower number as `label`.
pub data Clash { label: Int, other: Hindrance }

// A triangle of a band's ink.
data Patch { band: Int, triangle: Triangle }

// `label_index` has a box round each label and its leader, or just its destination until then.
pub type Board {
  origin: Point,
  scale: Scale,
  pub readonly page: Bounds?,
  barriers: Terrain,
  patches: List<Patch>,
  patch_index: Index,
  pub readonly labels: List<PlacedLabel?>,
  label_index: Index,
}
  claim @patch_index.count() == @patches.size and @label_index.count() == @labels.size

pub fn Board.new(
  drawing: Drawing,
  targets: [Point],
  take barriers: Terrain,
  page: Bounds?,
) -> Board {
  proved require every drawn in drawing.shapes { drawn.spine.size > 0 }
  claim terminates
  claim never panics except ["deep recursion"]
  claim result.labels.size == targets.size and every entry in result.labels { entry is none }

  scale = drawing.plan.scale
  var patches = List<Patch>()
  for band, drawn in drawing.shapes {
    for triangle in ink(drawn, scale) { patches.push(Patch { band, triangle }) }
  }

  Board {
    origin: drawing.plan.origin,
    scale,
    page,
    barriers,
    patch_index: Index.new(patches.map(patch => Bounds.of(patch.triangle.corners))),
    patches,
    labels: List.filled(targets.size, none),
    label_index: Index.new(targets.map(at => Bounds.of([at]))),
  }
}

// Whether a label in any of these boxes would clash with a band.
pub fn has_band_on(drawing: Drawing, boxes: [Bounds]) -> Bool {
  proved require every drawn in drawing.shapes { drawn.spine.size > 0 }
  claim terminates
  claim never panics except ["deep recursion"]

  board = Board.new(drawing, [], Terrain.new([]), none)
  boxes.any(box => board.any_band_under(box, _ => true))
}

// Returns triangles that cover a band, apart from a graze along its start and its edges.
fn ink(drawn: Shape, scale: Scale) -> List<Triangle> {
  proved require drawn.spine.size > 0
  claim terminates
  claim never panics

  spine = drawn.split(scale.graze()).1.spine
  (half, margin) = (drawn.width / 2.0 - scale.graze(), rounding * scale.min_width)
  var parts = List<[Point; 3]>()
  for step in 1..spine.size { parts.extend(cut(spine[step - 1], spine[step], half).parts) }

  var triangles = List<Triangle>()
  if drawn.arrowhead is some(head) {
    // An arrowhead's margin is a graze on all three sides, and this joins it to the band again.
    (end, center) = (spine[spine.size - 1], (head.left + head.point + head.right) / 3.0)
    parts.push([beside(end, half), center, beside(end, -half)])

    // A squashed one may be thinner than a graze, but a label can still lie right across it.
    if Triangle.of(head.left, head.point, head.right, margin) is some(triangle) {
      triangles.push(triangle.with_margin(scale.graze()))
    }
  }

  triangles + parts.filter_map(part => Triangle.of(part[0], part[1], part[2], margin))
}

pub fn Board.add(edit self, number: Int, label: PlacedLabel) {
  require 0 <= number < @labels.size

  @labels[number] = label
  @label_index.update(number, extent(label))
}

fn extent(label: PlacedLabel) -> Bounds {
  leader = label.leader else return box_of(label)
  box_of(label).merged(Bounds.of([leader.to]))
}

// Returns the clashes that adding a label would cause.
pub fn Board.clashes(self, number: Int, label: PlacedLabel) -> List<Clash> {
  claim terminates
  claim never panics

  var found = List<Clash>()
  @each_clash(number, label, clash => {
    found.push(clash)
    :go_on
  })

  found
}

pub type Reply = go_on | stop

// Visits each of those once, until it's told to stop.
pub fn Board.each_clash(self, number: Int, label: PlacedLabel, visit: fn(Clash) -> Reply) {
  (box, depth) = (box_of(label), @scale.graze())
  if @page is some(page) and not page.grown(depth).contains(box) {
    if visit(Clash { label: number, other: :off_page }) == :stop { return }
  }

  if box.distance(@origin) < marker_radius * @scale.max_width - depth {
    if visit(Clash { label: number, other: :origin }) == :stop { return }
  }

  if @any_with_labels(number, label, clash => visit(clash) == :stop) { return }
  if @any_band_under(box, band => visit(Clash { label: number, other: :band(band) }) == :stop) {
    return
  }

  for obstacle in @barriers.obstacles_under(box, depth) {
    if visit(Clash { label: number, other: :obstacle(obstacle) }) == :stop { return }
  }
}

fn Board.any_with_labels(self, number: Int, label: PlacedLabel, passes: fn(Clash) -> Bool) -> Bool {
  depth = @scale.graze()
  @label_index.any_in(extent(label), i => {
    other = @labels[i] else return false
    (box_of(label).overlaps(box_of(other), depth)
        and passes(Clash { label: min(number, i), other: :label(max(number, i)) }))
      or (leads_through(label, other, depth)
        and passes(Clash { label: number, other: :leader_through(i) }))
      or (leads_through(other, label, depth)
        and passes(Clash { label: i, other: :leader_through(number) }))
  })
}

fn leads_through(label: PlacedLabel, other: PlacedLabel, depth: F64) -> Bool {
  label.leader is some(leader) and box_of(other).is_cut_by(leader.from, leader.to, depth)
}

fn Board.any_band_under(self, box: Bounds, passes: fn(Int) -> Bool) -> Bool {
  // A label that's next to a point could otherwise hide between two triangles.
  probe = box.merged(Bounds.of([box.center()]).grown(@scale.slack()))
  var found = List<Int>()
  @patch_index.any_in(probe, i => {
    Patch { band, triangle } = @patches[i]
    if found.has(band) or not triangle.overlaps(probe) { return false }

    found.push(band)
    passes(band)
  })
}

// Calls `stops` once for each band and each other leader that a leader crosses, and returns true as
// soon as that does.
pub fn Board.any_crossing(self, leader: Leader, stops: fn() -> Bool) -> Bool {
  Leader { from, to } = leader
  var found = List<Int>()
  @patch_index.any_along(from, to, 0.0, i => {
    Patch { band, triangle } = @patches[i]
    if found.has(band) or triangle.meet_segment(from, to) is none { return false }

    found.push(band)
    stops()
  })
    or @label_index.any_along(from, to, 0.0, i => {
      other = @labels[i]?.leader else return false
      other.to != to and crossing(from, to, other.from, other.to) is not none and stops()
    })
}
