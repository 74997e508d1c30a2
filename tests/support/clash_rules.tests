// Each clash that's reported is real, and each that's real is reported, just once. None of the
// package's geometry is used.
import flowmap {
  Band, Clash, Hindrance, LabeledMap, Labeling, Leader, Obstacle, PlacedLabel, Point, point,
}
import math { tau }
import ./ink { Ink, Segment, crossings, is_in, sides }
import ./overlap_rules { shortened }
import ./request { Request }

// These are shares of `min_width`, on either side of a graze.
pub const light = 0.09
pub const deep = 0.11

pub fn nearest_point(label: PlacedLabel, to: Point) -> Point {
  point(to.x.clamp(label.low.x, label.high().x), to.y.clamp(label.low.y, label.high().y))
}

pub fn gap(label: PlacedLabel, to: Point) -> F64 { (nearest_point(label, to) - to).length() }

pub fn corners(label: PlacedLabel) -> List<Point> {
  Obstacle.rectangle(label.low, label.high()).outline
}

fn meets(box: [Point], line: Segment) -> Bool {
  is_in(box, line.from) or not crossings(sides(box), [line]).is_empty()
}

fn polygons_meet(box: [Point], other: [Point]) -> Bool {
  if box.all(at => other.all(corner => corner.x < at.x)) { return false }
  if box.all(at => other.all(corner => corner.x > at.x)) { return false }
  is_in(other, box[0]) or sides(other).any(side => meets(box, side))
}

// Whether a test holds of a label's corners, whichever way it's nudged by `depth`.
fn despite_nudges(label: PlacedLabel, depth: F64, holds: fn([Point]) -> Bool) -> Bool {
  holds(corners(label)) and every step in 0..32 {
    angle = tau * F64(step) / 32.0
    holds(corners(label).map(at => at + point(angle.cos(), angle.sin()) * depth))
  }
}

fn is_cut(label: PlacedLabel, line: Segment, depth: F64) -> Bool {
  despite_nudges(label, depth, box => meets(box, line))
}

// Either the label reaches that far into the band, or the arrowhead reaches that far into it.
pub fn lies_on_band(label: PlacedLabel, band: Band, depth: F64) -> Bool {
  box = corners(label)
  if not polygons_meet(box, bounding_box(band.outline)) { return false }
  if Ink.of(shortened(band, depth), depth).tiles.any(tile => polygons_meet(box, tile)) {
    return true
  }

  head = band.arrowhead else return false
  despite_nudges(label, depth, nudged => polygons_meet(nudged, [head.left, head.point, head.right]))
}

fn bounding_box(points: [Point]) -> List<Point> {
  var low = points[0], high = points[0]
  for at in points { (low, high) = (low.min(at), high.max(at)) }
  Obstacle.rectangle(low, high).outline
}

// A map, and all that was asked for.
pub data Scene { request: Request, labeling: Labeling, result: LabeledMap }

// Whether a label, which needn't be on the map, has that wrong with it by more than `share` of
// `min_width`.
pub fn Scene.hinders(self, label: PlacedLabel, other: Hindrance, share: F64) -> Bool {
  depth = share * @result.map.scale.min_width
  match other {
    :band(i) => lies_on_band(label, @result.map.bands[i], depth)
    :label(i) => @result.labels[i] is some(under)
      and despite_nudges(label, depth, box => polygons_meet(box, corners(under)))
    :obstacle(i) => {
      outline = @request.obstacles[i].outline
      @labeling.barring_obstacles.has(i)
        and (is_in(outline, label.center())
          or sides(outline).any(side => is_cut(label, side, depth)))
    }
    :origin => gap(label, @request.origin) < 0.75 * @request.max_width - depth
    :off_page => @labeling.page is some(page) and corners(label).any(at => {
      (low, high) = (page.corner.min(page.opposite), page.corner.max(page.opposite))
      (at - at.max(low).min(high)).max_abs_component() > depth
    })
    :leader_through(i) => label.leader is some(Leader { from, to })
      and @result.labels[i] is some(crossed)
      and is_cut(crossed, Segment { from, to }, depth)
  }
}

// All that could be wrong with a label, apart from other labels.
pub fn Scene.fixtures(self) -> List<Hindrance> {
  var all: List<Hindrance> = [:off_page, :origin]
  for i in 0..@request.obstacles.size { all.push(:obstacle(i)) }
  for i in 0..@result.map.bands.size { all.push(:band(i)) }
  all
}

pub fn Scene.expect_honest_clashes(self) {
  for clash in @result.clashes {
    label = @result.labels[clash.label] else panic("only a label can clash")
    expect @hinders(label, clash.other, light)
    expect @result.clashes.count(each => each == clash) == 1
    expect clash.other != :leader_through(clash.label)
    if clash.other is :label(i) { expect clash.label < i }
  }

  for i, entry in @result.labels {
    label = entry else continue
    var suspects = @fixtures()
    for j in 0..@result.labels.size {
      if j > i { suspects.push(:label(j)) }
      if j != i { suspects.push(:leader_through(j)) }
    }

    for other in suspects {
      expect @result.clashes.has(Clash { label: i, other }) or not @hinders(label, other, deep)
    }
  }
}
