// The package's rules, written out plainly from what a caller can see.
import flowmap { Band, Destination, FlowMap, Obstacle, Options, Point, layout, point }

pub const home = point(0.0, 0.0)

pub fn to(x: F64, y: F64, amount: Int) -> Destination { Destination { at: point(x, y), amount } }

pub fn block(left: F64, bottom: F64, right: F64, top: F64) -> Obstacle {
  Obstacle.rectangle(point(left, bottom), point(right, top))
}

pub fn polygon(corners: [(F64, F64)]) -> Obstacle {
  Obstacle { outline: corners.map(((x, y)) => point(x, y)) }
}

pub fn trunk_count(map: FlowMap) -> Int { map.bands.count(band => band.parent is none) }

// Whether an arrowhead's heading, from the middle of its base to its point, is within 90 degrees of
// the straight line from the origin.
pub fn points_outward(arrow: Band, origin: Point) -> Bool {
  head = arrow.arrowhead else panic("only a tip has an arrowhead")
  straight = head.point - origin
  (head.point - head.left.mix(head.right, 0.5)).dot(straight / straight.max_abs_component()) > 0.0
}

fn is_near(a: Point, b: Point, map: FlowMap) -> Bool {
  (a - b).length() <= 1e-4 * map.scale.min_width
}

// Walks down from the origin, and expects to reach every band and every destination just once.
pub fn expect_sound_tree(map: FlowMap, destinations: [Destination]) {
  var waiting = List<Int>(), reached = List<Int>(), band_count = 0
  for i, band in map.bands {
    if band.parent is none { waiting.push(i) }
  }

  expect waiting.sum(i => map.bands[i].amount) == destinations.sum(each => each.amount)
  while waiting.pop() is some(i) {
    band = map.bands[i]
    band_count += 1
    match band.end {
      :tip(destination) => {
        expect band.amount == destinations[destination].amount
        reached.push(destination)
      }
      :fork(left, right) => {
        expect band.amount == map.bands[left].amount + map.bands[right].amount
        expect map.bands[left].parent == i and map.bands[right].parent == i
        waiting.extend([left, right])
      }
    }
  }

  expect band_count == map.bands.size
  expect reached.sorted() == List.filled_by(destinations.size, i => i)
}

// Measures each outline, so that what's drawn is checked as well as what's reported.
pub fn expect_true_widths(
  map: FlowMap,
  destinations: [Destination],
  max_width: F64,
  options: Options,
) {
  min_width = options.min_width else (max_width / 20.0)
  expect map.scale.min_width == min_width and map.scale.max_width == max_width

  total = destinations.sum(each => each.amount)
  for band in map.bands {
    true_width = if total == 0 { 0.0 } else { F64(band.amount) / F64(total) * max_width }
    expect band.width == max(true_width, min_width) and band.width <= max_width
    expect band.is_widened == (band.width > true_width)
    for i, middle in band.centerline {
      (right, left) = (band.outline[i], band.outline[band.outline.size - 1 - i])
      expect (left - right).length().is_near(band.width, 1e-4 * min_width)
      expect is_near(left.mix(right, 0.5), middle, map)
    }

    expect not is_pinched(band, map)
  }
}

// Whether a band is too narrow anywhere, when it's measured square to the way that it's going. Its
// curves are drawn as short lines, which may cost it a fifth of a percent.
fn is_pinched(band: Band, map: FlowMap) -> Bool {
  line = band.centerline
  for step in 1..line.size {
    // Rounding decides which way a shorter step than this points.
    if is_near(line[step - 1], line[step], map) { continue }

    heading = (line[step] - line[step - 1]).normalize_or_zero()
    for i in [step - 1, step] {
      across = band.outline[band.outline.size - 1 - i] - band.outline[i]
      if heading.cross(across) < 0.998 * band.width { return true }
    }
  }

  false
}

pub fn expect_one_piece(map: FlowMap, origin: Point, destinations: [Destination]) {
  for band in map.bands {
    expect band.outline.all(corner => corner.is_finite())
    if band.parent is none { expect band.centerline[0] == origin }

    match band.end {
      :tip(destination) => {
        expect band.arrowhead?.point == destinations[destination].at
        expect band.outline.has(destinations[destination].at)
      }
      :fork(left, right) => {
        expect band.arrowhead is none
        right_corner = band.outline[band.centerline.size - 1]
        left_corner = band.outline[band.centerline.size]
        across = (left_corner - right_corner) / band.width
        (a, b) = (map.bands[left], map.bands[right])
        expect is_near(a.outline[a.outline.size - 1], left_corner, map)
        expect is_near(a.outline[0], left_corner - across * a.width, map)
        expect is_near(b.outline[0], right_corner, map)
        expect is_near(b.outline[b.outline.size - 1], right_corner + across * b.width, map)
      }
    }
  }
}

fn distance_to_segment(at: Point, from: Point, to: Point) -> F64 {
  along = (to - from).normalize_or_zero()
  (at - from - along * (at - from).dot(along).clamp(0.0, (to - from).length())).length()
}

// Whether a point is in a polygon, and at least `depth` from its edges.
fn is_deep_in(polygon: [Point], at: Point, depth: F64) -> Bool {
  var is_inside = false
  for i, from in polygon {
    to = polygon[(i + 1) % polygon.size]
    if (from.y > at.y) != (to.y > at.y)
        and from.mix(to, (at.y - from.y) / (to.y - from.y)).x > at.x {
      is_inside = not is_inside
    }
  }

  is_inside and every i, from in polygon {
    distance_to_segment(at, from, polygon[(i + 1) % polygon.size]) >= depth
  }
}

// Points that are well inside a band: along its middle and both sides, and in its arrowhead.
fn probes(band: Band, depth: F64) -> List<Point> {
  var points = List<Point>()
  for i in 1..band.centerline.size - 1 {
    (right, left) = (band.outline[i], band.outline[band.outline.size - 1 - i])
    for share in [depth / band.width, 0.5, 1.0 - depth / band.width] {
      points.push(right.mix(left, share))
    }
  }

  if band.arrowhead is some(head)
      and (head.point - head.left.mix(head.right, 0.5)).length() > 3.0 * depth {
    points.push((head.left + head.point + head.right) / 3.0)
  }

  points
}

fn is_on_band(band: Band, at: Point) -> Bool {
  line = band.centerline
  band.arrowhead is some(head) and is_deep_in([head.left, head.point, head.right], at, 0.0)
    or any i in 1..line.size {
      distance_to_segment(at, line[i - 1], line[i]) <= band.width / 2.0
    }
}

fn is_on_obstacle(obstacle: Obstacle, at: Point, map: FlowMap) -> Bool {
  outline = obstacle.outline
  is_deep_in(outline, at, 0.0) or any i, from in outline {
    distance_to_segment(at, from, outline[(i + 1) % outline.size]) <= 1e-4 * map.scale.min_width
  }
}

// Each overlap that's reported is real, and each that the probes find is reported.
pub fn expect_honest_overlaps(map: FlowMap, origin: Point, obstacles: [Obstacle]) {
  for overlap in map.overlaps {
    expect is_on_band(map.bands[overlap.band], overlap.at)
    match overlap.other {
      :band(other) => expect is_on_band(map.bands[other], overlap.at)
      :obstacle(other) => expect is_on_obstacle(obstacles[other], overlap.at, map)
      :itself => {}
    }
  }

  depth = 0.3 * map.scale.min_width
  for i, band in map.bands {
    points = probes(band, depth)
    for j, obstacle in obstacles {
      if points.any(at => is_deep_in(obstacle.outline, at, depth))
          or obstacle.outline.any(corner => is_deep_in(band.outline, corner, depth)) {
        expect map.overlaps.any(each => each.band == i and each.other == :obstacle(j))
      }
    }

    for j, other in map.bands {
      are_siblings = band.parent == other.parent
      are_trunks = are_siblings and band.parent is none

      // Where a widened band may lie on its sibling is tested by examples, in overlaps.tests.
      if i == j or (are_siblings and not are_trunks and (band.is_widened or other.is_widened)) {
        continue
      }

      for at in points {
        if are_trunks and (at - origin).length() <= 0.71 * map.scale.max_width { continue }
        if is_deep_in(other.outline, at, depth) {
          expect map.overlaps.any(each => each.band == min(i, j) and each.other == :band(max(i, j)))
        }
      }
    }
  }
}

// Whether a circle around the obstacle is well clear of a straight line.
fn is_nowhere_near(obstacle: Obstacle, from: Point, to: Point, map: FlowMap) -> Bool {
  center = obstacle.outline[0].mix(obstacle.outline[obstacle.outline.size / 2], 0.5)
  space = distance_to_segment(center, from, to) - 2.0 * map.scale.max_width
  obstacle.outline.all(corner => (corner - center).length() < space)
}

// An arrow that has no obstacle to excuse it points outward. With no obstacles at all, no fork on
// the way to a destination is beyond it.
pub fn expect_no_hooks(map: FlowMap, origin: Point, obstacles: [Obstacle]) {
  for arrow in map.bands {
    head = arrow.arrowhead else continue
    if obstacles.all(obstacle => is_nowhere_near(obstacle, origin, head.point, map)) {
      expect points_outward(arrow, origin)
    }

    var upstream = arrow.parent
    while obstacles.is_empty() and upstream is some(band) {
      line = map.bands[band].centerline
      expect (line[line.size - 1] - origin).length() <= (head.point - origin).length()
      upstream = map.bands[band].parent
    }
  }
}

fn expect_rules(
  map: FlowMap,
  origin: Point,
  destinations: [Destination],
  obstacles: [Obstacle],
  max_width: F64,
  options: Options = Options {},
) {
  expect_sound_tree(map, destinations)
  expect_true_widths(map, destinations, max_width, options)
  expect_one_piece(map, origin, destinations)
  expect_no_hooks(map, origin, obstacles)
  expect_honest_overlaps(map, origin, obstacles)
}

// Lays out a map that should keep the rules.
pub fn sound_layout(
  origin: Point,
  destinations: [Destination],
  obstacles: [Obstacle],
  max_width: F64,
  options: Options = Options {},
) -> FlowMap {
  map = layout(origin, destinations, obstacles, max_width, options)
  expect_rules(map, origin, destinations, obstacles, max_width, options)
  map
}

// Lays out a map that should keep the rules and have no overlaps.
pub fn clean_layout(origin: Point, destinations: [Destination], obstacles: [Obstacle]) -> FlowMap {
  map = sound_layout(origin, destinations, obstacles, 30.0)
  expect map.overlaps == []
  map
}
