// The package's rules, written out plainly from what a caller can see.
import flowmap { Band, Destination, FlowMap, Obstacle, Point }
import ./ink { distance_to_segment }
import ./measures { points_outward }
import ./overlap_rules { expect_honest_overlaps }
import ./request { Request }

fn is_near(a: Point, b: Point, map: FlowMap) -> Bool {
  (a - b).length() <= 1e-4 * map.scale.min_width
}

// Walks down from the origin, and expects to reach every band and every destination just once.
fn expect_sound_tree(map: FlowMap, destinations: [Destination]) {
  var waiting = List<Int>(), reached = List<Int>(), band_count = 0
  for i, band in map.bands {
    if band.parent is none { waiting.push(i) }
  }

  expect waiting.sum(i => map.bands[i].amount) == destinations.sum(each => each.amount)
  while waiting.pop() is some(i) {
    band = map.bands[i]
    band_count += 1
    match band.end {
      :tip(destination) => {
        expect band.amount == destinations[destination].amount
        reached.push(destination)
      }
      :fork(left, right) => {
        expect band.amount == map.bands[left].amount + map.bands[right].amount
        expect map.bands[left].parent == i and map.bands[right].parent == i
        waiting.extend([left, right])
      }
    }
  }

  expect band_count == map.bands.size
  expect reached.sorted() == List.filled_by(destinations.size, i => i)
}

// Measures each outline, so that what's drawn is checked as well as what's reported.
fn expect_true_widths(map: FlowMap, request: Request) {
  Request { destinations, max_width, options, .. } = request
  min_width = options.min_width else (max_width / 20.0)
  expect map.scale.min_width == min_width and map.scale.max_width == max_width

  total = destinations.sum(each => each.amount)
  expect map.scale.total == total

  full = options.full_amount else total
  for band in map.bands {
    true_width = if full == 0 { 0.0 } else { F64(band.amount) / F64(full) * max_width }
    expect band.width == max(true_width, min_width) and band.width <= max_width
    expect band.is_widened == (band.width > true_width)
    for i, middle in band.centerline {
      (right, left) = (band.outline[i], band.outline[band.outline.size - 1 - i])
      expect (left - right).length().is_near(band.width, 1e-4 * min_width)
      expect is_near(left.mix(right, 0.5), middle, map)
    }

    expect not is_pinched(band, map)
  }
}

// Whether a band is too narrow anywhere, when it's measured square to the way that it's going. Its
// curves are drawn as short lines, which may cost it a fifth of a percent.
fn is_pinched(band: Band, map: FlowMap) -> Bool {
  line = band.centerline
  for step in 1..line.size {
    // Rounding decides which way a shorter step than this points.
    if is_near(line[step - 1], line[step], map) { continue }

    heading = (line[step] - line[step - 1]).normalize_or_zero()
    for i in [step - 1, step] {
      across = band.outline[band.outline.size - 1 - i] - band.outline[i]
      if heading.cross(across) < 0.998 * band.width { return true }
    }
  }

  false
}

// An arrowhead sits squarely on the end of its band, is wider than that, and points onward.
fn expect_fitted_arrowhead(arrow: Band, map: FlowMap) {
  head = arrow.arrowhead else panic("a tip has an arrowhead")
  count = arrow.centerline.size
  expect arrow.outline[count..arrow.outline.size - count] == [head.right, head.point, head.left]

  (end, base) = (arrow.centerline[count - 1], head.left - head.right)
  expect base.length() > arrow.width and base.cross(head.point - head.right) < 0.0
  expect is_near(head.left.mix(head.right, 0.5), end, map)
  expect is_near(end + base * (arrow.width / 2.0 / base.length()), arrow.outline[count + 3], map)
}

fn expect_one_piece(map: FlowMap, origin: Point, destinations: [Destination]) {
  for band in map.bands {
    expect band.outline.all(corner => corner.is_finite())
    if band.parent is none { expect band.centerline[0] == origin }

    match band.end {
      :tip(destination) => {
        expect band.arrowhead?.point == destinations[destination].at
        expect band.outline.has(destinations[destination].at)
        expect_fitted_arrowhead(band, map)
      }
      :fork(left, right) => {
        expect band.arrowhead is none
        right_corner = band.outline[band.centerline.size - 1]
        left_corner = band.outline[band.centerline.size]
        across = (left_corner - right_corner) / band.width
        (a, b) = (map.bands[left], map.bands[right])
        expect is_near(a.outline[a.outline.size - 1], left_corner, map)
        expect is_near(a.outline[0], left_corner - across * a.width, map)
        expect is_near(b.outline[0], right_corner, map)
        expect is_near(b.outline[b.outline.size - 1], right_corner + across * b.width, map)
      }
    }
  }
}

// Whether a circle around the obstacle is well clear of a straight line.
fn is_nowhere_near(obstacle: Obstacle, from: Point, to: Point, map: FlowMap) -> Bool {
  center = obstacle.outline[0].mix(obstacle.outline[obstacle.outline.size / 2], 0.5)
  space = distance_to_segment(center, from, to) - 2.0 * map.scale.max_width
  obstacle.outline.all(corner => (corner - center).length() < space)
}

// An arrow that has no obstacle to excuse it points outward. With no obstacles at all, no fork on
// the way to a destination is beyond it.
pub fn expect_no_hooks(map: FlowMap, origin: Point, obstacles: [Obstacle]) {
  for arrow in map.bands {
    head = arrow.arrowhead else continue
    if obstacles.all(obstacle => is_nowhere_near(obstacle, origin, head.point, map)) {
      expect points_outward(arrow, origin)
    }

    var upstream = arrow.parent
    while obstacles.is_empty() and upstream is some(band) {
      line = map.bands[band].centerline
      expect (line[line.size - 1] - origin).length() <= (head.point - origin).length()
      upstream = map.bands[band].parent
    }
  }
}

fn expect_rules(map: FlowMap, request: Request) {
  expect_sound_tree(map, request.destinations)
  expect_true_widths(map, request)
  expect_one_piece(map, request.origin, request.destinations)
  expect_no_hooks(map, request.origin, request.obstacles)
  expect_honest_overlaps(map, request.obstacles)
}

// Lays out a map that should keep the rules.
pub fn sound_layout(request: Request) -> FlowMap {
  map = request.layout()
  expect_rules(map, request)
  map
}

// Lays out a map that should keep the rules and have no overlaps.
pub fn clean_layout(request: Request) -> FlowMap {
  map = sound_layout(request)
  expect map.overlaps == []
  map
}
