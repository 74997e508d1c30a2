// The package's rules, written out plainly from what a caller can see.
import flowmap { Destination, FlowMap, Point, point }

pub const home = point(0.0, 0.0)

pub fn to(x: F64, y: F64, amount: Int) -> Destination { Destination { at: point(x, y), amount } }

fn is_near(a: Point, b: Point, map: FlowMap) -> Bool {
  (a - b).length() <= 1e-4 * map.scale.min_width
}

// Walks down from the origin, and expects to reach every band and every destination just once.
pub fn expect_sound_tree(map: FlowMap, destinations: [Destination]) {
  var waiting = List<Int>(), reached = List<Int>(), band_count = 0
  for i, band in map.bands {
    if band.parent is none { waiting.push(i) }
  }

  expect waiting.sum(i => map.bands[i].amount) == destinations.sum(each => each.amount)
  while waiting.pop() is some(i) {
    band = map.bands[i]
    band_count += 1
    match band.end {
      :tip(destination) => {
        expect band.amount == destinations[destination].amount
        reached.push(destination)
      }
      :fork(left, right) => {
        expect band.amount == map.bands[left].amount + map.bands[right].amount
        expect map.bands[left].parent == i and map.bands[right].parent == i
        waiting.extend([left, right])
      }
    }
  }

  expect band_count == map.bands.size
  expect reached.sorted() == List.filled_by(destinations.size, i => i)
}

// Measures each outline, so that what's drawn is checked as well as what's reported.
pub fn expect_true_widths(map: FlowMap, destinations: [Destination], max_width: F64) {
  total = destinations.sum(each => each.amount)
  for band in map.bands {
    true_width = if total == 0 { 0.0 } else { F64(band.amount) / F64(total) * max_width }
    expect band.width == max(true_width, map.scale.min_width) and band.width <= max_width
    expect band.is_widened == (band.width > true_width)
    for i, middle in band.centerline {
      (right, left) = (band.outline[i], band.outline[band.outline.size - 1 - i])
      expect (left - right).length().is_near(band.width, 1e-4 * map.scale.min_width)
      expect is_near(left.mix(right, 0.5), middle, map)
    }
  }
}

pub fn expect_one_piece(map: FlowMap, origin: Point, destinations: [Destination]) {
  for band in map.bands {
    expect band.outline.all(corner => corner.is_finite())
    if band.parent is none { expect band.centerline[0] == origin }

    match band.end {
      :tip(destination) => {
        expect band.arrowhead?.point == destinations[destination].at
        expect band.outline.has(destinations[destination].at)
      }
      :fork(left, right) => {
        expect band.arrowhead is none
        right_corner = band.outline[band.centerline.size - 1]
        left_corner = band.outline[band.centerline.size]
        across = (left_corner - right_corner) / band.width
        (a, b) = (map.bands[left], map.bands[right])
        expect is_near(a.outline[a.outline.size - 1], left_corner, map)
        expect is_near(a.outline[0], left_corner - across * a.width, map)
        expect is_near(b.outline[0], right_corner, map)
        expect is_near(b.outline[b.outline.size - 1], right_corner + across * b.width, map)
      }
    }
  }
}

pub fn expect_rules(map: FlowMap, origin: Point, destinations: [Destination], max_width: F64) {
  expect_sound_tree(map, destinations)
  expect_true_widths(map, destinations, max_width)
  expect_one_piece(map, origin, destinations)
}
