// The terms that the claims on `layout` and `layout_with_labels` use. They're only for proofs, and
// are never compiled.
part of flowmap

// What enters a fork leaves it, and what leaves the origin is what the destinations get.
pub spec fn conserves_amounts(bands: [Band], destinations: [Destination]) -> Bool {
  bands.sum(from_origin) == total_of(destinations) and every band in bands {
    if band.end is :fork(left, right) {
      0 <= left < bands.size
        and 0 <= right < bands.size
        and band.amount == bands[left].amount + bands[right].amount
    }
  }
}

spec fn from_origin(band: Band) -> Int {
  if band.parent is none { band.amount } else { 0 }
}

// Band i is the arrow to destination i, and no other band is an arrow.
pub spec fn has_one_tip_each(bands: [Band], destinations: [Destination]) -> Bool {
  destinations.size <= bands.size and every i, band in bands {
    if i < destinations.size {
      band.end == :tip(i) and band.amount == destinations[i].amount
    } else {
      band.end is :fork(_, _)
    }
  }
}

// A band leaves a fork exactly if that's its parent, so there's only one way into it. And parents
// come later in the list, so going back that way can't loop, and has to end at the origin.
pub spec fn has_one_path_each(bands: [Band]) -> Bool {
  every i, band in bands {
    (if band.parent is some(parent) {
      i < parent < bands.size
        and bands[parent].end is :fork(left, right)
        and (i == left or i == right)
    })
      and if band.end is :fork(left, right) {
        0 <= left < i
          and 0 <= right < i
          and left != right
          and bands[left].parent == i
          and bands[right].parent == i
      }
  }
}

// Each trunk starts on the origin. Each arrow's point is on its destination, and is a corner of its
// outline. No other band has an arrowhead.
pub spec fn joins_its_ends(bands: [Band], origin: Point, destinations: [Destination]) -> Bool {
  every i, band in bands {
    band.centerline.size > 0
      and (band.parent is not none or identical(band.centerline[0], origin))
      and (band.arrowhead is not none) == (i < destinations.size)
      and if band.arrowhead is some(head) {
        identical(head.point, destinations[i].at) and is_corner(head.point, band)
      }
  }
}

spec fn is_corner(at: Point, band: Band) -> Bool {
  any corner in band.outline { identical(corner, at) }
}

spec fn has_ends_of(band: Band, drawn: Shape) -> Bool {
  identical(band.centerline, drawn.spine.map(knot => knot.at))
    and identical(band.arrowhead, drawn.arrowhead)
    and if band.arrowhead is some(head) { is_corner(head.point, band) }
}

pub spec fn shares_one_scale(
  map: FlowMap,
  destinations: [Destination],
  max_width: F64,
  options: Options,
) -> Bool {
  map.scale.total == total_of(destinations)
    and map.scale.full_amount == full_amount_of(destinations, options)
    and has_widths(map.scale, max_width, options)
    and every band in map.bands { is_to_scale(band, map.scale) }
}

spec fn full_amount_of(destinations: [Destination], options: Options) -> Int {
  options.full_amount else max(total_of(destinations), 1)
}

// No band could be too wide, however the branches join. It's always so with no `full_amount`.
pub spec fn total_fits(destinations: [Destination], options: Options) -> Bool {
  if options.full_amount is some(amount) { total_of(destinations) <= amount }
}

spec fn has_widths(scale: Scale, max_width: F64, options: Options) -> Bool {
  identical(scale.max_width, max_width)
    and identical(scale.min_width, options.min_width else (max_width / 20.0))
}

// A band has its share of the widest width, unless that's too thin, and then it's marked. A legend
// gets the same share for the same amount.
spec fn is_to_scale(band: Band, scale: Scale) -> Bool {
  true_width = scale.max_width * (F64(band.amount) / F64(scale.full_amount))
  band.is_widened == (true_width < scale.min_width)
    and identical(band.width, if band.is_widened { scale.min_width } else { true_width })
    and identical(scale.true_width(band.amount), true_width)
}

pub spec fn is_drawable(
  origin: Point,
  destinations: [Destination],
  obstacles: [Obstacle],
  max_width: F64,
  options: Options,
) -> Bool {
  min_width = options.min_width else (max_width / 20.0)
  1e-50 <= min_width <= max_width <= 1e50
    and max_width / 1e9 <= min_width
    and 0.0 < options.max_turn_degrees < 90.0
    and (if options.full_amount is some(amount) { amount > 0 })
    and total_of(destinations) <= Int.max_value()
    and is_usable(origin, min_width)
    and (every each in destinations { is_reachable(each, origin, min_width) })
    and every obstacle in obstacles { is_solid(obstacle, min_width) }
}

spec fn is_reachable(destination: Destination, origin: Point, min_width: F64) -> Bool {
  destination.amount >= 0 and destination.at != origin and is_usable(destination.at, min_width)
}

spec fn is_solid(obstacle: Obstacle, min_width: F64) -> Bool {
  (every corner in obstacle.outline { is_usable(corner, min_width) })
    and any corner in obstacle.outline { corner != obstacle.outline[0] }
}

spec fn is_usable(at: Point, min_width: F64) -> Bool {
  at.x.abs() <= 1e50
    and at.y.abs() <= 1e50
    and at.x.abs() / 1e9 <= min_width
    and at.y.abs() / 1e9 <= min_width
}

spec fn total_of(destinations: [Destination]) -> Int { destinations.sum(each => each.amount) }

// All that `layout` claims of its map.
pub spec fn keeps_flow_rules(
  map: FlowMap,
  origin: Point,
  destinations: [Destination],
  max_width: F64,
  options: Options,
) -> Bool {
  conserves_amounts(map.bands, destinations)
    and has_one_tip_each(map.bands, destinations)
    and has_one_path_each(map.bands)
    and joins_its_ends(map.bands, origin, destinations)
    and shares_one_scale(map, destinations, max_width, options)
    and every band in map.bands { 0.0 < band.width <= max_width }
}

pub spec fn is_labelable(
  labeling: Labeling,
  destinations: [Destination],
  obstacles: [Obstacle],
  min_width: F64,
) -> Bool {
  labeling.labels.size == destinations.size
    and (every entry in labeling.labels {
      if entry is some(asked) { is_placeable(asked, min_width) }
    })
    and (every i in labeling.barring_obstacles { 0 <= i < obstacles.size })
    and if labeling.page is some(page) { is_page(page, min_width) }
}

spec fn is_placeable(asked: Label, min_width: F64) -> Bool {
  asked.width > 0.0
    and asked.height > 0.0
    and is_usable(point(asked.width, asked.height), min_width)
    and if asked.pinned_at is some(low) { is_usable(low, min_width) }
}

spec fn is_page(page: Page, min_width: F64) -> Bool {
  is_usable(page.corner, min_width)
    and is_usable(page.opposite, min_width)
    and page.corner.x != page.opposite.x
    and page.corner.y != page.opposite.y
}
