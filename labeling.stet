// Lays out a map with a label for any of its destinations.
part of flowmap

pub type Label = label.Label
pub type PlacedLabel = label.PlacedLabel
pub type Leader = label.Leader
pub type Clash = board.Clash
pub type Hindrance = board.Hindrance

// An upright rectangle, by any two opposite corners.
pub data Page { corner: Point, opposite: Point }

pub data Labeling {
  // `labels[i]` is for destination i, and is none if that has no label.
  labels: List<Label?>,
  // The obstacles that labels may not lie on, such as a legend, as indexes in `obstacles`.
  barring_obstacles: List<Int> = [],
  // It limits labels, and not bands.
  page: Page? = none,
}

// `labels[i]` is for destination i, and is none if that has no label.
pub data LabeledMap { map: FlowMap, labels: List<PlacedLabel?>, clashes: List<Clash> }

// Like `layout`, but also places the labels, and reports what they clash with. If a band
// would lie on a pinned label, the bands steer round all of those. No other label changes them.
pub fn layout_with_labels(
  origin: Point,
  destinations: [Destination],
  obstacles: [Obstacle],
  labeling: Labeling,
  max_width: F64,
  options: Options = Options {},
) -> LabeledMap fails Problem uses nothing {
  claim terminates
  claim never panics except ["deep recursion"]
  claim if succeeds or total_fits(destinations, options) {
    succeeds
      == (is_drawable(origin, destinations, obstacles, max_width, options)
        and is_labelable(
          labeling,
          destinations,
          obstacles,
          options.min_width else (max_width / 20.0),
        ))
  }

  claim if succeeds {
    keeps_flow_rules(result.map, origin, destinations, max_width, options)
  }

  claim if succeeds {
    label.are_faithful(result.labels, labeling.labels, destinations.map(each => each.at))
  }

  job = checked_job(origin, destinations, obstacles, max_width, options)
  check_labels(labeling.labels, destinations.size, job.scale.min_width)
  barriers = checked_barriers(obstacles, labeling.barring_obstacles)
  page = if labeling.page is some(given) { checked_page(given, job.scale.min_width) } else { none }

  drawn = draw_with_pins(job, obstacles, labeling.labels) else fail :full_amount_too_small
  map = FlowMap {
    bands: bands_of(drawn.plan, drawn.shapes),
    overlaps: drawn.overlaps.filter(
      each => not (each.other is :obstacle(i) and i >= obstacles.size)
    ),
    scale: drawn.plan.scale,
  }

  Placement { labels, clashes } = placing.place(job, drawn, labeling.labels, barriers, page)
  LabeledMap { map, labels, clashes }
}

// An obstacle pushes away even the bands that aren't on it, so pinned labels only become obstacles
// if they have to. They come after the caller's, so that those keep their numbers.
fn draw_with_pins(job: Job, obstacles: [Obstacle], labels: [Label?]) -> Drawing? {
  proved require is_valid(job)
  claim terminates
  claim never panics except ["deep recursion"]
  claim if job.amounts.sum() <= job.scale.full_amount { result is not none }
  claim if result is some(drawn) { drawing.is_for(drawn, job) }

  pins = labels.filter_map(entry => pinned_box(try entry))
  plain = tries.draw(job)
  if pins.is_empty() or (plain is some(drawn) and not board.has_band_on(drawn, pins)) {
    return plain
  }

  pinned = pins.map(box => Obstacle.rectangle(box.low, box.high))
  tries.draw(Job { ..job, terrain: Terrain.new(obstacles + pinned) })
}

fn pinned_box(asked: Label) -> Bounds? { label.box_at(asked, try asked.pinned_at) }

fn check_labels(labels: [Label?], destination_count: Int, min_width: F64) fails Problem {
  claim succeeds
    == (labels.size == destination_count and every entry in labels {
      if entry is some(asked) { is_placeable(asked, min_width) }
    })

  if labels.size != destination_count { fail :wrong_label_count }

  for i, entry in labels {
    Label { width, height, pinned_at } = entry else continue
    if not (width > 0.0 and height > 0.0) { fail :bad_label_size(i) }
    if not is_in_range(point(width, height), min_width) { fail :bad_label_size(i) }
    if pinned_at is some(low) and not is_in_range(low, min_width) { fail :bad_label_place(i) }
  }
}

// The other obstacles are left empty, so that these keep their numbers.
fn checked_barriers(obstacles: [Obstacle], barring: [Int]) -> Terrain fails Problem {
  claim terminates
  claim never panics except ["deep recursion"]
  claim succeeds == every i in barring { 0 <= i < obstacles.size }

  var barriers = List.filled(obstacles.size, Obstacle { outline: [] })
  for i in barring {
    if not 0 <= i < obstacles.size { fail :no_such_obstacle(i) }
    barriers[i] = obstacles[i]
  }

  Terrain.new(barriers)
}

fn checked_page(page: Page, min_width: F64) -> Bounds fails Problem {
  claim succeeds == is_page(page, min_width)

  Page { corner, opposite } = page
  if not (is_in_range(corner, min_width) and is_in_range(opposite, min_width)) { fail :bad_page }
  if corner.x == opposite.x or corner.y == opposite.y { fail :empty_page }
  Bounds.of([corner, opposite])
}

// `check_point` can fail with `:too_thin`, which wouldn't say whose number is at fault.
fn is_in_range(at: Point, min_width: F64) -> Bool {
  claim result == is_usable(at, min_width)

  check_point(at, min_width, :too_thin) catch _ { return false }
  true
}
