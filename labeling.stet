// Lays out a map with a label for any of its destinations.
part of flowmap

pub type Label = label.Label
pub type PlacedLabel = label.PlacedLabel
pub type Leader = label.Leader

pub data Labeling {
  // `labels[i]` is for destination i, and is none if that has no label.
  labels: List<Label?>,
}

// `labels[i]` is for destination i, and is none if that has no label.
pub data LabeledMap { map: FlowMap, labels: List<PlacedLabel?> }

// Like `layout`, but also places the labels.
pub fn layout_with_labels(
  origin: Point,
  destinations: [Destination],
  obstacles: [Obstacle],
  labeling: Labeling,
  max_width: F64,
  options: Options = Options {},
) -> LabeledMap fails Problem uses nothing {
  job = checked_job(origin, destinations, obstacles, max_width, options)
  check_labels(labeling.labels, destinations.size, job.scale.min_width)

  drawn = drawing.draw(job)
  bands = bands_of(drawn.plan, drawn.shapes)
  LabeledMap {
    map: FlowMap { bands, overlaps: drawn.overlaps, scale: drawn.plan.scale },
    labels: placing.place(job, drawn, labeling.labels),
  }
}

fn check_labels(labels: [Label?], destination_count: Int, min_width: F64) fails Problem {
  if labels.size != destination_count { fail :wrong_label_count }

  for i, entry in labels {
    Label { width, height, pinned_at } = entry else continue
    if not (width > 0.0 and height > 0.0) { fail :bad_label_size(i) }
    if not is_in_range(point(width, height), min_width) { fail :bad_label_size(i) }
    if pinned_at is some(low) and not is_in_range(low, min_width) { fail :bad_label_place(i) }
  }
}

// `check_point` can fail with `:too_thin`, which wouldn't say whose number is at fault.
fn is_in_range(at: Point, min_width: F64) -> Bool {
  check_point(at, min_width, :too_thin) catch _ { return false }
  true
}
