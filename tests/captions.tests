// The rules for labels, written out plainly from what a caller can see.
import flowmap {
  Destination, Label, LabeledMap, Labeling, Leader, Obstacle, PlacedLabel, Point, point,
}
import ./crowds { Request }
import ./helpers { home }

pub const usual = Label { width: 60.0, height: 12.0 }

pub fn pinned(x: F64, y: F64) -> Label { Label { ..usual, pinned_at: point(x, y) } }

pub fn nearest_point(label: PlacedLabel, to: Point) -> Point {
  point(to.x.clamp(label.low.x, label.high().x), to.y.clamp(label.low.y, label.high().y))
}

pub fn gap(label: PlacedLabel, to: Point) -> F64 { (nearest_point(label, to) - to).length() }

pub fn label_of(result: LabeledMap, i: Int) -> PlacedLabel {
  result.labels[i] else panic("it has a label")
}

fn expect_faithful_labels(result: LabeledMap, destinations: [Destination], labels: [Label?]) {
  expect result.labels.map(each => each is none) == labels.map(each => each is none)
  for i, entry in labels {
    asked = entry else continue
    (label, own) = (label_of(result, i), destinations[i].at)
    expect label.width == asked.width and label.height == asked.height
    match asked.pinned_at {
      some(low) => expect label.low == low
      none => expect gap(label, own) <= 6.0 * label.height
    }

    is_beside = gap(label, own) <= label.height
      and destinations.all(other => gap(label, other.at) >= gap(label, own))
    leader = Leader { from: nearest_point(label, own), to: own }
    expect label.leader == if is_beside { none } else { leader }
  }
}

// Lays out a map whose labels should keep the rules.
pub fn sound_labels(request: Request, labeling: Labeling) -> LabeledMap {
  result = request.with_labels(labeling)
  expect_faithful_labels(result, request.destinations, labeling.labels)
  expect result.map == request.layout()
  result
}

pub fn from_home(destinations: [Destination], obstacles: [Obstacle] = []) -> Request {
  Request { origin: home, destinations, obstacles, max_width: 20.0, options: flowmap.Options {} }
}
