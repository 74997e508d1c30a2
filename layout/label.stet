// A label's box, and what ties it to its destination.
import ./bounds { Bounds }
import ./plane { Point, point }

// The size includes any padding. `pinned_at` fixes the corner that has the least x and y.
pub data Label { width: F64, height: F64, pinned_at: Point? = none }

// A straight line from the nearest point of a label's box to its destination.
pub data Leader { from: Point, to: Point }

// `low` is the corner that has the least x and y. A label that's beside its destination has no
// leader.
pub data PlacedLabel { low: Point, width: F64, height: F64, leader: Leader? }

pub fn PlacedLabel.high(self) -> Point { @low + point(@width, @height) }

pub fn PlacedLabel.center(self) -> Point { @low + point(@width, @height) / 2.0 }

fn box_at(label: Label, low: Point) -> Bounds {
  Bounds { low, high: low + point(label.width, label.height) }
}

pub fn box_of(label: PlacedLabel) -> Bounds { Bounds { low: label.low, high: label.high() } }

// Puts a label's low corner at a point. `targets` needs every destination that could be nearer to
// the box than its own `target` is.
pub fn put(label: Label, low: Point, target: Point, targets: [Point]) -> PlacedLabel {
  box = box_at(label, low)
  gap = box.distance(target)
  is_beside = gap <= label.height and not targets.any(other => box.distance(other) < gap)
  leader = if is_beside { none } else { Leader { from: box.nearest(target), to: target } }
  PlacedLabel { low, width: label.width, height: label.height, leader }
}
