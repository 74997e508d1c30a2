// A label's box, and what ties it to its destination.
import ./bounds { Bounds }
import ./plane { Point, distance, point }

// The size includes any padding. `pinned_at` fixes the corner that has the least x and y.
pub data Label { width: F64, height: F64, pinned_at: Point? = none }

// A straight line from the nearest point of a label's box to its destination.
pub data Leader { from: Point, to: Point }

// `low` is the corner that has the least x and y. A label that's beside its destination has no
// leader.
pub data PlacedLabel { low: Point, width: F64, height: F64, leader: Leader? }

pub fn PlacedLabel.high(self) -> Point { @low + point(@width, @height) }

pub fn PlacedLabel.center(self) -> Point { @low + point(@width, @height) / 2.0 }

pub fn box_at(label: Label, low: Point) -> Bounds {
  Bounds { low, high: low + point(label.width, label.height) }
}

pub fn box_of(label: PlacedLabel) -> Bounds { Bounds { low: label.low, high: label.high() } }

// Puts a label's low corner at a point. `targets` needs every destination that could be nearer to
// the box than its own `target` is.
pub fn put(label: Label, low: Point, target: Point, targets: [Point]) -> PlacedLabel {
  claim terminates
  claim never panics
  claim identical(result.low, low) and has_size(result, label)
  claim is_tied(result, target, targets)

  box = box_at(label, low)
  gap = box.distance(target)
  is_beside = gap <= label.height and not targets.any(other => box.distance(other) < gap)
  leader = if is_beside { none } else { Leader { from: box.nearest(target), to: target } }
  PlacedLabel { low, width: label.width, height: label.height, leader }
}

// Each label that was asked for is there, and no other.
pub spec fn are_faithful(placed: [PlacedLabel?], labels: [Label?], targets: [Point]) -> Bool {
  placed.size == labels.size
    and targets.size == labels.size
    and every i, entry in labels { is_faithful(placed[i], entry, targets[i], targets) }
}

pub spec fn is_faithful(
  placed: PlacedLabel?,
  asked: Label?,
  target: Point,
  targets: [Point],
) -> Bool {
  label = asked else return placed is none
  placed is some(it)
    and has_size(it, label)
    and is_tied(it, target, targets)
    and if label.pinned_at is some(low) {
      identical(it.low, low)
    } else {
      is_within_reach(label, it.low, target)
    }
}

// The box has its low corner on the target, or is no more than six heights from it.
pub spec fn is_within_reach(label: Label, low: Point, target: Point) -> Bool {
  placed = PlacedLabel { low, width: label.width, height: label.height, leader: none }
  identical(low, target) or gap_to(placed, target) <= 6.0 * label.height
}

spec fn has_size(placed: PlacedLabel, label: Label) -> Bool {
  identical(placed.width, label.width) and identical(placed.height, label.height)
}

// A label that's beside its target has no leader. Any other has one from its nearest point.
spec fn is_tied(placed: PlacedLabel, target: Point, targets: [Point]) -> Bool {
  is_beside = gap_to(placed, target) <= placed.height
    and every other in targets { not gap_to(placed, other) < gap_to(placed, target) }
  match placed.leader {
    none => is_beside
    some(leader) => not is_beside
      and identical(leader.to, target)
      and identical(leader.from, nearest_to(placed, target))
  }
}

spec fn nearest_to(placed: PlacedLabel, at: Point) -> Point {
  at.max(placed.low).min(placed.low + point(placed.width, placed.height))
}

spec fn gap_to(placed: PlacedLabel, at: Point) -> F64 { distance(nearest_to(placed, at), at) }
