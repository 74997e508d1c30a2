// Chooses a place for each label, on a drawing that's finished.
import ./board { Board, Clash }
import ./bounds { Bounds }
import ./drawing { Drawing, Job }
import ./label { Label, PlacedLabel, put }
import ./plane { Point, point }
import ./terrain { Terrain }

// A label would best be this many of its heights beyond its arrow's point.
const ideal_gap = 0.25

pub data Placement { labels: List<PlacedLabel?>, clashes: List<Clash> }

// `labels` has an entry for each of the job's targets. `barriers` is the obstacles that bar labels.
pub fn place(
  job: Job,
  drawing: Drawing,
  labels: [Label?],
  take barriers: Terrain,
  page: Bounds?,
) -> Placement {
  var board = Board.new(drawing, job.targets, barriers, page), clashes = List<Clash>()
  for i, entry in labels {
    label = entry else continue
    low = label.pinned_at else ideal_place(label, job.targets[i], drawing.plan.end(i).heading)
    placed = put(label, low, job.targets[i], job.targets)
    _ = board.any_clash(i, placed, clash => {
      clashes.push(clash)
      false
    })

    board.add(i, placed)
  }

  Placement { labels: board.labels, clashes: clashes.sorted_by(clash => clash.label) }
}

// Returns the low corner of a box that an arrow points into: at the middle of a side if it's level
// or upright, at a corner if it's diagonal, and in proportion between those.
fn ideal_place(label: Label, target: Point, heading: Point) -> Point {
  half_size = point(label.width, label.height) / 2.0
  entry = target + heading * (ideal_gap * label.height)
  entry + half_size * (heading / heading.max_abs_component()) - half_size
}
