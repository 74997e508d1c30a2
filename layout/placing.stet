// Chooses a place for each label, on a drawing that's finished.
import ./board { Board, Clash }
import ./bounds { Bounds }
import ./drawing { Drawing, Job }
import ./label { Label, PlacedLabel, put }
import ./plane { point }
import ./spot { Wish }
import ./terrain { Terrain }

pub data Placement { labels: List<PlacedLabel?>, clashes: List<Clash> }

// `labels` has an entry for each of the job's targets. `barriers` is the obstacles that bar labels.
pub fn place(
  job: Job,
  drawing: Drawing,
  labels: [Label?],
  take barriers: Terrain,
  page: Bounds?,
) -> Placement {
  var board = Board.new(drawing, job.targets, barriers, page), clashes = List<Clash>()
  for i in turns(job, labels) {
    label = labels[i] else continue
    low = label.pinned_at else spot.find(board, wish(job, drawing, i, label))
    placed = put(label, low, job.targets[i], job.targets)
    _ = board.any_clash(i, placed, clash => {
      clashes.push(clash)
      false
    })

    board.add(i, placed)
  }

  Placement { labels: board.labels, clashes: clashes.sorted_by(clash => clash.label) }
}

// A label gives way to those before it: the pinned ones, and then those with larger amounts.
fn turns(job: Job, labels: [Label?]) -> List<Int> {
  numbers = List.filled_by(labels.size, i => i)
  numbers.sorted_by(i => (labels[i]?.pinned_at is none, -job.amounts[i], i))
}

fn wish(job: Job, drawing: Drawing, number: Int, label: Label) -> Wish {
  target = job.targets[number]

  // The box is up to a height from its target, and a rival is under a height from the box. The
  // third is to spare.
  reach = point(label.width, label.height) + point(label.height, label.height) * 3.0
  around = Bounds { low: target - reach, high: target + reach }
  rivals = job.targets.filter(other => around.touches(Bounds.of([other])))
  Wish { number, label, target, heading: drawing.plan.end(number).heading, rivals }
}
