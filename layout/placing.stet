// Chooses a place for each label, on a drawing that's finished.
import ./board { Board, Clash }
import ./bounds { Bounds }
import ./drawing { Drawing, is_for }
import ./job { Job, is_valid }
import ./label { Label, PlacedLabel, are_faithful, is_faithful, put }
import ./plane { point }
import ./spot { Wish }
import ./terrain { Terrain }

pub data Placement { labels: List<PlacedLabel?>, clashes: List<Clash> }

// `labels` has an entry for each of the job's targets. `barriers` is the obstacles that bar labels.
pub fn place(
  job: Job,
  drawing: Drawing,
  labels: [Label?],
  take barriers: Terrain,
  page: Bounds?,
) -> Placement {
  proved require is_valid(job) and is_for(drawing, job) and labels.size == job.targets.size
  claim terminates
  claim never panics except ["deep recursion"]
  claim are_faithful(result.labels, labels, job.targets)

  var board = Board.new(drawing, job.targets, barriers, page), clashes = List<Clash>()
  order = turns(job, labels)
  for turn, i in order {
    invariant every j, entry in labels {
      if entry is none or order[..turn].has(j) {
        is_faithful(board.labels[j], entry, job.targets[j], job.targets)
      }
    }

    label = labels[i] else continue
    low = label.pinned_at else spot.find(board, wish(job, drawing, i, label))
    placed = put(label, low, job.targets[i], job.targets)
    clashes.append(board.clashes(i, placed))
    board.add(i, placed)
  }

  Placement { labels: board.labels, clashes: clashes.sorted_by(clash => clash.label) }
}

// A label gives way to those before it: the pinned ones, and then those with larger amounts.
fn turns(job: Job, labels: [Label?]) -> List<Int> {
  proved require is_valid(job) and labels.size == job.targets.size
  claim terminates
  claim never panics
  claim every i in result { 0 <= i < labels.size }
  claim every i in 0..labels.size { result.has(i) }

  numbers = List.filled_by(labels.size, i => i)
  numbers.sorted_by(i => (labels[i]?.pinned_at is none, -job.amounts[i], i))
}

fn wish(job: Job, drawing: Drawing, number: Int, label: Label) -> Wish {
  proved require is_valid(job) and is_for(drawing, job) and 0 <= number < job.targets.size
  claim terminates
  claim never panics
  claim identical(result.label, label) and identical(result.target, job.targets[number])

  target = job.targets[number]

  // The box is up to a height from its target, and a rival is under a height from the box. The
  // third is to spare.
  reach = point(label.width, label.height) + point(label.height, label.height) * 3.0
  around = Bounds { low: target - reach, high: target + reach }
  rivals = job.targets.filter(other => around.touches(Bounds.of([other])))
  Wish { number, label, target, heading: drawing.plan.end(number).heading, rivals }
}
