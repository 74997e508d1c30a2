// The overlaps that are worth another try, and which of two tries did better.
import ./course { Plan }
import ./ground { Ground }
import ./overlaps { Overlap }
import ./shape { Shape }
import ./strait
import ./terrain { Terrain }
import ./vicinity { vicinities }

// A fault is nowhere near another if its extent is this many times as large.
const remoteness = 5.0

// An overlap that another try might avoid. `extent` is the diagonal of its vicinity.
pub data Fault { overlap: Overlap, extent: F64 }

// The fault with the least extent comes first.
pub fn among(
  overlaps: [Overlap],
  plan: Plan,
  shapes: [Shape],
  grounds: [List<Ground>],
  terrain: Terrain,
) -> List<Fault> {
  proved require plan.is_complete() and shapes.size == grounds.size == plan.tree.branches.size
  proved require every overlap in overlaps { overlap.is_among(shapes.size) }
  claim terminates
  claim never panics
  claim every fault in result { fault.overlap.is_among(shapes.size) }

  if overlaps.is_empty() { return [] }

  around = vicinities(plan)
  var faults = List<Fault>()
  for overlap in overlaps {
    if not is_avoidable(overlap, shapes[overlap.band], grounds[overlap.band], terrain) { continue }

    (a, b) = bands_in(overlap)
    faults.push(Fault { overlap, extent: min(around[a].diagonal, around[b].diagonal) })
  }

  faults.sorted_by(fault => fault.extent)
}

// No try could keep a band off its own ground, so that's only a fault if it's ashore elsewhere too.
fn is_avoidable(overlap: Overlap, drawn: Shape, grounds: [Ground], terrain: Terrain) -> Bool {
  claim terminates
  claim never panics

  is_own = overlap.other is :obstacle(i) and grounds.any(ground => ground.obstacles.has(i))
  not is_own or strait.scrape(drawn, terrain, grounds) > 0.0
}

// They're the same, unless one band lies on another.
fn bands_in(overlap: Overlap) -> (Int, Int) {
  (overlap.band, if overlap.other is :band(other) { other } else { overlap.band })
}

// Fewer faults are better, but the near flows never get one for the sake of distant ones.
pub fn are_better(faults: [Fault], others: [Fault]) -> Bool {
  theirs = others.first() else return false
  mine = faults.first() else return true
  if mine.extent > remoteness * theirs.extent { return true }
  theirs.extent <= remoteness * mine.extent and faults.size < others.size
}

// Returns the forks that the bands at fault leave.
pub fn forks_of(faults: [Fault], plan: Plan) -> List<Int> {
  proved require every fault in faults { fault.overlap.is_among(plan.tree.branches.size) }
  claim terminates
  claim never panics
  claim every fork in result { 0 <= fork < plan.tree.branches.size }

  var forks = List<Int>()
  for fault in faults {
    invariant every fork in forks { 0 <= fork < plan.tree.branches.size }

    (a, b) = bands_in(fault.overlap)
    for band in [a, b] {
      if plan.tree.branches[band].parent is some(fork) { forks.push_unique(fork) }
    }
  }

  forks
}
