// Says in constant time whether one branch is upstream of another.
import ./tree { Tree }

// The tips are numbered so that each branch feeds a run of them, from `first` up to `end`.
data Run { first: Int, end: Int }

pub type Lineage { runs: List<Run> }

pub fn Lineage.of(tree: Tree) -> Lineage {
  var tip_counts = List<Int>()
  for branch in tree.branches {
    tip_counts.push(
      if branch.end is :fork(left, right) { tip_counts[left] + tip_counts[right] } else { 1 }
    )
  }

  var firsts = List.filled(tree.branches.size, 0), numbered = 0
  for i, branch in reverse tree.branches {
    if branch.parent is none {
      firsts[i] = numbered
      numbered += tip_counts[i]
    }

    if branch.end is :fork(left, right) {
      firsts[left] = firsts[i]
      firsts[right] = firsts[i] + tip_counts[left]
    }
  }

  Lineage {
    runs: List.filled_by(firsts.size, i => Run {
      first: firsts[i],
      end: firsts[i] + tip_counts[i],
    }),
  }
}

// Whether some flow passes through both.
pub fn Lineage.are_in_line(self, a: Int, b: Int) -> Bool {
  @runs[a].first < @runs[b].end and @runs[b].first < @runs[a].end
}
