// Says in constant time whether one branch is upstream of another.
import ./tree { Tree, trunk_tip_count }

// The tips are numbered so that each branch feeds a run of them, from `first` up to `end`.
data Run { first: Int, end: Int }

pub type Lineage { runs: List<Run> }

pub spec fn Lineage.count(self) -> Int { @runs.size }

pub fn Lineage.of(tree: Tree) -> Lineage {
  claim terminates
  claim never panics
  claim result.count() == tree.branches.size

  var firsts = List.filled(tree.branches.size, 0), numbered = 0
  for i, branch in reverse tree.branches {
    invariant 0 <= numbered == tree.branches[i..].sum(trunk_tip_count)
      and firsts.size == tree.branches.size
    invariant every j, first in firsts {
      0 <= first <= tree.amounts.size - tree.branches[j].tip_count
    }

    if branch.parent is none {
      firsts[i] = numbered
      numbered += branch.tip_count
    }

    if branch.end is :fork(left, right) {
      firsts[left] = firsts[i]
      firsts[right] = firsts[i] + tree.branches[left].tip_count
    }
  }

  Lineage {
    runs: List.filled_by(firsts.size, i => Run {
      first: firsts[i],
      end: firsts[i] + tree.branches[i].tip_count,
    }),
  }
}

// Whether some flow passes through both.
pub fn Lineage.are_in_line(self, a: Int, b: Int) -> Bool {
  @runs[a].first < @runs[b].end and @runs[b].first < @runs[a].end
}
