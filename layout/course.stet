// The line that each branch follows, which is what the sweep proposes.
import ./plane { Point }
import ./scale { Scale }
import ./tree { Tree }

// A place that a branch passes, and the way that it's heading there, as a vector of length 1.
pub data Knot { at: Point, heading: Point }

// `courses` has each branch's knots, of which the last is its fork or its destination. A trunk's
// first knot is the origin, and any other branch starts from its parent's last knot.
pub data Plan { origin: Point, scale: Scale, tree: Tree, courses: List<List<Knot>> }

// Every branch has a course, and a trunk's has a knot besides the origin.
pub spec fn Plan.is_complete(self) -> Bool {
  @courses.size == @tree.branches.size and every branch in 0..@courses.size {
    @courses[branch].size >= if @tree.branches[branch].parent is none { 2 } else { 1 }
  }
}

// Each trunk starts at the origin, and each arrow ends at its target.
pub spec fn Plan.connects(self, origin: Point, targets: [Point]) -> Bool {
  @is_complete()
    and @tree.amounts.size == targets.size
    and (every i, branch in @tree.branches {
      branch.parent is not none or identical(@courses[i][0].at, origin)
    })
    and @ends_at(targets)
}

pub spec fn Plan.ends_at(self, targets: [Point]) -> Bool {
  targets.size <= @courses.size and every i, target in targets {
    @courses[i].size > 0 and identical(@courses[i][@courses[i].size - 1].at, target)
  }
}

pub spec fn Plan.has(self, branch: Int) -> Bool { @is_complete() and 0 <= branch < @courses.size }

// The same branches feed each other the same amounts, the trunks start where they did, and the
// arrows end there.
pub spec fn keeps_ends(before: Plan, after: Plan) -> Bool {
  before.is_complete()
    and after.is_complete()
    and identical(after.origin, before.origin)
    and after.courses.size == before.courses.size
    and after.tree.amounts == before.tree.amounts
    and every i, branch in before.tree.branches {
      (was, now) = (before.courses[i], after.courses[i])
      after.tree.branches[i].parent == branch.parent
        and after.tree.branches[i].amount == branch.amount
        and (branch.parent is not none or identical(now[0].at, was[0].at))
        and (i >= before.tree.amounts.size or identical(now[now.size - 1].at, was[was.size - 1].at))
    }
}

pub fn Plan.width(self, branch: Int) -> F64 { @scale.drawn_width(@tree.branches[branch].amount) }

pub fn Plan.end(self, branch: Int) -> Knot { @courses[branch][@courses[branch].size - 1] }
