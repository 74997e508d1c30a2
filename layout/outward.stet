// Limits that keep an arrow from running past its destination and coming back. No score can
// outweigh them, since a hook would often be the cheapest way out of a crowd.
import ./course { Plan }
import ./plane { Point, direction, distance }

// The cosine of the most that an arrow may turn from its bearing. It's about 88 degrees, so that
// rounding can't take it over a right angle.
const min_alignment = 0.03

// An arrow that the obstacles turn by less than 60 degrees has no more excuse than one in the open.
// One that they turn more may need to go over a right angle to keep off them.
const direct_alignment = 0.5

// `bearings` has the way that each arrow should point, and `reaches` has how far from the origin
// each branch may end.
pub type Limits { bearings: List<Point>, reaches: List<F64> }

pub spec fn Limits.fit(self, plan: Plan) -> Bool {
  @bearings.size == plan.tree.amounts.size and @reaches.size == plan.tree.branches.size
}

// `plan` is as the sweep left it, when each arrow only turns as the obstacles make it.
pub fn Limits.of(plan: Plan) -> Limits {
  proved require plan.is_complete()
  claim terminates
  claim never panics
  claim result.fit(plan)

  var bearings = List<Point>(), reaches = List<F64>()
  for i, branch in plan.tree.branches {
    invariant reaches.size == i and bearings.size == min(i, plan.tree.amounts.size)

    end = plan.end(i)
    range = distance(plan.origin, end.at)
    match branch.end {
      :tip(_) => {
        straight = direction(plan.origin, end.at)
        is_direct = end.heading.dot(straight) > direct_alignment
        bearings.push(if is_direct { straight } else { end.heading })
        reaches.push(if is_direct { range } else { F64.infinity() })
      }
      // The way round an obstacle may have put a fork farther out already.
      :fork(left, right) => reaches.push(max(range, min(reaches[left], reaches[right])))
    }
  }

  Limits { bearings, reaches }
}

// Whether a branch may end as it now does.
pub fn Limits.allow(self, plan: Plan, branch: Int) -> Bool {
  proved require plan.has(branch) and @fit(plan)
  claim terminates
  claim never panics

  end = plan.end(branch)
  match plan.tree.branches[branch].end {
    :tip(_) => end.heading.dot(@bearings[branch]) >= min_alignment
    :fork(_, _) => distance(plan.origin, end.at) <= @reaches[branch]
  }
}
