// The part of the map that each branch is drawn in proportion to. That isn't the whole of it, or
// one distant destination would set the scale for flows that are nowhere near it.
import ./bounds { Bounds }
import ./course { Plan }
import ./plane { Point, distance }

// A destination's vicinity has the origin, and the others that are up to this many times as far
// out.
const reach = 3.0

// `spacing` is the typical distance between the destinations in it.
pub data Vicinity { diagonal: F64, spacing: F64 }

// Returns one for each branch. A band that forks has the smaller of its branches'.
pub fn vicinities(plan: Plan) -> List<Vicinity> {
  proved require plan.is_complete()
  claim terminates
  claim never panics
  claim result.size == plan.tree.branches.size

  targets = List.filled_by(plan.tree.amounts.size, tip => plan.end(tip).at)
  var found = List<Vicinity>()
  for i, branch in plan.tree.branches {
    invariant found.size == i

    match branch.end {
      :tip(_) => found.push(around(plan.end(i).at, plan.origin, targets))
      :fork(left, right) => {
        (a, b) = (found[left], found[right])
        found.push(if a.diagonal < b.diagonal { a } else { b })
      }
    }
  }

  found
}

fn around(target: Point, origin: Point, targets: [Point]) -> Vicinity {
  claim terminates
  claim never panics

  limit = reach * distance(origin, target)
  near = targets.filter(other => distance(origin, other) <= limit)
  bounds = Bounds.of(near + [origin])
  diagonal = distance(bounds.low, bounds.high)
  Vicinity { diagonal, spacing: diagonal / F64(near.size).sqrt() }
}
