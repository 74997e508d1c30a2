// What a caller has asked for, once that has been checked.
import ./course { Plan }
import ./plane { Point }
import ./scale { Scale }
import ./terrain { Terrain }
import ./tree { Tree }

// `max_turn` is in radians.
pub data Job {
  origin: Point,
  targets: List<Point>,
  amounts: List<Int>,
  terrain: Terrain,
  scale: Scale,
  max_turn: F64,
}

pub spec fn is_valid(job: Job) -> Bool {
  job.targets.size == job.amounts.size
    and job.amounts.sum() <= Int.max_value()
    and every amount in job.amounts { amount >= 0 }
}

// A plan for bands of `scale`, which has a tip for each target and no courses yet.
pub fn Job.blank_plan(self, scale: Scale) -> Plan {
  proved require is_valid(self)

  Plan { origin: @origin, scale, tree: Tree.new(@amounts), courses: [] }
}

pub spec fn serves(plan: Plan, job: Job) -> Bool {
  plan.tree.amounts == job.amounts
    and (every branch in plan.tree.branches { branch.amount <= job.scale.full_amount })
    and plan.connects(job.origin, job.targets)
}
