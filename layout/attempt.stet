// A single try, which runs the steps in order: route, land, sweep, relax and draw.
import ./anchors
import ./course { Plan }
import ./drawing { Drawing, is_for }
import ./job { is_valid, serves }
import ./landing
import ./outward { Limits }
import ./relax { Terms }
import ./routes { Routes }
import ./scale { Scale }
import ./setting { Setting }
import ./sides
import ./strait
import ./sweep

// How one try differs from others in the same setting.
pub data Approach {
  // Joins may turn by this share of the job's angle.
  turn_share: F64,
  // How much the clashes between bands count when relaxing starts.
  first_pressure: F64,
  // The routes take straits that this share of the widest band would fit through.
  strait_share: F64,
  // It multiplies the room that's left for forks.
  roominess: F64,
  // Whether arrows may come ashore together, and fork on land.
  shares_landings: Bool = true,
}

// The clearance that its routes ask for.
pub fn Approach.room(self, scale: Scale) -> F64 { scale.max_width * @strait_share / 2.0 }

// `terms` are those that the drawing was relaxed on.
pub data Attempt { drawing: Drawing, terms: Terms }

// It returns none if a band would carry more than the full amount, and so be wider than
// `max_width`.
pub fn run(setting: Setting, approach: Approach) -> Attempt? {
  proved require is_valid(setting.job)
  claim terminates
  claim never panics except ["deep recursion"]
  claim if setting.job.amounts.sum() <= setting.job.scale.full_amount { result is not none }
  claim if result is some(made) {
    is_for(made.drawing, setting.job) and made.terms.fit(made.drawing.plan)
  }

  Setting { job, homeland, scale, chart, steering, .. } = setting
  (room, tight_rooms) = (approach.room(scale), steering.clearances())
  var ways = Routes.new(job.terrain, job.origin, job.targets, chart, room, tight_rooms, homeland)
  var plan = job.blank_plan(scale)
  ends = landing.add_landings(edit ways, setting, approach.shares_landings)
  sweep.grow(edit plan, job.targets, ways, job.max_turn * approach.turn_share, approach.roominess)
  if not plan.tree.branches.all(branch => job.scale.holds(branch.amount)) { return none }

  grounds = landing.all_grounds(plan, ends, homeland?.site.ground, job.terrain)
  match steering {
    :tight(_) => strait.tighten(edit plan, job.terrain, grounds)
    :loose => if chart.has_many_places { anchors.add(edit plan, job.terrain) }
  }

  terms = Terms { limits: Limits.of(plan), grounds, is_strict: steering is :tight(_) }
  relax.relax(edit plan, job.terrain, terms, approach.first_pressure)
  Attempt { drawing: Drawing.of(job, plan, terms.grounds), terms }
}

// Draws a try again, with the branches of one fork on each other's sides.
pub fn with_sides_swapped(setting: Setting, terms: Terms, drawing: Drawing, fork: Int) -> Drawing {
  proved require is_for(drawing, setting.job) and terms.fit(drawing.plan)
  proved require drawing.plan.has(fork)
  claim terminates
  claim never panics except ["deep recursion"]
  claim is_for(result, setting.job) and terms.fit(result.plan)

  var plan = Plan { ..drawing.plan, scale: setting.scale }
  sides.swap(edit plan, fork, terms.limits)
  relax.relax(edit plan, setting.job.terrain, terms, first_pressure: 1.0, focus: fork)
  Drawing.of(setting.job, plan, terms.grounds)
}
