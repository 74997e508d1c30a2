// Which tries are made, in what order, and when they stop. attempt.stet makes each one.
//
// 1. Each of the four approaches, until a drawing has no faults.
// 2. Plans for wider bands, until a drawing has no faults.
// 3. Tight steering through straits, until no band that a strait could help is on land.
// 4. All of those again from the sea, if the origin's nearest water turns out to be a lake.
//
// A try that has only a few faults is also untangled, one fork at a time, until it has none.
// Throughout, `better` decides which drawing is kept.
import ./attempt { Approach, Attempt }
import ./drawing { Drawing, better, is_for }
import ./faults
import ./homeland { Homeland }
import ./job { Job, is_valid }
import ./overland { Overland }
import ./setting { Setting }
import ./vicinity { vicinities }

// Relaxing can get stuck in a tangle that it would avoid with a different pressure, with joins that
// turn less than they may, or with forks that leave more room. And routes are chosen before the
// flow along them is known, so some approaches take straits that only a share of the widest band
// would fit through, and others go round. Only the first tries a landing for each arrow, so that no
// fork is on land.
const approaches = [
  Approach {
    turn_share: 1.0,
    first_pressure: 0.03,
    strait_share: 0.3,
    roominess: 1.0,
    shares_landings: false,
  },
  Approach { turn_share: 1.0, first_pressure: 1.0, strait_share: 1.1, roominess: 1.0 },
  Approach { turn_share: 0.85, first_pressure: 0.1, strait_share: 0.6, roominess: 1.5 },
  Approach { turn_share: 0.7, first_pressure: 0.03, strait_share: 1.1, roominess: 2.0 },
]

// A wider plan's widest band is one of these shares of a fault's vicinity.
const planning_shares = [0.005, 0.01, 0.02]

// A width is passed over if it's too wide for more destinations than this. They'd have no room
// for their forks, and a crowd of them would take minutes.
const max_cramped = 2

// With more faults than this, it's quicker to start again than to mend them one at a time.
const max_untangled = 3

// Returns the best drawing, or none if every approach would make a band wider than `max_width`.
pub fn draw(job: Job) -> Drawing? {
  proved require is_valid(job)
  claim terminates
  claim never panics except ["deep recursion"]
  claim if job.amounts.sum() <= job.scale.full_amount { result is not none }
  claim if result is some(drawing) { is_for(drawing, job) }

  homeland = Homeland.of(job.origin, job.scale, job.terrain)
  overland = Overland.of(job, homeland, approaches[0].room(job.scale))
  best = try best_in(Setting.new(job, homeland, overland, job.scale))

  near = homeland else return best
  if not best.is_cut_off(job, near) { return best }

  outer = near.past_lakes(job.terrain) else return best
  from_sea = best_in(Setting.new(job, outer, overland, job.scale)) else return best
  better(best, from_sea)
}

fn best_in(take setting: Setting) -> Drawing? {
  proved require is_valid(setting.job)
  claim terminates
  claim never panics except ["deep recursion"]
  claim if setting.job.amounts.sum() <= setting.job.scale.full_amount { result is not none }
  claim if result is some(drawing) { is_for(drawing, setting.job) }

  var best = try with_each_approach(setting)
  best = with_wider_plans(setting, best)
  through_straits(setting, best)
}

fn with_each_approach(setting: Setting) -> Drawing? {
  proved require is_valid(setting.job)
  claim terminates
  claim never panics except ["deep recursion"]
  claim if setting.job.amounts.sum() <= setting.job.scale.full_amount { result is not none }
  claim if result is some(drawing) { is_for(drawing, setting.job) }

  var best: Drawing? = none
  for approach in approaches {
    if best is some(kept) and kept.faults.is_empty() { break }

    drawing = untangled_try(setting, approach) else continue
    best = better(best, drawing)
  }

  best
}

// The room that a try leaves is in proportion to the bands' widths, but its errors are in
// proportion to the map. So thin bands may do better on courses that are planned for wider ones.
fn with_wider_plans(setting: Setting, take best: Drawing) -> Drawing {
  proved require is_valid(setting.job) and is_for(best, setting.job)
  claim terminates
  claim never panics except ["deep recursion"]
  claim is_for(result, setting.job)

  for width in planning_widths(best) {
    if best.faults.is_empty() { break }

    wider = setting.widened(width) else continue
    drawing = untangled_try(wider, approaches[0]) else continue

    // An obstacle that only a wider band would have to go round is no excuse for a hook.
    if not drawing.adds_hook(best) { best = better(best, drawing) }
  }

  best
}

// Tight steering starts with the thinnest band that's on land, and then adds any wider one that
// still is. These are the slowest tries, so there isn't one for each width with each approach. Each
// takes the next of both, and so there are at most four.
fn through_straits(take setting: Setting, take best: Drawing) -> Drawing {
  proved require is_valid(setting.job) and is_for(best, setting.job)
  claim terminates
  claim never panics except ["deep recursion"]
  claim is_for(result, setting.job)

  var next_width = best.widths_ashore(setting.job).first(), widest_tried = 0.0
  for approach in approaches {
    if best.widths_ashore(setting.job).is_empty() { break }

    if next_width is some(width) {
      setting.tighten(width)
      widest_tried = width
    }

    // A try that's passed over leaves `next_width` as it is, so that width is added again.
    drawing = untangled_try(setting, approach) else continue
    ashore = drawing.widths_ashore(setting.job)
    best = better(best, drawing)

    // Another approach may untangle a try that got every band off the land. But it won't find a
    // strait for a width that has had its waypoints, so this stops if only those are left there.
    next_width = ashore.first_where(width => width > widest_tried)
    if next_width is none and not ashore.is_empty() { break }
  }

  best
}

// Makes one try, and then tries the other side of each fork that has a branch at fault.
fn untangled_try(setting: Setting, approach: Approach) -> Drawing? {
  proved require is_valid(setting.job)
  claim terminates
  claim never panics except ["deep recursion"]
  claim if setting.job.amounts.sum() <= setting.job.scale.full_amount { result is not none }
  claim if result is some(drawing) { is_for(drawing, setting.job) }

  Attempt { drawing, terms } = try attempt.run(setting, approach)
  if drawing.faults.size > max_untangled { return drawing }

  var best = drawing
  for fork in faults.forks_of(best.faults, best.plan) {
    if best.faults.is_empty() { break }

    swapped = attempt.with_sides_swapped(setting, terms, best, fork)
    best = better(best, swapped)
  }

  best
}

// Returns the widths that suit the nearest fault, and then any larger ones that suit the farthest.
fn planning_widths(drawing: Drawing) -> List<F64> {
  proved require drawing.plan.is_complete()
  claim terminates
  claim never panics

  (nearest, farthest) =
    (drawing.faults.first() else return [], drawing.faults.last() else return [])
  tips = vicinities(drawing.plan)[..drawing.plan.tree.amounts.size]
  var widths = List<F64>()
  for extent in [nearest.extent, farthest.extent] {
    for share in planning_shares {
      width = share * extent
      is_new = widths.all(earlier => width > 1.5 * earlier)
      if is_new and tips.count(tip => tip.spacing < 2.0 * width) <= max_cramped {
        widths.push(width)
      }
    }
  }

  widths
}
