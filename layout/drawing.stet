// Runs the steps in order: land, sweep, pin, relax, thicken, and look for overlaps. A drawing that
// has faults is tried again in other ways.
import ./chart { Chart }
import ./course { Plan, clearance }
import ./faults { Fault }
import ./ground { Ground, Grounds }
import ./homeland { Homeland }
import ./landing
import ./outward { Limits }
import ./overlaps { Overlap }
import ./plane { Point, direction }
import ./pins
import ./relax { Terms }
import ./routes { Routes }
import ./scale { Scale, max_length }
import ./shape { Shape }
import ./sides
import ./strait
import ./sweep
import ./terrain { Terrain }
import ./tree { Tree }
import ./vicinity { vicinities }

// `max_turn` is in radians.
pub data Job {
  origin: Point,
  targets: List<Point>,
  amounts: List<Int>,
  terrain: Terrain,
  scale: Scale,
  max_turn: F64,
}

pub data Drawing { plan: Plan, shapes: List<Shape>, overlaps: List<Overlap>, faults: List<Fault> }

// Relaxing can get stuck in a tangle that
// it would avoid with a different pressure, with joins that turn less than they may, or with forks
// that leave more room. And routes are chosen before the flow along them is known, so some
// approaches take straits that only a share of the widest band would fit through, and others go
// round. Only the first tries a landing for each arrow, so that no fork is on land.
data Approach {
  turn_share: F64,
  first_pressure: F64,
  strait_share: F64,
  roominess: F64,
  shares_landings: Bool = true,
}

const approaches = [
  Approach {
    turn_share: 1.0,
    first_pressure: 0.03,
    strait_share: 0.3,
    roominess: 1.0,
    shares_landings: false,
  },
  Approach { turn_share: 1.0, first_pressure: 1.0, strait_share: 1.1, roominess: 1.0 },
  Approach { turn_share: 0.85, first_pressure: 0.1, strait_share: 0.6, roominess: 1.5 },
  Approach { turn_share: 0.7, first_pressure: 0.03, strait_share: 1.1, roominess: 2.0 },
]

// The room that the search leaves is in proportion to the bands' widths, but its errors are in
// proportion to the map. So a map of thin bands that still has faults is planned as if its widest
// band were each of these shares of a fault's vicinity, and then drawn at its true widths.
const planning_shares = [0.005, 0.01, 0.02]

// A width is passed over if it's too wide for more destinations than this. They'd have no room
// for their forks, and a crowd of them would take minutes.
const max_cramped = 2

// These shares of a band's width are its clearance in a tight strait. The first puts its waypoints
// near the middle of one that's twice its width, and the second leaves slack for the legs.
const tight_place_share = 0.75
const tight_leg_share = 0.7

// With more faults than this, it's quicker to start again than to mend them one at a time.
const max_untangled = 3

// Returns the first drawing that has no faults, or else the one with the fewest. It returns none
// if every approach would make a band wider than `max_width`.
pub fn draw(job: Job) -> Drawing? {
  proved require is_valid(job)
  claim terminates
  claim never panics except ["deep recursion"]
  claim if job.amounts.sum() <= job.scale.full_amount { result is not none }
  claim if result is some(drawing) { is_for(drawing, job) }

  home = home_of(job)
  best = try search(job, home)
  outer = past_lakes(job, home, best) else return best
  drawing = search(job, outer) else return best
  if drawing.beats(best) { drawing } else { best }
}

// The water that's nearest to an origin on land may be a lake. If a flow had to cross the land
// again to leave it, this returns the way to the sea beyond.
fn past_lakes(job: Job, home: Homeland?, drawing: Drawing) -> Homeland? {
  proved require is_for(drawing, job)
  claim terminates
  claim never panics

  near = try home
  is_cut_off = any band, drawn in drawing.shapes {
    near.is_crossed_by(drawn, job.terrain) and not near.has(drawing.plan.end(band).at, job.terrain)
  }

  if not is_cut_off { return none }

  outer = try Homeland.of(job.origin, job.scale, job.terrain, is_past_lakes: true)
  if outer.reach > near.reach { Homeland { ..outer, overland: near.overland } } else { none }
}

fn search(job: Job, home: Homeland?) -> Drawing? {
  proved require is_valid(job)
  claim terminates
  claim never panics except ["deep recursion"]
  claim if job.amounts.sum() <= job.scale.full_amount { result is not none }
  claim if result is some(drawing) { is_for(drawing, job) }

  chart = chart_for(job.terrain, job.scale, home)
  var found = attempt(job, home, job.scale, chart, approaches[0])
  for approach in approaches[1..] {
    if found is some(best) and best.faults.is_empty() { break }

    drawing = attempt(job, home, job.scale, chart, approach) else continue
    if found is some(best) and not drawing.beats(best) { continue }
    found = drawing
  }

  var best = try found
  for width in planning_widths(best) {
    if best.faults.is_empty() { break }

    wider = wider_scale(job.scale, width) else continue
    drawing =
      attempt(job, home, wider, chart_for(job.terrain, wider, home), approaches[0]) else continue
    if drawing.beats(best) and not adds_hook(best.plan, drawing.plan) { best = drawing }
  }

  through_straits(job, home, chart.places, best)
}

// The other tries only look for straits that a wide band could use. These add waypoints for the
// thinnest band that's on land, and then for any wider one that still is.
fn through_straits(
  job: Job,
  home: Homeland?,
  take places: List<Point>,
  take best: Drawing,
) -> Drawing {
  proved require is_valid(job) and is_for(best, job)
  claim terminates
  claim never panics except ["deep recursion"]
  claim is_for(result, job)

  var widths = List<F64>(), stranded = thinnest_ashore(best, job)
  if stranded is none { return best }

  for approach in approaches {
    if stranded is some(width) {
      widths.push(width)
      places.append(
        routes.corner_places(
          job.terrain,
          tight_place_share * width,
          strait: 3.0 * job.scale.max_width,
        )
      )
    }

    drawing = attempt(job, home, job.scale, Chart.new(job.terrain, copy places), approach, widths)
      else continue
    stranded = thinnest_ashore(drawing, job, over: widths.last() else 0.0)
    is_stuck = stranded is none and thinnest_ashore(drawing, job) is not none
    if drawing.beats(best) { best = drawing }
    if is_stuck or thinnest_ashore(best, job) is none { break }
  }

  best
}

// Returns that band's width, of those that are `over` some width. No strait would help one that
// ends on the origin's land.
fn thinnest_ashore(drawing: Drawing, job: Job, over: F64 = 0.0) -> F64? {
  proved require is_for(drawing, job)
  claim terminates
  claim never panics

  under = job.terrain.obstacles_at(job.origin)
  var widths = List<F64>()
  for Fault { overlap, .. } in drawing.faults {
    :obstacle(obstacle) = overlap.other else continue
    end = drawing.plan.end(overlap.band).at
    if under.has(obstacle) and job.terrain.obstacles_at(end).has(obstacle) { continue }
    widths.push(drawing.shapes[overlap.band].width)
  }

  widths.filter(width => width > over).min_by(width => width)
}

fn Drawing.beats(self, other: Drawing) -> Bool { faults.are_better(@faults, other.faults) }

// Returns the widths that suit the nearest fault, and then any larger ones that suit the farthest.
fn planning_widths(drawing: Drawing) -> List<F64> {
  proved require drawing.plan.is_complete()
  claim terminates
  claim never panics

  (nearest, farthest) =
    (drawing.faults.first() else return [], drawing.faults.last() else return [])
  tips = vicinities(drawing.plan)[..drawing.plan.tree.amounts.size]
  var widths = List<F64>()
  for extent in [nearest.extent, farthest.extent] {
    for share in planning_shares {
      width = share * extent
      is_new = widths.all(earlier => width > 1.5 * earlier)
      if is_new and tips.count(tip => tip.spacing < 2.0 * width) <= max_cramped {
        widths.push(width)
      }
    }
  }

  widths
}

fn chart_for(terrain: Terrain, scale: Scale, home: Homeland?) -> Chart {
  var places = routes.corner_places(terrain, clearance(scale, scale.max_width))
  if home is some(it) { places.extend(it.exits) }
  Chart.new(terrain, places)
}

// Whether an arrow is better off overland is judged with a toll for every step of land.
fn home_of(job: Job) -> Homeland? {
  proved require is_valid(job)
  claim terminates
  claim never panics except ["deep recursion"]

  var home = try Homeland.of(job.origin, job.scale, job.terrain)
  if not job.targets.any(target => landing.shares_land(job.origin, target, job.terrain)) {
    return home
  }

  chart = chart_for(job.terrain, job.scale, none)
  ways = Routes.new(job.terrain, job.origin, job.targets, chart, approaches[0].room(job.scale))
  home.overland = landing.overland_tips(ways, job.blank_plan(job.scale), job.targets, job.terrain)
  home
}

// The clearance that its routes ask for.
fn Approach.room(self, scale: Scale) -> F64 { scale.max_width * @strait_share / 2.0 }

fn Job.blank_plan(self, scale: Scale) -> Plan {
  proved require is_valid(self)

  Plan { origin: @origin, scale, tree: Tree.new(@amounts), courses: [] }
}

// Returns none if the bands are that wide already.
fn wider_scale(scale: Scale, max_width: F64) -> Scale? {
  claim never panics

  if not scale.max_width < max_width <= max_length { return none }

  min_width = max(scale.min_width, max_width / 20.0)

  // Without this step, `search`'s proof has to work out the division for itself, which is slow.
  prove 0.0 < min_width <= max_width
  Scale.new(scale.total, min_width, max_width, scale.full_amount)
}

// Whether an arrow that pointed outward now points back. An obstacle that only a wider band would
// have to go round is no excuse for that.
fn adds_hook(before: Plan, after: Plan) -> Bool {
  proved require before.is_complete() and after.is_complete()
  proved require before.tree.amounts == after.tree.amounts
  claim terminates
  claim never panics

  any tip in 0..before.tree.amounts.size {
    points_outward(before, tip) and not points_outward(after, tip)
  }
}

fn points_outward(plan: Plan, tip: Int) -> Bool {
  plan.end(tip).heading.dot(direction(plan.origin, plan.end(tip).at)) > 0.0
}

// The courses are planned for bands of `scale`, and drawn at the job's own. It returns none if a
// band would carry more than the full amount, and so be wider than `max_width`. Bands of
// `tight_widths` are to take any strait that they fit.
fn attempt(
  job: Job,
  home: Homeland?,
  scale: Scale,
  chart: Chart,
  approach: Approach,
  tight_widths: [F64] = [],
) -> Drawing? {
  proved require is_valid(job)
  claim terminates
  claim never panics except ["deep recursion"]
  claim if job.amounts.sum() <= job.scale.full_amount { result is not none }
  claim if result is some(drawing) { is_for(drawing, job) }

  room = approach.room(scale)
  tight_rooms = tight_widths.map(width => tight_leg_share * width)
  var ways = Routes.new(job.terrain, job.origin, job.targets, chart, room, tight_rooms, home)
  var plan = job.blank_plan(scale)
  var ends =
    landing.add_landings(edit ways, plan, job.targets, job.terrain, approach.shares_landings)
  sweep.grow(edit plan, job.targets, ways, job.max_turn * approach.turn_share, approach.roominess)
  if not plan.tree.branches.all(branch => job.scale.holds(branch.amount)) { return none }

  landing.add_forks(edit ends, plan, job.terrain)
  grounds = all_grounds(plan, ends, home)
  is_strict = not tight_widths.is_empty()
  if is_strict {
    strait.tighten(edit plan, job.terrain, grounds)
  } else if chart.is_crowded {
    pins.pin(edit plan, job.terrain)
  }

  terms = Terms { limits: Limits.of(plan), grounds, is_strict }
  relax.relax(edit plan, job.terrain, terms, approach.first_pressure)
  untangled(job, plan, terms)
}

// Only the trunks may lie on the origin's ground, so that the forks stay at sea.
fn all_grounds(plan: Plan, ends: Map<Int, Ground>, home: Homeland?) -> Map<Int, Grounds> {
  claim terminates
  claim never panics

  var grounds = Map<Int, Grounds>()
  for i, branch in plan.tree.branches {
    start = if branch.parent is none { home?.ground } else { none }
    if start is not none or ends.has(i) { grounds[i] = Grounds { start, end: ends.get(i) } }
  }

  grounds
}

// Finishes a plan, after trying the other side of each fork that has a branch at fault.
fn untangled(job: Job, take plan: Plan, terms: Terms) -> Drawing {
  proved require serves(plan, job) and terms.limits.fit(plan)
  claim terminates
  claim never panics except ["deep recursion"]
  claim is_for(result, job)

  var best = finished(job, plan, terms.grounds)
  if best.faults.size > max_untangled { return best }

  for fork in faults.forks_of(best.faults, best.plan) {
    invariant serves(plan, job) and terms.limits.fit(plan) and is_for(best, job)

    var swapped = copy plan
    sides.swap(edit swapped, fork, terms.limits)
    relax.relax(edit swapped, job.terrain, terms, first_pressure: 1.0, focus: fork)
    drawing = finished(job, swapped, terms.grounds)
    if drawing.beats(best) { (best, plan) = (drawing, swapped) }
    if best.faults.is_empty() { break }
  }

  best
}

fn finished(job: Job, take plan: Plan, grounds: Map<Int, Grounds>) -> Drawing {
  proved require serves(plan, job)
  claim terminates
  claim never panics except ["deep recursion"]
  claim is_for(result, job)

  plan.scale = job.scale
  shapes = List.filled_by(plan.tree.branches.size, branch => Shape.of(plan, branch))
  found = overlaps.find(plan, job.terrain, shapes)
  Drawing {
    faults: faults.among(found, plan, shapes, grounds, job.terrain),
    plan,
    shapes,
    overlaps: found,
  }
}

pub spec fn is_valid(job: Job) -> Bool {
  job.targets.size == job.amounts.size
    and job.amounts.sum() <= Int.max_value()
    and every amount in job.amounts { amount >= 0 }
}

pub spec fn is_for(drawing: Drawing, job: Job) -> Bool {
  serves(drawing.plan, job)
    and identical(drawing.plan.scale, job.scale)
    and drawing.shapes.size == drawing.plan.tree.branches.size
    and (every fault in drawing.faults { fault.overlap.is_among(drawing.shapes.size) })
    and every branch, drawn in drawing.shapes { drawn.follows(drawing.plan, branch) }
}

pub spec fn serves(plan: Plan, job: Job) -> Bool {
  plan.tree.amounts == job.amounts
    and (every branch in plan.tree.branches { branch.amount <= job.scale.full_amount })
    and plan.connects(job.origin, job.targets)
}
