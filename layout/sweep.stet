// Decides which branches join, and roughly where. A circle shrinks toward the origin, and each
// branch that it has reached grows inward until it meets another at a gentle enough angle.
import ./course { Knot, Plan, arrowhead_length, gap }
import ./plane { Point, direction, distance, turn_between, turned }
import ./scale { Scale }
import ./tree { Tree }

// The inner end of a branch that hasn't joined another yet.
data Front { at: Point, remaining: F64 }

// `remaining` is how far from the origin the sweep is when the event happens.
data Event { remaining: F64, branch: Size, action: Action }
type Action = appear | join(Size, Point)

type Sweep {
  max_turn: F64,
  fronts: List<Front> = [],
  active: Set<Size> = Set(),
  events: Heap<Event> = Heap(),
}

// `plan` has a tip for each of the targets, and no courses yet. `max_turn` is in radians.
pub fn grow(edit plan: Plan, targets: [Point], max_turn: F64) {
  var sweep = Sweep { max_turn }
  for target in targets { sweep.start_branch(edit plan, target) }

  while sweep.events.pop(is_earlier) is some(event) {
    match event.action {
      :appear => {
        sweep.active.add(event.branch)
        sweep.schedule(plan, event.branch)
      }
      :join(other, at) => sweep.try_join(edit plan, event.branch, other, at)
    }
  }

  for trunk in sweep.active {
    heading = direction(plan.origin, plan.courses[trunk][0].at)
    plan.courses[trunk].insert(0, Knot { at: plan.origin, heading })
  }
}

// In a tie a join goes first, so that many destinations in one place pair off as they appear.
fn is_earlier(a: Event, b: Event) -> Bool {
  (a.remaining, a.action is :join(_, _)) > (b.remaining, b.action is :join(_, _))
}

// Gives the next branch its end. Its front starts a little way in, to leave room for its arrowhead
// or to keep its fork apart from the next.
fn Sweep.start_branch(edit self, edit plan: Plan, end: Point) {
  branch = plan.courses.size
  heading = direction(plan.origin, end)
  plan.courses.push([Knot { at: end, heading }])

  room = match plan.tree.branches[branch].end {
    :tip(_) => 2.0 * arrowhead_length(plan.scale, plan.width(branch))
    :fork(_, _) => plan.width(branch) / 2.0 + gap(plan.scale)
  }

  at = end - heading * min(room, distance(plan.origin, end) / 4.0)
  remaining = distance(plan.origin, at)
  @fronts.push(Front { at, remaining })
  @events.push(Event { remaining, branch, action: :appear }, is_earlier)
}

// Plans the first join that's open to a branch.
fn Sweep.schedule(edit self, plan: Plan, branch: Size) {
  var joins = List<Event>()
  for other in @active {
    if other == branch { continue }
    a = @fronts[branch].at - plan.origin
    b = @fronts[other].at - plan.origin
    offset = meeting_point(a, b, @max_turn) else continue
    action = Action.join(other, plan.origin + offset)
    joins.push(Event { remaining: offset.length(), branch, action })
  }

  if joins.max_by(join => join.remaining) is some(first) { @events.push(first, is_earlier) }
}

// Either branch may have joined a third since this was planned.
fn Sweep.try_join(edit self, edit plan: Plan, branch: Size, other: Size, at: Point) {
  if not @active.has(branch) { return }
  if not @active.has(other) { return @schedule(plan, branch) }

  outward = direction(plan.origin, at)
  turn = turn_between(outward, plan.courses[branch][0].at - at)
  other_turn = turn_between(outward, plan.courses[other][0].at - at)
  (left, right) = if turn > other_turn { (branch, other) } else { (other, branch) }
  _ = plan.tree.join(left, right)
  _ = @active.swap_remove(left)
  _ = @active.swap_remove(right)
  @start_branch(edit plan, at)
}

// Returns the farthest point from (0, 0) at which a flow that's heading straight out can reach both
// a and b by turning no more than `max_turn`. There's none if they're twice that angle apart.
fn meeting_point(a: Point, b: Point, max_turn: F64) -> Point? {
  apart = turn_between(a, b)
  spare = 2.0 * max_turn - apart.abs()
  if spare <= 0.0 { return none }

  // The triangles that the point makes with (0, 0) and each of a and b share a side, and their
  // angles at a and b add up to `spare`. The law of sines gives the rest.
  angle_at_a = (b.length() * spare.sin()).atan2(a.length() + b.length() * spare.cos())
  if angle_at_a >= max_turn { return a }
  if spare - angle_at_a >= max_turn { return b }
  turned(a, (max_turn - angle_at_a).copysign(apart)) * (angle_at_a.sin() / max_turn.sin())
}
