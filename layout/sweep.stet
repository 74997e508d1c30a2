// Decides which branches join, and roughly where. The sweep closes in on the origin, measuring
// distance along the ways around the obstacles. Each branch that it has reached grows inward, and
// bends at each waypoint, until it meets another at a gentle enough angle.
part sweep_rules

import ./course { Knot, Plan }
import ./plane { Point, direction, distance, point, turn_between, turned }
import ./routes { Routes, Way, Waypoint, origin_waypoint }
import ./tolls { toll_slack }

// A fork that an obstacle rules out is tried again at this share of its distance from its source.
const retreat = 0.7
const max_retreats = 6

// The inner end of a branch that hasn't joined another yet. A branch gets a new one at each bend.
data Front { branch: Size, at: Point, way: Way }

// `remaining` is how far from the origin the sweep is when the event happens.
data Event { remaining: F64, front: Size, action: Action }
type Action = appear | join(Size, Point) | bend

// A proposal to join another front, at a fork that's `offset` from the waypoint that feeds it.
data Join { other: Size, source: Waypoint, offset: Point, retreats: Int = 0 }

fn Join.fork(self) -> Point { @source.at + @offset }

fn Join.remaining(self) -> F64 { @source.way.length + @offset.length() }

type Sweep {
  routes: read Routes,
  max_turn: F64,
  roominess: F64,
  fronts: List<Front> = [],
  active: Set<Size> = Set(),
  events: Heap<Event> = Heap(),
  leads: ProofOnly<List<Lead>> = proof_only([]),
}

// `plan` has a tip for each of the targets, and no courses yet. `max_turn` is in radians, and
// `roominess` multiplies the room that's left between a branch's end and the fork before it.
pub fn grow(edit plan: Plan, targets: [Point], routes: Routes, max_turn: F64, roominess: F64) {
  proved require plan.courses.is_empty()
    and plan.tree.amounts.size == targets.size
    and plan.tree.branches.size == targets.size
  proved require every branch in plan.tree.branches { branch.parent is none }
  claim terminates
  claim never panics
  claim plan.connects(old plan.origin, targets)

  var sweep = Sweep { routes, max_turn, roominess }
  for i, target in targets {
    invariant sweep.is_sound(plan)
      and plan.courses.size == i
      and identical(plan.tree, old plan.tree)
    invariant identical(plan.origin, old plan.origin) and plan.ends_at(targets[..i])

    sweep.start_branch(edit plan, target, routes.landings.get(i))
  }

  sweep.run(edit plan)
  for front in sweep.active {
    invariant plan.courses.size == plan.tree.branches.size and plan.courses.size == sweep.leads.size
    invariant plan.ends_at(targets)
    invariant every branch, lead in sweep.leads {
      plan.courses[branch].size > 0
        and (is_finished(plan, branch) or (lead.stage == :active and _rest.has(lead.front)))
    }

    make_trunk(edit plan, sweep.fronts[front].branch)
  }
}

// Handles each event in turn, until there are none.
fn Sweep.run(edit self, edit plan: Plan) {
  proved require @is_sound(plan) and plan.courses.size == plan.tree.branches.size
  claim terminates
  claim never panics
  claim @is_sound(plan) and plan.courses.size == plan.tree.branches.size and @events.is_empty()
  claim grows_inward(old plan, plan)

  while @next_event() is some(Event { front, action, .. }) {
    invariant @is_sound(plan) and plan.courses.size == plan.tree.branches.size
    invariant grows_inward(old plan, plan)
    decreases (open_count(@leads), bends_left(@leads), coming_count(@leads), @stale_count())

    if action is not :appear and not @active.has(front) { continue }

    match action {
      :appear => {
        spec before = @leads
        prove @is_at(front, :coming)
        @active.add(front)
        @leads = proof_only(@with_lead(front, :active))
        prove open_count(@leads) == open_count(before) and bends_left(@leads) == bends_left(before)
        prove coming_count(@leads) < coming_count(before)
        @schedule(plan, front)
      }
      :join(other, at) if @active.has(other) => @join(edit plan, front, other, at)
      :join(_, _) => @schedule(plan, front)
      :bend => @bend(edit plan, front)
    }
  }
}

fn make_trunk(edit plan: Plan, branch: Size) {
  edit course = plan.courses[branch]
  course.insert(0, Knot { at: plan.origin, heading: direction(plan.origin, course[0].at) })
}

// In a tie a join goes first, so that branches which meet at a waypoint round it together, and many
// destinations in one place pair off as they appear.
fn is_earlier(a: Event, b: Event) -> Bool {
  (a.remaining, a.action is :join(_, _)) > (b.remaining, b.action is :join(_, _))
}

// Gives the next branch its end. Its front starts a little way in, to leave room for its arrowhead
// or to keep its fork apart from the next. A branch that ends on land may be given its landing.
fn Sweep.start_branch(edit self, edit plan: Plan, end: Point, landing: Int?) {
  proved require @is_sound(plan) and plan.courses.size < plan.tree.branches.size
  proved require plan.tree.branches[plan.courses.size].parent is none
  proved require if landing is some(next) { @routes.has(next) }
  claim terminates
  claim never panics
  claim @is_sound(plan) and identical(plan.tree, old plan.tree)
  claim plan.courses.size == old plan.courses.size + 1
  claim open_count(@leads) <= open_count(old @leads) + 1
  claim grows_inward(old plan, plan) and identical(plan.end(old plan.courses.size).at, end)

  branch = plan.courses.size
  @leads = proof_only(@leads + [no_lead])

  // A band that's too wide is never drawn, and steering it round the obstacles could take minutes.
  if not plan.scale.holds(plan.tree.branches[branch].amount) {
    plan.courses.push([Knot { at: end, heading: direction(plan.origin, end) }])
    return make_trunk(edit plan, branch)
  }

  width = plan.width(branch)
  var way = match landing {
    some(next) => @routes.way_by(next, end, plan.scale.clearance(width))
    none => @routes.way_from(end, plan.scale.clearance(width))
  }

  // A bend this close to the end would only be a kink.
  while way.next != origin_waypoint and distance(end, @next_place(way)) < plan.scale.gap() {
    decreases way.next

    way = @routes.waypoints[way.next].way
  }

  plan.courses.push([Knot { at: end, heading: direction(@next_place(way), end) }])
  room = match plan.tree.branches[branch].end {
    :tip(_) => 2.0 * plan.scale.arrowhead_length(width)
    :fork(_, _) => plan.scale.clearance(width)
  }

  @add_front(edit plan, branch, way, room * @roominess)
}

// It's none once the front is at sea.
fn Sweep.landing_of(self, front: Front) -> Int? {
  if @routes.waypoints[front.way.next].is_landing { front.way.next } else { none }
}

fn Sweep.next_place(self, way: Way) -> Point { @routes.waypoints[way.next].at }

// Adds a front that's `room` along the way back from a branch's first knot. A fork with less room
// than that could only be drawn as a hook, so a branch that's too near the origin joins no other.
fn Sweep.add_front(edit self, edit plan: Plan, branch: Size, whole_way: Way, take room: F64) {
  proved require @is_sound_but_for(plan, branch) and @routes.has(whole_way.next)
  proved require branch < @leads.size and @leads[branch] == no_lead
  proved require plan.tree.branches[branch].parent is none
  claim terminates
  claim never panics
  claim @is_sound(plan) and identical(plan.tree, old plan.tree)
  claim @leads == (old @leads).with_item_at(branch, @leads[branch])
  claim @leads[branch].next <= whole_way.next
  claim grows_inward(old plan, plan)

  var from = plan.courses[branch][0].at, way = whole_way
  while way.next != origin_waypoint and distance(from, @next_place(way)) <= room {
    decreases way.next

    room -= distance(from, @next_place(way))
    from = @next_place(way)
    way = @add_bend(edit plan, branch, way)
  }

  if way.next == origin_waypoint and distance(from, plan.origin) - room < plan.scale.hub_radius() {
    return make_trunk(edit plan, branch)
  }

  next = @routes.waypoints[way.next]
  at = from + direction(from, next.at) * room
  remaining = next.way.length + distance(at, next.at)
  @leads = proof_only(
    @leads.with_item_at(branch, Lead { stage: :coming, front: @fronts.size, next: way.next })
  )
  @post(Event { remaining, front: @fronts.size, action: :appear })
  @fronts.push(Front { branch, at, way: Way { ..way, length: remaining } })
}

fn Sweep.post(edit self, event: Event) {
  claim terminates
  claim never panics
  claim identical(self, Sweep { ..old self, events: @events })
  claim every each in @events.items() {
    identical(each, event) or any was in old @events.items() { identical(each, was) }
  }

  claim every front: Int {
    @arrivals(front) == (old self).arrivals(front) + Int(is_arrival(event, front))
  }

  claim @stale_count() == (old self).stale_count() + Int(is_stale(event, @active))

  @events.push(event, is_earlier)
}

fn Sweep.next_event(edit self) -> Event? {
  claim terminates
  claim never panics
  claim identical(self, Sweep { ..old self, events: @events })
  claim (result is none) == (old @events).is_empty() and @events.size <= old @events.size
  claim if result is some(event) {
    (every each in @events.items() + [event] {
      any was in old @events.items() { identical(each, was) }
    })
      and (every front: Int {
        @arrivals(front) == (old self).arrivals(front) - Int(is_arrival(event, front))
      })
      and @stale_count() == (old self).stale_count() - Int(is_stale(event, @active))
  } else {
    identical(self, old self)
  }

  @events.pop(is_earlier)
}

// Plans what a front does next. With no join open to it and no bend ahead, it waits for others.
fn Sweep.schedule(edit self, plan: Plan, front: Size) {
  proved require @is_sound(plan) and @active.has(front)
  claim terminates
  claim never panics
  claim @is_sound(plan) and @leads == old @leads and @stale_count() == (old self).stale_count()

  next = @fronts[front].way.next
  at_bend = @routes.waypoints[next].way.length
  if @first_join(plan, front, at_bend) is some(join) {
    action = Action.join(join.other, join.fork())
    @post(Event { remaining: join.remaining(), front, action })
  } else if next != origin_waypoint {
    @post(Event { remaining: at_bend, front, action: :bend })
  }
}

// Returns the first join that the obstacles allow, with at least `limit` still to go. Checking one
// is slow, so they're checked in order.
fn Sweep.first_join(self, plan: Plan, front: Size, limit: F64) -> Join? {
  proved require @is_sound(plan) and @active.has(front)
  claim terminates
  claim never panics
  claim if result is some(join) { join.other != front and @active.has(join.other) }

  var proposals = List<Join>()
  for other in @active {
    invariant every each in proposals { each.other != front and @active.has(each.other) }

    if @propose_join(front, other) is some(join) { proposals.push(join) }
  }

  var joins = Heap.of(proposals, is_farther)
  while joins.pop(is_farther) is some(join) and join.remaining() >= limit {
    invariant every each in joins.items() { each.other != front and @active.has(each.other) }
    decreases joins.items().sum(tries_left)

    if not @cuts_off_another(front, join.other, join.fork())
        and @is_clear(plan, @fronts[front], @fronts[join.other], join.fork()) {
      return join
    }

    if join.retreats < max_retreats {
      joins.push(
        Join { ..join, offset: join.offset * retreat, retreats: join.retreats + 1 },
        is_farther,
      )
    }
  }

  none
}

fn is_farther(a: Join, b: Join) -> Bool { a.remaining() > b.remaining() }

// The flow to both comes from the waypoint that they share, which stands in for the origin. If
// they're both heading straight for it, they join there at any angle, since they can't both have
// it. A front that's on land only joins another that's heading for the same landing.
fn Sweep.propose_join(self, front: Size, other: Size) -> Join? {
  proved require @has_front(front) and @has_front(other)
  claim terminates
  claim never panics
  claim if result is some(join) { join.other == other and other != front }

  if other == front { return none }

  (a, b) = (@fronts[front], @fronts[other])
  if @landing_of(a) != @landing_of(b) { return none }

  common = @routes.common_waypoint(a.way.next, b.way.next)
  source = @routes.waypoints[common]
  offset = meeting_point(a.at - source.at, b.at - source.at, @max_turn) else {
    if common == origin_waypoint or a.way.next != b.way.next { return none }
    point(0.0, 0.0)
  }

  Join { other, source, offset }
}

// Whether a fork there would take either front across the way back of a third. Neighbors join first
// in open water, but obstacles often keep them apart, and relaxing can't undo a crossing.
fn Sweep.cuts_off_another(self, a: Size, b: Size, fork: Point) -> Bool {
  proved require @has_front(a) and @has_front(b) and every other in @active { @has_front(other) }
  claim terminates
  claim never panics

  if @routes.chart.places.is_empty() { return false }

  for other in @active {
    if other == a or other == b { continue }

    // The fork may be at a waypoint that the third passes too, so each leg stops just short of it.
    for end in [@fronts[a].at, @fronts[b].at] {
      if @routes.crosses(@fronts[other].at, @fronts[other].way, (end, fork.mix(end, 1e-6))) {
        return true
      }
    }
  }

  false
}

// Whether a fork there is on the way back for both, and no worse for obstacles than staying apart.
fn Sweep.is_clear(self, plan: Plan, a: Front, b: Front, fork: Point) -> Bool {
  proved require every front in [a, b] {
    front.branch < plan.tree.branches.size and @routes.has(front.way.next)
  }

  claim terminates
  claim never panics

  // Both are on their own land, and so is the rest of their way to the landing.
  if @landing_of(a) is not none { return true }

  for front in [a, b] {
    room = plan.scale.clearance(plan.width(front.branch))
    alone = @routes.toll_to(front.way.next, front.at, room)

    // Rounding can put a fork right on the origin, and then its legs pay as any to there do.
    joined = if fork == plan.origin {
      @routes.toll_to(origin_waypoint, front.at, room)
    } else {
      @routes.tolls.on_leg(front.at, fork, room)
    }

    if joined > alone + toll_slack { return false }
  }

  way = @routes.way_from(
    fork,
    plan.scale.clearance(max(plan.width(a.branch), plan.width(b.branch))),
  )
  way.toll <= a.way.toll + b.way.toll + toll_slack
    and way.length <= min(a.way.length, b.way.length) + plan.scale.gap()
}

fn Sweep.join(edit self, edit plan: Plan, front: Size, other: Size, at: Point) {
  proved require @is_sound(plan) and plan.courses.size == plan.tree.branches.size
  proved require @active.has(front) and @active.has(other) and front != other
  claim terminates
  claim never panics
  claim @is_sound(plan) and plan.courses.size == plan.tree.branches.size
  claim open_count(@leads) < open_count(old @leads)
  claim grows_inward(old plan, plan)

  (a, b) = (@fronts[front].branch, @fronts[other].branch)

  // Their ends decide their sides. A first bend may be one that they share, or that swings wide.
  is_a_left = (plan.end(b).at - at).cross(plan.end(a).at - at) > 0.0
  _ = if is_a_left { plan.tree.join(a, b) } else { plan.tree.join(b, a) }
  @retire(front)
  @retire(other)

  // The fork is the only branch that has no course yet.
  prove plan.courses.size == plan.tree.branches.size - 1 and @is_sound(plan)
  @start_branch(edit plan, at, @landing_of(@fronts[front]))
}

fn Sweep.bend(edit self, edit plan: Plan, front: Size) {
  proved require @is_sound(plan)
    and @active.has(front)
    and @fronts[front].way.next != origin_waypoint
  claim terminates
  claim never panics
  claim @is_sound(plan) and identical(plan.tree, old plan.tree) and @leads.size == old @leads.size
  claim open_count(@leads) <= open_count(old @leads) and bends_left(@leads) < bends_left(old @leads)
  claim grows_inward(old plan, plan)

  branch = @fronts[front].branch
  way = @add_bend(edit plan, branch, @fronts[front].way)
  @retire(front)
  @add_front(edit plan, branch, way, plan.scale.gap())
}

fn Sweep.retire(edit self, front: Size) {
  proved require front < @fronts.size and @fronts[front].branch < @leads.size

  _ = @active.swap_remove(front)
  @leads = proof_only(@leads.with_item_at(@fronts[front].branch, no_lead))
}

// Extends a branch back to the next waypoint, and returns the rest of its way.
fn Sweep.add_bend(self, edit plan: Plan, branch: Size, way: Way) -> Way {
  waypoint = @routes.waypoints[way.next]
  arriving = direction(@next_place(waypoint.way), waypoint.at)
  leaving = direction(waypoint.at, plan.courses[branch][0].at)
  plan.courses[branch].insert(0, Knot { at: waypoint.at, heading: direction(-arriving, leaving) })
  waypoint.way
}

// Returns the farthest point from (0, 0) at which a flow that's heading straight out can reach both
// a and b by turning no more than `max_turn`. There's none if they're twice that angle apart.
fn meeting_point(a: Point, b: Point, max_turn: F64) -> Point? {
  apart = turn_between(a, b)
  spare = 2.0 * max_turn - apart.abs()
  if spare <= 0.0 { return none }

  // The triangles that the point makes with (0, 0) and each of a and b share a side, and their
  // angles at a and b add up to `spare`. The law of sines gives the rest.
  angle_at_a = (b.length() * spare.sin()).atan2(a.length() + b.length() * spare.cos())
  if angle_at_a >= max_turn { return a }
  if spare - angle_at_a >= max_turn { return b }
  turned(a, (max_turn - angle_at_a).copysign(apart)) * (angle_at_a.sin() / max_turn.sin())
}
