// Tries a leg to a waypoint, with as little work as will show that it isn't better. Working out a
// toll is slow, so most legs are ruled out by the least that they could cost.
part of routes

// Where a way back begins, for a band that needs this much clearance. If there's less room than
// that at the point itself, every leg from it has at least `least_toll`.
data Start { at: Point, clearance: F64, least_toll: F64 }

fn Routes.start_at(self, at: Point, clearance: F64) -> Start {
  claim terminates
  claim never panics

  Start {
    at,
    clearance,
    least_toll: if @chart.has_many_places {
      max(@tolls.on_leg(at, at, clearance) - toll_slack, 0.0)
    } else {
      0.0
    },
  }
}

// What the way by a waypoint would cost, if its first leg had no toll.
fn Routes.least_cost(self, next: Int, at: Point) -> F64 {
  @cost(@waypoints[next].way) + distance(at, @waypoints[next].at)
}

// Tries a leg to the waypoint at each of some places, and to the one that it leads to.
fn Routes.try_near(self, edit best: Way, start: Start, places: [Int], may_cross: Bool) {
  proved require @has(best.next) and are_within(places, @waypoint_at.size)
  claim terminates
  claim never panics
  claim @has(best.next)

  var candidates = List<Int>()
  for place in places {
    waypoint = @waypoint_at[place] else continue
    candidates.push_unique(waypoint)
    candidates.push_unique(@waypoints[waypoint].way.next)
  }

  candidates.sort_by(next => @least_cost(next, start.at))
  for next in candidates { @try_way(edit best, next, start, may_cross) }
}

// Keeps the way by a waypoint if it's better. Its toll is skipped if it couldn't win even with the
// least, and given up once it's too much.
fn Routes.try_way(self, edit best: Way, next: Int, start: Start, may_cross: Bool) {
  proved require @has(next)
  claim terminates
  claim never panics
  claim best.next == next or best.next == old best.next

  Start { at, clearance, least_toll } = start
  if @waypoints[next].is_landing or @least_cost(next, at) + @detour * least_toll >= @cost(best) {
    return
  }

  if not may_cross and @terrain.blocker(at, @waypoints[next].at) is not none { return }

  limit = (@cost(best) - @least_cost(next, at)) / @detour + toll_slack
  way = @way_up_to(limit, next, at, clearance)
  if @cost(way) < @cost(best) { best = way }
}
