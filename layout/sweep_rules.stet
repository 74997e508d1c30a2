// What's true between any two of the sweep's events, and why they run out. It's only for proofs.
part of sweep

// A branch's front is `coming` until its event appears, and `active` until it bends or joins.
type Stage = coming | active | done

// The one front that a branch has now, and the waypoint that it's heading for.
data Lead { stage: Stage, front: Size, next: Int }

const no_lead = Lead { stage: :done, front: 0, next: 0 }

spec fn Sweep.is_sound(self, plan: Plan) -> Bool { @is_sound_but_for(plan, -1) }

// `adrift` is a branch that's about to get a new front.
spec fn Sweep.is_sound_but_for(self, plan: Plan, adrift: Int) -> Bool {
  @leads.size == plan.courses.size
    and plan.courses.size <= plan.tree.branches.size
    and (every branch in plan.courses.size..plan.tree.branches.size {
      plan.tree.branches[branch].parent is none
    })
    and (every course in plan.courses { course.size > 0 })
    and (every front in @fronts { front.branch < @leads.size and @routes.has(front.way.next) })
    and (every front in @active { @is_at(front, :active) })
    and (every front: Int { @arrivals(front) == Int(@is_at(front, :coming)) })
    and (every event in @events.items() { @is_possible(event) })
    and every branch, lead in @leads {
      if lead.stage == :done {
        lead == no_lead and (branch == adrift or is_finished(plan, branch))
      } else {
        lead.front < @fronts.size
          and @fronts[lead.front].branch == branch
          and @fronts[lead.front].way.next == lead.next
          and @active.has(lead.front) == (lead.stage == :active)
          and plan.tree.branches[branch].parent is none
      }
    }
}

spec fn Sweep.has_front(self, front: Int) -> Bool {
  0 <= front < @fronts.size and @routes.has(@fronts[front].way.next)
}

spec fn Sweep.is_at(self, front: Int, stage: Stage) -> Bool {
  0 <= front < @fronts.size
    and @fronts[front].branch < @leads.size
    and @leads[@fronts[front].branch].stage == stage
    and @leads[@fronts[front].branch].front == front
}

spec fn Sweep.with_lead(self, front: Size, stage: Stage) -> [Lead] {
  branch = @fronts[front].branch
  @leads.with_item_at(branch, Lead { ..@leads[branch], stage })
}

// A front never joins itself, or bends at the origin.
spec fn Sweep.is_possible(self, event: Event) -> Bool {
  event.front < @fronts.size and match event.action {
    :appear => true
    :join(other, _) => other != event.front
    :bend => @fronts[event.front].way.next != origin_waypoint
  }
}

spec fn is_arrival(event: Event, front: Int) -> Bool {
  event.action is :appear and event.front == front
}

spec fn Sweep.arrivals(self, front: Int) -> Int {
  @events.items().count(event => is_arrival(event, front))
}

// It has joined another branch, or it reaches back to the origin.
spec fn is_finished(plan: Plan, branch: Int) -> Bool {
  0 <= branch < plan.courses.size
    and branch < plan.tree.branches.size
    and (plan.tree.branches[branch].parent is not none
      or (plan.courses[branch].size >= 2 and identical(plan.courses[branch][0].at, plan.origin)))
}

// Courses only grow inward, so each branch ends where it did.
spec fn grows_inward(before: Plan, after: Plan) -> Bool {
  identical(after.origin, before.origin)
    and after.tree.amounts == before.tree.amounts
    and after.courses.size >= before.courses.size
    and every branch, was in before.courses {
      now = after.courses[branch]
      0 < was.size <= now.size and identical(now[now.size - 1], was[was.size - 1])
    }
}

// Each event lowers one of the next four counts, and raises none that comes before that one.
spec fn open_count(leads: [Lead]) -> Int { leads.count(lead => lead.stage != :done) }

spec fn bends_left(leads: [Lead]) -> Int { leads.sum(lead => max(lead.next, 0)) }

spec fn coming_count(leads: [Lead]) -> Int { leads.count(lead => lead.stage == :coming) }

spec fn Sweep.stale_count(self) -> Int { @events.items().count(event => is_stale(event, @active)) }

// It was planned for a front that has since gone.
spec fn is_stale(event: Event, active: Set<Size>) -> Bool {
  match event.action {
    :appear => false
    :join(other, _) => not (active.has(event.front) and active.has(other))
    :bend => not active.has(event.front)
  }
}

spec fn tries_left(join: Join) -> Int { max(max_retreats - join.retreats, 0) + 1 }
