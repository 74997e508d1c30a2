// Improves on the sweep's proposal by trial and error. It nudges one knot at a time, by less in
// each round, and keeps a change only if it makes no hook and the picture scores better. The tree
// stays as it is, apart from which side of a fork each branch takes.
import ./bounds { Index }
import ./course { Plan, keeps_ends }
import ./ground { Ground }
import ./lineage { Lineage }
import ./outward { Limits }
import ./plane { Point, distance, turned }
import ./shape { Shape }
import ./sketch { Kinship, Sketch }
import ./strait
import ./terrain { Terrain }
import ./vicinity { vicinities }

// A knot's first nudges are this share of the way to its neighbors, or this many radians.
const first_nudge = 0.5
const nudge_decay = 0.88
const rounds = 30

// A comfortable bend's radius is this share of the typical distance between destinations.
const ease_share = 0.15

// When it's strict, a scrape that's one width deep costs this many times a comfortable radius.
const scrape_weight = 1e4

// Each number is a knot's position in its branch's course.
type Change = turn(Int, F64) | shift(Int, Point) | drop(Int) | flip

// `grounds` has the land that each branch may lie on. If `is_strict`, keeping off the rest of the
// land comes before all else, which is slow to judge.
pub data Terms { limits: Limits, grounds: List<List<Ground>>, is_strict: Bool = false }

pub spec fn Terms.fit(self, plan: Plan) -> Bool {
  @limits.fit(plan) and @grounds.size == plan.tree.branches.size
}

type Relaxer {
  terrain: read Terrain,
  terms: read Terms,
  focus: Int?,
  eases: List<F64>,
  lineage: Lineage,
  sketches: List<Sketch>,
  index: Index,
  pressure: F64 = 1.0,
}

// Clashes between bands count for the share `first_pressure` at first, and twice as much in each
// round until they count in full. That lets the tree smooth itself out before its bands start to
// hem each other in. If a fork is the `focus`, only it and its branches change, and they keep their
// sides.
pub fn relax(
  edit plan: Plan,
  terrain: Terrain,
  terms: Terms,
  first_pressure: F64,
  focus: Int? = none,
) {
  proved require plan.is_complete() and terms.fit(plan)
  claim terminates
  claim never panics except ["deep recursion"]
  claim keeps_ends(old plan, plan)

  if plan.courses.is_empty() { return }

  eases = vicinities(plan).map(each => ease_share * each.spacing)
  sketches = List.filled_by(plan.courses.size, branch => Sketch.of(plan, branch, eases[branch]))
  index = Index.new(sketches.map(sketch => sketch.bounds))
  var relaxer = Relaxer {
    terrain,
    terms,
    focus,
    eases,
    lineage: Lineage.of(plan.tree),
    sketches,
    index,
  }

  var nudge = first_nudge
  for round in 0..rounds {
    invariant relaxer.fits(plan) and keeps_ends(old plan, plan)

    relaxer.pressure = min(1.0, first_pressure * (2.0).powi(round))
    for branch in reverse 0..plan.courses.size {
      if focus is none or focus == branch or focus == plan.tree.branches[branch].parent {
        relaxer.improve(edit plan, branch, nudge)
      }
    }

    nudge *= nudge_decay
  }
}

fn Relaxer.improve(edit self, edit plan: Plan, branch: Int, nudge: F64) {
  proved require @fits(plan) and plan.has(branch)
  claim terminates
  claim never panics except ["deep recursion"]
  claim @fits(plan) and keeps_ends(old plan, plan)

  // Moving a fork moves the start of both its branches.
  family: List<Int> = match plan.tree.branches[branch].end {
    :tip(_) => [branch]
    :fork(left, right) => [branch, left, right]
  }

  last = plan.courses[branch].size - 1
  for knot in 0..last {
    invariant @fits(plan) and keeps_ends(old plan, plan) and plan.courses[branch].size == last + 1

    @try_each(edit plan, [branch], nudges(plan, branch, knot, nudge))
  }

  @try_each(edit plan, family, nudges(plan, branch, last, nudge))
  @try_each(edit plan, [branch], drops(plan, branch))
}

fn is_trunk(plan: Plan, branch: Int) -> Bool { plan.tree.branches[branch].parent is none }

// The origin and the destinations may only turn.
fn nudges(plan: Plan, branch: Int, index: Int, nudge: F64) -> List<Change> {
  proved require plan.has(branch) and 0 <= index < plan.courses[branch].size
  claim terminates
  claim never panics
  claim every change in result { change is not :drop(_) and is_allowed(plan, branch, change) }

  knot = plan.courses[branch][index]
  is_last = index == plan.courses[branch].size - 1
  is_fixed = if is_last {
    plan.tree.branches[branch].end is :tip(_)
  } else {
    index == 0 and is_trunk(plan, branch)
  }

  var changes = List<Change>()
  for angle in [nudge, -nudge] { changes.push(:turn(index, angle)) }
  if is_fixed { return changes }

  before = if index > 0 {
    plan.courses[branch][index - 1].at
  } else {
    shape.spine_knots(plan, branch)[0].at
  }

  step = nudge * (distance(before, knot.at) / 2.0 + plan.scale.max_width)
  for offset in [knot.heading * step, knot.heading.perpendicular() * step / 2.0] {
    changes.extend([:shift(index, offset), :shift(index, -offset)])
  }

  if is_last { changes.push(:flip) }
  changes
}

// The sweep bends at every waypoint, and a smooth curve can often do without most of them.
fn drops(plan: Plan, branch: Int) -> List<Change> {
  proved require plan.has(branch)
  claim terminates
  claim never panics
  claim every i, change in result {
    change is :drop(index)
      and index == plan.courses[branch].size - 2 - i
      and is_allowed(plan, branch, change)
  }

  var changes = List<Change>()
  first = if is_trunk(plan, branch) { 1 } else { 0 }
  for index in reverse first..plan.courses[branch].size - 1 { changes.push(:drop(index)) }
  changes
}

// `family` is the branches whose shapes the changes affect, of which the first is the one to
// change.
fn Relaxer.try_each(edit self, edit plan: Plan, family: [Int], changes: [Change]) {
  proved require @fits(plan) and family.size > 0 and every each in family { plan.has(each) }
  proved require are_allowed(plan, family[0], changes)
  claim terminates
  claim never panics except ["deep recursion"]
  claim @fits(plan) and keeps_ends(old plan, plan)
  claim if every change in changes { change is not :drop(_) } {
    plan.courses[family[0]].size == (old plan).courses[family[0]].size
  }

  if changes.is_empty() { return }

  branch = family[0]
  var best = @score(plan, family, family.map(each => @sketches[each]), F64.infinity())
  for tried, change in changes {
    invariant @fits(plan) and keeps_ends(old plan, plan)
    invariant plan.courses[branch].size >= (old plan).courses[branch].size - tried
    invariant if every each in changes { each is not :drop(_) } {
      plan.courses[branch].size == (old plan).courses[branch].size
    }

    if change is :flip and @focus == branch { continue }

    course = copy plan.courses[branch]
    apply(edit plan, branch, change)
    sketches = family.map(each => Sketch.of(plan, each, @eases[each]))
    score = @score(plan, family, sketches, best)
    if score < best and @terms.limits.allow(plan, branch) {
      best = score
      for i, sketch in take sketches {
        invariant @fits(plan)

        @index.update(family[i], sketch.bounds)
        @sketches[family[i]] = sketch
      }
    } else {
      plan.courses[branch] = course
      if change is :flip { plan.tree.flip(branch) }
    }
  }
}

fn apply(edit plan: Plan, branch: Int, change: Change) {
  proved require plan.has(branch) and is_allowed(plan, branch, change)
  claim terminates
  claim never panics
  claim keeps_ends(old plan, plan)
  claim plan.courses[branch].size == (old plan).courses[branch].size - Int(change is :drop(_))

  edit course = plan.courses[branch]
  match change {
    :turn(index, angle) => course[index].heading = turned(course[index].heading, angle)
    :shift(index, offset) => course[index].at += offset
    :drop(index) => _ = course.remove(index)
    :flip => plan.tree.flip(branch)
  }
}

// Adds up all the faults that involve the family. It stops early once they reach `limit`.
fn Relaxer.score(self, plan: Plan, family: [Int], sketches: [Sketch], limit: F64) -> F64 {
  proved require @fits(plan)
    and sketches.size == family.size
    and every each in family { plan.has(each) }
  claim terminates
  claim never panics except ["deep recursion"]

  var score = 0.0
  for sketch in sketches { score += sketch.strain }

  for i, sketch in sketches {
    if score >= limit { return score }

    score += sketch.obstruction(@terrain, @terms.grounds[family[i]], plan.scale)
    for j in 0..i {
      score += @pressure
        * sketch.clash(sketches[j], @kinship(plan, family[i], family[j]), plan.scale)
    }

    for other in @index.touching(sketch.bounds.grown(plan.scale.gap())) {
      if score >= limit { return score }
      if family.has(other) { continue }
      score += @pressure
        * sketch.clash(@sketches[other], @kinship(plan, family[i], other), plan.scale)
    }
  }

  if not @terms.is_strict { return score }

  for each in family {
    if score >= limit { return score }

    scrape = strait.scrape(Shape.of(plan, each), @terrain, @terms.grounds[each])
    score += scrape_weight * @eases[each] * scrape
  }

  score
}

fn Relaxer.kinship(self, plan: Plan, a: Int, b: Int) -> Kinship {
  if @lineage.are_in_line(a, b) { return :in_line }
  if plan.tree.branches[a].parent is some(parent) and plan.tree.branches[b].parent == parent {
    return :siblings(plan.width(a) + plan.width(b) - plan.width(parent))
  }

  :unrelated
}

spec fn Relaxer.fits(self, plan: Plan) -> Bool {
  count = plan.courses.size
  plan.is_complete()
    and @terms.fit(plan)
    and @lineage.count() == count
    and @eases.size == count
    and @sketches.size == count
    and @index.count() == count
}

// A change is to a knot that's there, and doesn't move or drop the origin or a destination.
spec fn is_allowed(plan: Plan, branch: Int, change: Change) -> Bool {
  plan.has(branch) and {
    first = if plan.tree.branches[branch].parent is none { 1 } else { 0 }
    last = plan.courses[branch].size - 1
    is_fork = branch >= plan.tree.amounts.size
    match change {
      :turn(index, _) => 0 <= index <= last
      :shift(index, _) => first <= index < last or (index == last and is_fork)
      :drop(index) => first <= index < last
      :flip => is_fork
    }
  }
}

// Drops go from the far end, so that each is still in place whichever ones were kept before it.
spec fn are_allowed(plan: Plan, branch: Int, changes: [Change]) -> Bool {
  plan.has(branch)
    and (every change in changes { is_allowed(plan, branch, change) })
    and ((every change in changes { change is not :drop(_) }) or every i, change in changes {
      change is :drop(index) and index == plan.courses[branch].size - 2 - i
    })
}
