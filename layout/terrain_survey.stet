// Measures how a straight stretch fits among the obstacles.
part of terrain

// How badly a straight stretch fits among the obstacles. `squeeze` adds up, for each obstacle, how
// much of the clearance is missing where it's nearest. `buried` is the length that's inside them.
pub data Fit { squeeze: F64, crossings: Int, buried: F64 }

// The `ignored` obstacles count as open water.
pub fn Terrain.fit(self, from: Point, to: Point, clearance: F64, ignored: [Int] = []) -> Fit {
  claim terminates
  claim never panics

  @survey(from, to, clearance, ignored, _ => false).fit(clearance)
}

// What's near a straight stretch. `gaps` has each obstacle that's within reach, in order.
pub data Survey { gaps: List<Gap>, crossings: Int, buried: F64 }

pub data Gap { obstacle: Int, room: F64 }

// The clearance is at most the survey's reach.
pub fn Survey.fit(self, clearance: F64) -> Fit {
  var squeeze = 0.0
  for gap in @gaps { squeeze += clearance - min(gap.room, clearance) }
  Fit { squeeze, crossings: @crossings, buried: @buried }
}

// If `is_enough` accepts a finding, the survey stops there, and leaves out the rest.
pub fn Terrain.survey(
  self,
  from: Point,
  to: Point,
  reach: F64,
  ignored: [Int],
  is_enough: fn(Finding) -> Bool,
) -> Survey {
  stretch = Stretch { from, to, heading: direction(from, to), reach }
  var gaps = Gaps {}, cuts = List<F64>()
  is_stopped = @index.any_along(from, to, reach, i => {
    edge = @edges[i]
    if ignored.has(edge.obstacle) { return false }

    found = stretch.measure(edge, was: gaps.seek(edge.obstacle) else reach) else return false
    gaps.put(Gap { obstacle: edge.obstacle, room: found.room })
    if found.cut is some(share) { cuts.push(share) }
    is_enough(found)
  })

  is_at_sea = cuts.is_empty() and not @extent_index.any_touching(Bounds.of([from]))
  crossings = cuts.size
  Survey {
    gaps: gaps.sorted,
    crossings,
    buried: if is_stopped or is_at_sea { 0.0 } else { @buried_length(from, to, cuts, ignored) },
  }
}

// What one more edge changes. `was` is the room that its obstacle left before, and `room` is now.
// `cut` is how far along the stretch it crosses, if it does.
pub data Finding { was: F64, room: F64, cut: F64? }

// Returns what it adds to the fit, apart from the length that's buried.
pub fn Finding.fit(self, clearance: F64) -> Fit {
  squeeze = min(@was, clearance) - min(@room, clearance)
  Fit { squeeze, crossings: Int(@cut is not none), buried: 0.0 }
}

data Stretch { from: Point, to: Point, heading: Point, reach: F64 }

// Returns none for an edge that doesn't touch the stretch, and is no nearer than its obstacle
// `was`.
fn Stretch.measure(self, edge: Edge, was: F64) -> Finding? {
  if @is_well_aside(edge, was) { return none }

  room = distance_between_segments(@from, @to, edge.from, edge.to)
  if room > 0.0 and room >= was { return none }

  cut = if room == 0.0 { crossing(@from, @to, edge.from, edge.to) } else { none }
  Finding { was, room, cut }
}

// Whether all of an edge is over `room` to one side, with some to spare for rounding. Most are, and
// this is much quicker than finding their distance.
fn Stretch.is_well_aside(self, edge: Edge, room: F64) -> Bool {
  (a, b) = (@heading.cross(edge.from - @from), @heading.cross(edge.to - @from))
  max(min(a, b), -max(a, b)) > room + @reach / 1000.0
}

// The gaps so far, in order of their obstacles. An obstacle's edges mostly come one after another,
// so `at` stays where the last one was looked for.
data Gaps { sorted: List<Gap> = [], at: Size = 0 }

// Returns the room that an obstacle leaves, if it has been seen.
fn Gaps.seek(edit self, obstacle: Int) -> F64? {
  claim @at <= @sorted.size

  if not @is_at(obstacle) {
    @at = @sorted.partition_point(gap => gap.obstacle < obstacle)
  }

  if @is_at(obstacle) { @sorted[@at].room } else { none }
}

// The gap is for the obstacle that was last sought.
fn Gaps.put(edit self, gap: Gap) {
  proved require @at <= @sorted.size

  if @is_at(gap.obstacle) { @sorted[@at] = gap } else { @sorted.insert(@at, gap) }
}

fn Gaps.is_at(self, obstacle: Int) -> Bool { @sorted.get(@at)?.obstacle == obstacle }

// `cuts` says how far along the segment each edge crosses it.
fn Terrain.buried_length(
  self,
  from: Point,
  to: Point,
  take cuts: List<F64>,
  ignored: [Int],
) -> F64 {
  cuts.sort()
  cuts.push(1.0)
  var start = 0.0, share = 0.0
  for end in cuts {
    under = @obstacles_at(from.mix(to, (start + end) / 2.0))
    if under.any(obstacle => not ignored.has(obstacle)) { share += end - start }
    start = end
  }

  share * distance(from, to)
}
