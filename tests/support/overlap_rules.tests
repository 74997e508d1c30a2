// Each overlap that's reported is real, and each that's real is reported, unless it's excused.
import flowmap { Band, FlowMap, Obstacle, Obstruction, Overlap, Point, point }
import ./ink { Ink, Segment, crossings, is_in, sides, stretches }

// These are shares of `min_width`. What's deeper than a tenth has to be reported, so the search
// follows rails that are a little deeper than that, and what it finds is safely beyond a graze.
const graze = 0.11
const rail_depth = 0.12
const rounding = 1e-4

// This is safely within a graze.
const light_graze = 0.09

// `core` is the part of a band that nothing may lie on.
data Target { core: Ink, rails: List<Segment>, ends: List<Segment>, slack: F64 }

fn Target.of(band: Band, map: FlowMap) -> Target {
  core = Ink.of(band, graze * map.scale.min_width)
  Target {
    rails: Ink.of(band, rail_depth * map.scale.min_width).rails(),
    ends: [core.rungs[0], core.rungs[core.rungs.size - 1]],
    slack: 10.0 * rounding * map.scale.min_width,
    core,
  }
}

// A band's square ends aren't shaved, and they touch its parent and its branches.
fn Target.layers(self, at: Point, skipped: Int = 0) -> Int {
  if @ends.any(end => end.distance(at) <= @slack) { 0 } else { @core.layers(at, skipped) }
}

// If a band overlaps something, either their edges cross, or an edge of one is inside the other.
fn Target.suspects(self, edges: [Segment]) -> List<Point> {
  crossings(@rails, edges) + @rails.map(rail => rail.from.mix(rail.to, 0.5))
}

fn lies_on_obstacle(band: Target, obstacle: Obstacle) -> Bool {
  shore = obstacle.outline + crossings(sides(obstacle.outline), band.rails)
  inland = band.suspects([]).filter(at => is_in(obstacle.outline, at))
  (shore + inland).any(at => band.layers(at) > 0)
}

// What's left of a band without the first `length` of it.
pub fn shortened(band: Band, take length: F64) -> Band {
  var centerline = copy band.centerline, outline = copy band.outline
  while centerline.size > 1 and length > 0.0 {
    (step, last) = ((centerline[1] - centerline[0]).length(), outline.size - 1)
    if length < step {
      centerline[0] = centerline[0].mix(centerline[1], length / step)
      outline[0] = outline[0].mix(outline[1], length / step)
      outline[last] = outline[last].mix(outline[last - 1], length / step)
    } else {
      _ = centerline.remove(0)
      outline = outline[1..last]
    }

    length -= step
  }

  Band { ..band, centerline, outline }
}

// The part of a band that no obstacle may be under, whatever its middle does.
pub fn past_hub(band: Band, map: FlowMap) -> Band {
  shortened(band, if band.parent is none { map.scale.max_width / 2.0 } else { 0.0 })
}

// Whether a trunk's middle is ever more than `depth` inside an obstacle, or crosses its outline
// other than to leave the ground that it starts on.
fn goes_into(trunk: Band, obstacle: Obstacle, depth: F64, slack: F64) -> Bool {
  (origin, middle, shore) =
    (trunk.centerline[0], stretches(trunk.centerline), sides(obstacle.outline))
  ahead = shore.filter(side => side.distance(origin) > slack)
  starts_ashore = ahead.size == shore.size and is_in(obstacle.outline, origin)

  // A middle that starts on a side has to bend before it can cross that.
  cuts = crossings(middle.first_items(1), ahead) + crossings(middle[1..], shore)

  // The way out may be far shorter than a step, so it's sampled by itself.
  samples =
    middle + middle.flat_map(step => crossings([step], ahead).map(to => Segment { ..step, to }))
  cuts.size > Int(starts_ashore) or samples.any(step => any i in 0..=50 {
    at = step.from.mix(step.to, F64(i) / 50.0)
    is_in(obstacle.outline, at) and shore.all(side => side.distance(at) > depth)
  })
}

// Whether the origin is so near a side, without being on it, that it may count as either.
fn is_borderline(trunk: Band, obstacle: Obstacle, slack: F64) -> Bool {
  sides(obstacle.outline).any(side => slack / 10.0 < side.distance(trunk.centerline[0]) <= slack)
}

fn must_report(band: Band, rest: Target, obstacle: Obstacle, map: FlowMap) -> Bool {
  (depth, slack) = (graze * map.scale.min_width, rounding * map.scale.min_width)
  is_judged = band.parent is none and not is_borderline(band, obstacle, slack)
  lies_on_obstacle(rest, obstacle) or (is_judged and goes_into(band, obstacle, depth, slack))
}

// Whether a trunk is well clear of an obstacle, but for the sides of its first stretch.
fn is_excused(trunk: Band, obstacle: Obstacle, map: FlowMap) -> Bool {
  (depth, slack) = (light_graze * map.scale.min_width, rounding * map.scale.min_width)
  (line, shore) = (trunk.centerline, sides(obstacle.outline))
  rest = Ink.of(past_hub(trunk, map), 0.0)
  corners = obstacle.outline.filter(corner => corner != line[0])
  not is_borderline(trunk, obstacle, slack)
    and not goes_into(trunk, obstacle, depth, slack)
    and corners.all(corner => stretches(line).all(step => step.distance(corner) > slack))
    and line[1..].all(at => shore.all(side => side.distance(at) > slack))
    and not shore.any(side => rest.meets(side))
    and not rest.tiles.any(tile => is_in(obstacle.outline, tile[0]))
}

fn lies_on_itself(band: Target) -> Bool {
  band.suspects(band.rails).any(at => band.layers(at) > 1)
    or any i in 0..band.core.rungs.size - 1 { band.core.folds(i, band.slack) }
}

// Each band may share its first few tiles, but only with the other's first few.
fn lies_on_band(a: Target, b: Target, shared_by_a: Int, shared_by_b: Int) -> Bool {
  a.suspects(b.rails).any(at => {
    b.layers(at) > 0
      and a.layers(at) > 0
      and a.layers(at, shared_by_a) + b.layers(at, shared_by_b) > 0
  })
}

// How many of a band's first tiles may lie on another band, by README.md's exceptions.
fn shared_tiles(band: Band, other: Band, map: FlowMap) -> Int {
  if band.parent != other.parent { return 0 }

  line = band.centerline
  if band.parent is none {
    hub = map.scale.max_width / 2.0 + rounding * map.scale.min_width
    return (line.find_where(at => (at - line[0]).length() > hub) else line.size) - 1
  }

  if not (band.is_widened or other.is_widened) { return 0 }

  sibling = Ink.of(other, 0.0)
  parting = Ink.of(band, 0.0).rungs[1..].find_where(rung => not sibling.meets(rung))
  (parting else (line.size - 2)) + 1
}

// Lack of room in a fork doesn't excuse going from one side of a band to the other. Bands that
// start on top of each other have no sides yet.
fn cuts_across(band: Band, other: Band, map: FlowMap) -> Bool {
  (band.centerline[0] - other.centerline[0]).length() > (0.5 + rounding) * map.scale.min_width
    and not crossings(stretches(band.centerline), stretches(other.centerline)).is_empty()
}

fn is_real(overlap: Overlap, map: FlowMap, obstacles: [Obstacle]) -> Bool {
  (at, slack) = (overlap.at, rounding * map.scale.min_width)
  is_on(map.bands[overlap.band], at, map) and match overlap.other {
    :band(other) => overlap.band < other and is_on(map.bands[other], at, map)
    :obstacle(other) => {
      outline = obstacles[other].outline
      is_in(outline, at) or sides(outline).any(side => side.distance(at) <= slack)
    }
    :itself => is_doubled(map.bands[overlap.band], at, slack)
  }
}

// Whether a band covers a point twice, or folds there. The point may be on the edge of a layer.
fn is_doubled(band: Band, at: Point, slack: F64) -> Bool {
  whole = Ink.of(band, 0.0)
  nudges = [point(0.0, 0.0), point(slack, 0.0), point(0.0, slack)]
  nudges.any(nudge => whole.layers(at + nudge) > 1 or whole.layers(at - nudge) > 1)
    or any i in 0..whole.rungs.size - 1 {
      whole.folds(i, 0.0) and whole.rungs[i].distance(at) <= slack
    }
}

fn is_on(band: Band, at: Point, map: FlowMap) -> Bool {
  Ink.of(band, 0.0).reaches(at, rounding * map.scale.min_width)
}

fn report_count(map: FlowMap, band: Int, other: Obstruction) -> Int {
  map.overlaps.count(overlap => overlap.band == band and overlap.other == other)
}

pub fn expect_honest_overlaps(map: FlowMap, obstacles: [Obstacle]) {
  for overlap in map.overlaps {
    expect is_real(overlap, map, obstacles)
    expect report_count(map, overlap.band, overlap.other) == 1
    if overlap.other is :obstacle(i) and map.bands[overlap.band].parent is none {
      expect not is_excused(map.bands[overlap.band], obstacles[i], map)
    }
  }

  targets = map.bands.map(band => Target.of(band, map))
  for i, band in map.bands {
    expect report_count(map, i, :itself) > 0 or not lies_on_itself(targets[i])
    rest = Target.of(past_hub(band, map), map)
    for j, obstacle in obstacles {
      expect report_count(map, i, :obstacle(j)) > 0 or not must_report(band, rest, obstacle, map)
    }

    for j, other in map.bands {
      if i == j or report_count(map, min(i, j), :band(max(i, j))) > 0 { continue }

      (mine, theirs) = (shared_tiles(band, other, map), shared_tiles(other, band, map))
      expect not lies_on_band(targets[i], targets[j], mine, theirs)
      expect band.parent != other.parent or not cuts_across(band, other, map)
    }
  }
}
