// A place on land, which is the origin or a destination, and its ways to open water.
//
// The two look for that water differently. There's one origin, and all of the flow leaves by it, so
// it's worth walking along its coast, which finds even a narrow gulf or a river. There may be
// thousands of destinations, and each try looks at them afresh, so each only looks along a few
// rays. Its arrow goes straight in along one, and needs room there for its arrowhead.
import math { tau }
import ./ground { Ground, Owner }
import ./places { roomiest_place, standoff }
import ./plane { Point, direction, distance, turned }
import ./scale { Scale }
import ./terrain { Edge, Terrain }

// A band may cross this many times as much land as it has to, and a little more.
pub const leeway = 1.5

// The coast is tried at steps of this share of its distance from the origin. This many of them
// reach along the longest edge of any map.
const coast_step = 0.1
const max_coast_steps = 250

// The origin's water is open if it has this share of the trunk's width on each side, as a strait
// that's twice that width does.
const open_share = 0.75

const ray_count = 32

// A ray that leaves a shore at a slant takes longer to get clear of it, by up to this many times.
const max_slant = 3

// A band's middle may be on land until it's `reach` from the place, and `ground` adds room for its
// width. `exits` are in open water, just off the shores that are within reach.
pub data Site { ground: Ground, reach: F64, exits: List<Point> }

// `at` is in open water, off a shore that's `range` from the place.
data Exit { at: Point, range: F64 }

// The land that a band may cross beyond its leeway.
fn margin(owner: Owner, width: F64, scale: Scale) -> F64 {
  match owner {
    :origin => scale.hub_radius()
    :destination => scale.arrowhead_length(width)
  }
}

// Keeps the exits that aren't much farther than the nearest. It returns none if there are none.
fn Site.of(
  owner: Owner,
  center: Point,
  obstacles: [Int],
  exits: [Exit],
  width: F64,
  scale: Scale,
) -> Site? {
  claim terminates
  claim never panics

  nearest = try exits.min_by(exit => exit.range)
  reach = leeway * nearest.range + margin(owner, width, scale)
  Site {
    ground: Ground { owner, obstacles, center, radius: reach + 2.0 * scale.clearance(width) },
    reach,
    exits: exits.filter(exit => exit.range <= reach).map(exit => exit.at),
  }
}

// The origin is on these obstacles. If `is_past_lakes`, water only counts as open if there's no
// more of them beyond it.
pub fn Site.of_origin(
  origin: Point,
  obstacles: [Int],
  scale: Scale,
  terrain: Terrain,
  is_past_lakes: Bool,
) -> Site? {
  claim terminates
  claim never panics

  width = scale.drawn_width(min(scale.total, scale.full_amount))
  room = scale.clearance(width)
  var exits = List<Exit>(), shores = List<Point>(), reach = F64.infinity()
  for edge in terrain.edges.sorted_by(each => each.distance(origin)) {
    if edge.distance(origin) > reach { break }

    normal = direction(edge.from, edge.to).perpendicular()
    for shore in points_along(edge, origin, room) {
      range = distance(origin, shore)
      if range > reach { break }
      if shores.any(other => distance(other, shore) < coast_step * range / 2.0) { continue }

      for offset in [normal, -normal] {
        place = roomiest_place(terrain, shore, offset, room) else continue
        if place.room < min(room, open_share * width) { continue }
        if is_past_lakes and terrain.has_beyond(obstacles, origin, place.at) { continue }

        exits.push(Exit { at: place.at, range })
        shores.push(shore)
        reach = min(reach, leeway * range + margin(:origin, width, scale))
      }
    }
  }

  Site.of(:origin, origin, obstacles, exits, width, scale)
}

// The nearest to the origin comes first. They're closer together there, as if the origin were at
// least `least` from the edge.
fn points_along(edge: Edge, origin: Point, least: F64) -> List<Point> {
  claim terminates
  claim never panics

  (heading, length) = (direction(edge.from, edge.to), distance(edge.from, edge.to))
  nearest = min(max(heading.dot(origin - edge.from), 0.0), length)
  var points: List<Point> = [edge.from + heading * nearest], offset = 0.0
  for _ in 0..max_coast_steps {
    offset += coast_step * max(offset, max(edge.distance(origin), least))
    if offset > length { break }

    for along in [nearest - offset, nearest + offset] {
      if 0.0 <= along <= length { points.push(edge.from + heading * along) }
    }
  }

  points
}

// The destination is on these obstacles, and its arrow is this wide. The first ray is `toward` the
// origin.
pub fn Site.of_destination(
  target: Point,
  obstacles: [Int],
  toward: Point,
  width: F64,
  scale: Scale,
  terrain: Terrain,
) -> Site? {
  claim terminates
  claim never panics

  var exits = List<Exit>()
  for i in 0..ray_count {
    heading = turned(toward, tau * F64(i) / F64(ray_count))
    if first_exit(target, heading, width, scale, terrain) is some(exit) { exits.push(exit) }
  }

  Site.of(:destination, target, obstacles, exits, width, scale)
}

// Returns the first place along a ray that has room for a band, and is well behind its arrowhead.
fn first_exit(from: Point, heading: Point, width: F64, scale: Scale, terrain: Terrain) -> Exit? {
  claim terminates
  claim never panics

  (room, least) = (scale.clearance(width), 1.5 * scale.arrowhead_length(width))
  for range in terrain.shores_along(from, heading) {
    for slant in 1..=max_slant {
      at = from + heading * max(range + standoff * room * F64(slant), least)
      if terrain.edges_near(at, room).is_empty() and terrain.obstacles_at(at).is_empty() {
        return Exit { at, range }
      }
    }
  }

  none
}
