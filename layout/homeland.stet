// The flow from an origin on land has to lie on that land, and a toll for that would buy any detour
// that saved a step of it. So a leg that gets to the sea near the origin counts as starting there.
import ./course { clearance, hub_radius }
import ./ground { Ground, leeway, passages }
import ./overlaps { graze, slack }
import ./places { roomiest_place }
import ./plane { Point, crossing, direction, distance }
import ./scale { Scale }
import ./shape { Shape }
import ./terrain { Edge, Terrain }

// The coast is tried at steps of this share of its distance from the origin. This many of them
// reach along the longest edge of any map.
const coast_step = 0.1
const max_coast_steps = 250

// Water is open if it has this share of the trunk's width on each side, as a strait that's twice
// that width does.
const open_share = 0.75

// A leg may cross `ground` until it's `reach` from the origin, which is that ground's center.
// `exits` are places for waypoints, just off that part of the coast. `overland` has the
// destinations whose arrows don't go by sea.
pub data Homeland {
  scale: Scale,
  ground: Ground,
  reach: F64,
  exits: List<Point> = [],
  overland: Set<Int> = Set(),
}

// `at` is in open water, off the point `shore`, and `land` is the obstacles on the way there.
data Exit { at: Point, shore: Point, land: List<Int> }

// Returns none for an origin that's at sea or on the shore. If `is_past_lakes`, water only counts
// as open if there's no more of the origin's land beyond it.
pub fn Homeland.of(
  origin: Point,
  scale: Scale,
  terrain: Terrain,
  is_past_lakes: Bool = false,
) -> Homeland? {
  claim terminates
  claim never panics

  border = border_at(origin, graze(scale), terrain)
  var obstacles = terrain.obstacles_at(origin)
  for obstacle in border { obstacles.push_unique(obstacle) }
  if border.is_empty() and terrain.is_on_edges_of(obstacles, origin, slack(scale)) { return none }

  // Within a graze of the sea, a trunk can leave with no overlap, so its ground is empty.
  ground = Ground { owner: :origin, obstacles, center: origin, radius: 0.0 }
  var home = Homeland { scale, ground, reach: scale.min_width }
  if border.is_empty() and terrain.is_on_edges_of(obstacles, origin, graze(scale)) { return home }

  width = scale.drawn_width(min(scale.total, scale.full_amount))
  exits = home.find_exits(width, terrain, is_past_lakes)

  // Other land is worth going round, if that's possible so near.
  fewest = try exits.map(exit => exit.land.size).min()
  for exit in exits.filter(each => each.land.size == fewest) {
    home.exits.push(exit.at)
    for obstacle in exit.land { home.ground.obstacles.push_unique(obstacle) }
  }

  home.ground.radius = home.reach + 2.0 * clearance(scale, width)
  home
}

// The water that's nearest to the origin may be a lake. This returns the way to the sea beyond, if
// that's any farther.
pub fn Homeland.past_lakes(self, terrain: Terrain) -> Homeland? {
  claim terminates
  claim never panics

  outer = try Homeland.of(@ground.center, @scale, terrain, is_past_lakes: true)
  if outer.reach > @reach { Homeland { ..outer, overland: @overland } } else { none }
}

// Returns the obstacles that meet within `reach` of a point, if they leave no water there.
fn border_at(at: Point, reach: F64, terrain: Terrain) -> List<Int> {
  claim terminates
  claim never panics

  var obstacles = List<Int>()
  for edge in terrain.edges_near(at, reach) {
    across = direction(edge.from, edge.to).perpendicular() * (2.0 * reach)
    if [at + across, at - across].any(side => terrain.obstacles_at(side).is_empty()) { return [] }
    obstacles.push_unique(edge.obstacle)
  }

  if obstacles.size > 1 { obstacles } else { [] }
}

// Sets the reach by the nearest open water, and returns the exits that are within it.
fn Homeland.find_exits(edit self, width: F64, terrain: Terrain, is_past_lakes: Bool) -> List<Exit> {
  claim terminates
  claim never panics

  (origin, room) = (@ground.center, clearance(@scale, width))
  var exits = List<Exit>()
  @reach = F64.infinity()
  for edge in terrain.edges.sorted_by(each => each.distance(origin)) {
    if edge.distance(origin) > @reach { break }

    normal = direction(edge.from, edge.to).perpendicular()
    for shore in points_along(edge, origin, room) {
      range = distance(origin, shore)
      if range > @reach { break }
      if exits.any(exit => distance(exit.shore, shore) < coast_step * range / 2.0) { continue }

      for offset in [normal, -normal] {
        place = roomiest_place(terrain, shore, offset, room) else continue
        if place.room < min(room, open_share * width) { continue }
        if is_past_lakes and terrain.has_beyond(@ground.obstacles, origin, place.at) { continue }

        land = terrain.land_between(origin, place.at, on: @ground.obstacles)
        exits.push(Exit { at: place.at, shore, land })
        @reach = min(@reach, leeway * range + hub_radius(@scale))
      }
    }
  }

  exits.filter(exit => distance(origin, exit.shore) <= @reach)
}

// The nearest to the origin comes first. They're closer together there, as if the origin were at
// least `least` from the edge.
fn points_along(edge: Edge, origin: Point, least: F64) -> List<Point> {
  claim terminates
  claim never panics

  (heading, length) = (direction(edge.from, edge.to), distance(edge.from, edge.to))
  nearest = min(max(heading.dot(origin - edge.from), 0.0), length)
  var points: List<Point> = [edge.from + heading * nearest], offset = 0.0
  for _ in 0..max_coast_steps {
    offset += coast_step * max(offset, max(edge.distance(origin), least))
    if offset > length { break }

    for along in [nearest - offset, nearest + offset] {
      if 0.0 <= along <= length { points.push(edge.from + heading * along) }
    }
  }

  points
}

// Returns where a leg from the origin to a point counts as starting. That's just past the last
// shore that it crosses within reach, or else at the origin.
pub fn Homeland.launch(self, to: Point, terrain: Terrain) -> Point {
  claim terminates
  claim never panics

  origin = @ground.center
  (heading, length) = (direction(origin, to), min(@reach, distance(origin, to)))
  end = origin + heading * length
  var ashore = 0.0
  for edge in terrain.edges_along(origin, end) {
    share = crossing(origin, end, edge.from, edge.to) else continue
    if @ground.obstacles.has(edge.obstacle) { ashore = max(ashore, share * length + slack(@scale)) }
  }

  origin + heading * ashore
}

// Whether a point is on this land, by more than a graze.
pub fn Homeland.has(self, at: Point, terrain: Terrain) -> Bool {
  claim terminates
  claim never panics

  under = terrain.obstacles_at(at).filter(each => @ground.obstacles.has(each))
  not terrain.is_on_edges_of(under, at, graze(@scale))
}

// Whether a band's middle crosses a shore of this land, other than near the origin.
pub fn Homeland.is_crossed_by(self, drawn: Shape, terrain: Terrain) -> Bool {
  claim terminates
  claim never panics

  any i in 1..drawn.spine.size {
    passages([@ground], drawn.spine[i - 1].at, drawn.spine[i].at).any(each => {
      each.ignored.is_empty()
        and terrain.land_between(each.from, each.to).any(land => @ground.obstacles.has(land))
    })
  }
}
