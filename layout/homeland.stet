// The flow from an origin on land has to lie on that land, and a toll for that would buy any detour
// that saved a step of it. So a leg that gets to the sea near the origin counts as starting there.
import ./ground { Ground, passages }
import ./plane { Point, crossing, direction, distance }
import ./scale { Scale }
import ./shape { Shape }
import ./site { Site }
import ./terrain { Terrain }

pub data Homeland { origin: Point, site: Site, scale: Scale }

// Returns none for an origin that's at sea or on the shore. If `is_past_lakes`, water only counts
// as open if there's no more of the origin's land beyond it.
pub fn Homeland.of(
  origin: Point,
  scale: Scale,
  terrain: Terrain,
  is_past_lakes: Bool = false,
) -> Homeland? {
  claim terminates
  claim never panics

  border = border_at(origin, scale.graze(), terrain)
  var obstacles = terrain.obstacles_at(origin)
  for obstacle in border { obstacles.push_unique(obstacle) }
  if border.is_empty() and terrain.is_on_edges_of(obstacles, origin, scale.slack()) { return none }

  // Within a graze of the sea, a trunk can leave with no overlap, so its ground is empty.
  if border.is_empty() and terrain.is_on_edges_of(obstacles, origin, scale.graze()) {
    ground = Ground { owner: :origin, obstacles, center: origin, radius: 0.0 }
    return Homeland { origin, site: Site { ground, reach: scale.min_width, exits: [] }, scale }
  }

  var site = try Site.of_origin(origin, obstacles, scale, terrain, is_past_lakes)

  // Other land is worth going round, if that's possible so near.
  ways_out = site.exits.map(at => (at, terrain.land_between(origin, at, on: obstacles)))
  fewest = try ways_out.map(((_, land)) => land.size).min()
  site.exits.clear()
  for (at, land) in ways_out {
    if land.size > fewest { continue }

    site.exits.push(at)
    for obstacle in land { site.ground.obstacles.push_unique(obstacle) }
  }

  Homeland { origin, site, scale }
}

// The water that's nearest to the origin may be a lake. This returns the way to the sea beyond, if
// that's any farther.
pub fn Homeland.past_lakes(self, terrain: Terrain) -> Homeland? {
  claim terminates
  claim never panics

  outer = try Homeland.of(@origin, @scale, terrain, is_past_lakes: true)
  if outer.site.reach > @site.reach { outer } else { none }
}

// Returns the obstacles that meet within `reach` of a point, if they leave no water there.
fn border_at(at: Point, reach: F64, terrain: Terrain) -> List<Int> {
  claim terminates
  claim never panics

  var obstacles = List<Int>()
  for edge in terrain.edges_near(at, reach) {
    across = direction(edge.from, edge.to).perpendicular() * (2.0 * reach)
    if [at + across, at - across].any(side => terrain.obstacles_at(side).is_empty()) { return [] }
    obstacles.push_unique(edge.obstacle)
  }

  if obstacles.size > 1 { obstacles } else { [] }
}

// Returns where a leg from the origin to a point counts as starting. That's just past the last
// shore that it crosses within reach, or else at the origin.
pub fn Homeland.launch(self, to: Point, terrain: Terrain) -> Point {
  claim terminates
  claim never panics

  (heading, length) = (direction(@origin, to), min(@site.reach, distance(@origin, to)))
  end = @origin + heading * length
  var ashore = 0.0
  for edge in terrain.edges_along(@origin, end) {
    share = crossing(@origin, end, edge.from, edge.to) else continue
    if @includes(edge.obstacle) { ashore = max(ashore, share * length + @scale.slack()) }
  }

  @origin + heading * ashore
}

fn Homeland.includes(self, obstacle: Int) -> Bool { @site.ground.obstacles.has(obstacle) }

// Whether a point is on this land, by more than a graze.
pub fn Homeland.has(self, at: Point, terrain: Terrain) -> Bool {
  claim terminates
  claim never panics

  under = terrain.obstacles_at(at).filter(each => @includes(each))
  not terrain.is_on_edges_of(under, at, @scale.graze())
}

// Whether a band's middle crosses a shore of this land, other than near the origin.
pub fn Homeland.is_crossed_by(self, drawn: Shape, terrain: Terrain) -> Bool {
  claim terminates
  claim never panics

  grounds = [@site.ground]
  any i in 1..drawn.spine.size {
    passages(grounds, drawn.spine[i - 1].at, drawn.spine[i].at).any(each => {
      each.ignored.is_empty()
        and terrain.land_between(each.from, each.to).any(land => @includes(land))
    })
  }
}
