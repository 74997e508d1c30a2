// Which of the places for waypoints are worth trying a leg between. places.stet chooses the places.
import math { tau }
import ./bounds { Bounds, Index }
import ./places { corner_places }
import ./plane { Point, point, turned }
import ./scale { Scale }
import ./terrain { Edge, Terrain }

// With no more places than this, there's time to try a leg between every two.
const few_places = 1000

const sector_count = 8

// A sector in which this many places are hidden, each by a different edge, is taken to face the
// land. Without a limit, each place on a coast would look at all that are behind it.
const max_hidden = 6

// `links` has each place's neighbors. Unless there are many places, those are all of them.
pub type Chart {
  pub readonly places: List<Point>,
  pub readonly links: List<List<Int>>,
  pub readonly has_many_places: Bool,
  index: Index,
}
  claim @index.count() == @places.size and @links.size == @places.size
  claim every neighbors in @links { are_within(neighbors, @places.size) }

pub spec fn are_within(places: [Int], count: Int) -> Bool {
  every place in places { 0 <= place < count }
}

pub fn Chart.new(terrain: Terrain, take places: List<Point>, few: Int = few_places) -> Chart {
  claim terminates
  claim never panics except ["deep recursion"]

  index = Index.new(places.map(at => Bounds.of([at])))
  if places.size <= few {
    links = List.filled(places.size, List.filled_by(places.size, place => place))
    return Chart { places, links, has_many_places: false, index }
  }

  var links = List.filled(places.size, List<Int>())
  for place, at in places {
    invariant every neighbors in links { are_within(neighbors, places.size) }

    for other in nearest_around(index, terrain, at, may_cross: false) {
      links[place].push_unique(other)
      links[other].push_unique(place)
    }
  }

  Chart { places, links, has_many_places: true, index }
}

// Has places at the obstacles' corners, with room for the widest band, and then the `extra` ones.
pub fn Chart.for_scale(terrain: Terrain, scale: Scale, extra: [Point] = []) -> Chart {
  Chart.new(terrain, corner_places(terrain, scale.clearance(scale.max_width)) + extra)
}

// Returns the nearest place in each direction from a point. Unless `may_cross`, it has to be in
// sight.
pub fn Chart.around(self, terrain: Terrain, at: Point, may_cross: Bool) -> List<Int> {
  claim terminates
  claim never panics
  claim are_within(result, @places.size)

  nearest_around(@index, terrain, at, may_cross)
}

// Looking in every direction links a cluster of islands to the next, however far off that is. And
// looking past what's hidden links the two ends of a channel, whatever is behind its shores.
fn nearest_around(places: Index, terrain: Terrain, at: Point, may_cross: Bool) -> List<Int> {
  claim terminates
  claim never panics
  claim are_within(result, places.count())

  var sectors =
    List.filled_by(sector_count, i => Sector { right: bearing(i), left: bearing(i + 1) })
  places.visit_outward(at, (box, item) => {
    invariant every sector in sectors {
      if sector.nearest is some(place) { 0 <= place < places.count() }
    }

    range = box.distance(at)
    if sectors.all(sector => range > sector.depth) { return :stop }

    // A place's own box is just a point.
    place = item else {
      return if sectors.any(sector => sector.may_see(at, box, range)) { :enter } else { :skip }
    }

    for edit sector in sectors {
      if not sector.may_see(at, box, range) { continue }

      if not may_cross and terrain.blocker(at, box.low) is some(edge) {
        sector.hide_behind(edge, at)
      } else {
        (sector.nearest, sector.depth) = (place, closed)
      }
    }

    :skip
  })

  sectors.filter_map(sector => sector.nearest)
}

// The search in one direction. It looks no farther than `depth`.
data Sector {
  right: Point,
  left: Point,
  depth: F64 = F64.infinity(),
  blockers: List<Edge> = [],
  nearest: Int? = none,
}

// The depth of a sector whose search is over.
const closed = -1.0

// `range` is how far off the box is.
fn Sector.may_see(self, from: Point, box: Bounds, range: F64) -> Bool {
  if range > @depth { return false }

  corners = box.corners()
  if corners.all(corner => @right.cross(corner - from) < 0.0) { return false }
  if corners.all(corner => @left.cross(corner - from) >= 0.0) { return false }
  not @blockers.any(edge => corners.all(corner => edge.blocks(from, corner)))
}

// A box on the line between two shadows is in neither, so the search would follow that line across
// the whole map. Once the blockers span the sector, it only goes as far as they do.
fn Sector.hide_behind(edit self, edge: Edge, from: Point) {
  claim terminates
  claim never panics
  claim @nearest == old @nearest

  @blockers.push(edge)
  @depth = if @blockers.size < max_hidden { min(@depth, @shaded_depth(from)) } else { closed }
}

// Goes from shadow to shadow, leftward. It's infinite if there's a gap between them.
fn Sector.shaded_depth(self, from: Point) -> F64 {
  claim terminates
  claim never panics

  var reached = @right, depth = 0.0
  for _ in @blockers {
    for edge in @blockers {
      (a, b) = (edge.from - from, edge.to - from)
      (right, left) = if a.cross(b) > 0.0 { (a, b) } else { (b, a) }
      if right.cross(reached) < 0.0 or reached.cross(left) <= 0.0 { continue }

      (reached, depth) = (left, max(depth, max(a.length(), b.length())))
      if @left.cross(left) > 0.0 { return depth }
    }
  }

  F64.infinity()
}

// The direction in which a sector begins.
fn bearing(sector: Int) -> Point {
  turned(point(1.0, 0.0), tau * F64(sector) / F64(sector_count))
}
