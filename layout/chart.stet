// The places where waypoints go, and which of them are worth trying a leg between.
import math { tau }
import ./bounds { Bounds, Index }
import ./plane { Point, point, turned }
import ./terrain { Edge, Terrain }

// With no more places than this, there's time to try a leg between every two.
const few_places = 1000

const sector_count = 8

// A sector in which this many places are hidden, each by a different edge, is taken to face the
// land. Without a limit, each place on a coast would look at all that are behind it.
const max_hidden = 6

// `links` has each place's neighbors. Unless the chart is crowded, those are all of the places.
pub type Chart {
  pub readonly places: List<Point>,
  pub readonly links: List<List<Int>>,
  pub readonly is_crowded: Bool,
  index: Index,
}
  claim @index.count() == @places.size and @links.size == @places.size
  claim every neighbors in @links { are_within(neighbors, @places.size) }

pub spec fn are_within(places: [Int], count: Int) -> Bool {
  every place in places { 0 <= place < count }
}

pub fn Chart.new(terrain: Terrain, take places: List<Point>, few: Int = few_places) -> Chart {
  claim terminates
  claim never panics except ["deep recursion"]

  index = Index.new(places.map(at => Bounds.of([at])))
  if places.size <= few {
    links = List.filled(places.size, List.filled_by(places.size, place => place))
    return Chart { places, links, is_crowded: false, index }
  }

  var links = List.filled(places.size, List<Int>())
  for place, at in places {
    invariant every neighbors in links { are_within(neighbors, places.size) }

    for other in nearest_around(index, terrain, at, may_cross: false) {
      links[place].push_unique(other)
      links[other].push_unique(place)
    }
  }

  Chart { places, links, is_crowded: true, index }
}

// Returns the nearest place in each direction from a point. Unless `may_cross`, it has to be in
// sight.
pub fn Chart.around(self, terrain: Terrain, at: Point, may_cross: Bool) -> List<Int> {
  claim terminates
  claim never panics
  claim are_within(result, @places.size)

  nearest_around(@index, terrain, at, may_cross)
}

// Looking in every direction links a cluster of islands to the next, however far off that is. And
// looking past what's hidden links the two ends of a channel, whatever is behind its shores.
fn nearest_around(places: Index, terrain: Terrain, at: Point, may_cross: Bool) -> List<Int> {
  claim terminates
  claim never panics
  claim are_within(result, places.count())

  var found = List<Int>()
  for sector in 0..sector_count {
    (right, left) = (bearing(sector), bearing(sector + 1))
    var blockers = List<Edge>()
    places.visit_outward(at, (box, item) => {
      invariant are_within(found, places.count())

      corners = box.corners()
      if corners.all(corner => right.cross(corner - at) < 0.0) { return :skip }
      if corners.all(corner => left.cross(corner - at) >= 0.0) { return :skip }
      if blockers.any(edge => corners.all(corner => edge.blocks(at, corner))) { return :skip }

      // A place's own box is just a point.
      place = item else return :enter
      if not may_cross and terrain.blocker(at, box.low) is some(edge) {
        blockers.push(edge)
        return if blockers.size < max_hidden { :skip } else { :stop }
      }

      found.push(place)
      :stop
    })
  }

  found
}

// The direction in which a sector begins.
fn bearing(sector: Int) -> Point {
  turned(point(1.0, 0.0), tau * F64(sector) / F64(sector_count))
}
