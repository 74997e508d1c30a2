// Where waypoints go: just off the obstacles' corners, and in the middle of straits.
import math { pi }
import ./grid { Grid }
import ./plane { Point, direction, distance, turn_between, turned }
import ./terrain { Edge, Terrain }

// Waypoints stand this many clearances off, which leaves slack for the legs between them.
pub const standoff = 1.25
const place_steps = 16

// Returns places for waypoints, with this much room wherever there is that much.
//
// A detailed coastline has many more corners than a band could follow, so a waypoint that's close
// to an earlier one is left out. If a `strait` is given, so is one that doesn't face a shore within
// that distance of its corner.
pub fn corner_places(terrain: Terrain, clearance: F64, strait: F64? = none) -> List<Point> {
  claim terminates
  claim never panics

  var places = List<Point>(), grid = Grid.new(clearance / 2.0)
  for edges in terrain.edges.chunks_by(edge => edge.obstacle) {
    for i, edge in edges {
      after = edges[(i + 1) % edges.size].to
      var offsets = corner_offsets(direction(edge.from, edge.to), direction(edge.to, after))
      if strait is some(reach) {
        offsets.retain(offset => faces_shore(terrain, edge.to, offset, reach))
      }

      corners = offsets.filter_map(offset => roomiest_place(terrain, edge.to, offset, clearance))
      for Place { at, room } in corners + strait_places(terrain, edge, clearance) {
        if grid.has_within(at, min(room, clearance) / 2.0) { continue }

        grid.add(at)
        places.push(at)
      }
    }
  }

  places
}

fn faces_shore(terrain: Terrain, corner: Point, outward: Point, reach: F64) -> Bool {
  claim terminates
  claim never panics

  terrain.any_edge_near(corner, reach, edge => {
    [edge.from, edge.to].any(end => (end - corner).dot(outward) > 0.0)
  })
}

pub data Place { at: Point, room: F64 }

// If a long edge is one shore of a strait, its corners' places may be out of line with the water.
// So these are in the middle of the strait, level with each end.
fn strait_places(terrain: Terrain, edge: Edge, clearance: F64) -> List<Place> {
  if distance(edge.from, edge.to) < clearance { return [] }

  normal = direction(edge.from, edge.to).perpendicular()
  starts = [(edge.from, normal), (edge.from, -normal), (edge.to, normal), (edge.to, -normal)]
  places =
    starts.filter_map(((corner, offset)) => roomiest_place(terrain, corner, offset, clearance))
  places.filter(place => place.room < clearance)
}

// Returns points on the outside of a turn, whose legs stay 1 away from its corner and edges. A turn
// that's sharper than a right angle gets two.
fn corner_offsets(before: Point, after: Point) -> List<Point> {
  turn = turn_between(before, after)
  count = if turn.abs() > pi / 2.0 { 2 } else { 1 }
  half_step = turn / F64(2 * count)
  outside = if turn > 0.0 { -before.perpendicular() } else { before.perpendicular() }
  outward = outside / half_step.cos()
  List.filled_by(count, i => turned(outward, half_step * F64(2 * i + 1)))
}

// Steps away from a corner, until it's far enough or would be getting nearer to something else.
// Returns none if that way leads into an obstacle, or has next to no room.
pub fn roomiest_place(terrain: Terrain, corner: Point, offset: Point, clearance: F64) -> Place? {
  step = standoff * clearance / F64(place_steps)

  // No step has more room than its distance from the corner, so only the edges in a circle round
  // the last step matter. It's a little larger than that, to be sure of including the corner.
  span = offset * (standoff * clearance)
  nearby = terrain.edges_near(corner + span, 1.01 * span.length())

  var best = Place { at: corner, room: 0.0 }
  for i in 1..=place_steps {
    at = corner + offset * (step * F64(i))
    var room = F64.infinity()
    for edge in nearby { room = min(room, edge.distance(at)) }
    if room <= best.room { break }
    best = Place { at, room }
  }

  if best.room >= step and terrain.obstacles_at(best.at).is_empty() { best } else { none }
}
