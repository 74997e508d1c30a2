// The way to a destination, for the tests and the scripts.
import flowmap { FlowMap, Point }

// It runs along the middles of its bands, from the origin to its arrow's point.
pub fn way(map: FlowMap, tip: Int) -> List<Point> {
  head = map.bands[tip].arrowhead else panic("only a tip has an arrowhead")
  var points: List<Point> = [head.point], next: Int? = tip
  while next is some(band) {
    points = map.bands[band].centerline + points
    next = map.bands[band].parent
  }

  points
}

pub fn way_length(map: FlowMap, tip: Int) -> F64 {
  points = way(map, tip)
  var length = 0.0
  for i in 1..points.size { length += (points[i] - points[i - 1]).length() }
  length
}

// That length, as a multiple of the straight distance.
pub fn detour(map: FlowMap, tip: Int) -> F64 {
  points = way(map, tip)
  way_length(map, tip) / (points[points.size - 1] - points[0]).length()
}
