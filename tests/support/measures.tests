// What the tests read off a map, apart from its ways.
import flowmap { Band, FlowMap, Obstacle, Obstruction, Point }
import ./ink { is_in, stretches }
import ./ways { way }

pub fn reports(map: FlowMap) -> List<(Int, Obstruction)> {
  map.overlaps.map(overlap => (overlap.band, overlap.other))
}

pub fn trunk_count(map: FlowMap) -> Int { map.bands.count(band => band.parent is none) }

// How much of the way to a destination is on an obstacle.
pub fn length_ashore(map: FlowMap, tip: Int, land: Obstacle) -> F64 {
  var length = 0.0
  for step in stretches(way(map, tip)) {
    ashore = List
      .filled_by(100, i => step.from.mix(step.to, (F64(i) + 0.5) / 100.0))
      .count(at => is_in(land.outline, at))
    length += (step.to - step.from).length() * F64(ashore) / 100.0
  }

  length
}

// Whether an arrowhead's heading, from the middle of its base to its point, is within 90 degrees of
// the straight line from the origin.
pub fn points_outward(arrow: Band, origin: Point) -> Bool {
  head = arrow.arrowhead else panic("only a tip has an arrowhead")
  straight = head.point - origin
  (head.point - head.left.mix(head.right, 0.5)).dot(straight / straight.max_abs_component()) > 0.0
}
