// Plans that are written out by hand, for the tests of single steps in layout/.
import /layout/course { Knot, Plan }
import /layout/overlaps { Overlap }
import /layout/plane { point, turned }
import /layout/scale { Scale }
import /layout/shape { Shape }
import /layout/terrain { Terrain }
import /layout/tree { Tree }

// It heads east, or this many degrees to the left of that.
pub fn knot(x: F64, y: F64, degrees: F64 = 0.0) -> Knot {
  Knot { at: point(x, y), heading: turned(point(1.0, 0.0), degrees.to_radians()) }
}

// The origin is (0, 0), and bands are at least 1 wide.
pub fn plan_of(take tree: Tree, take courses: List<List<Knot>>, max_width: F64 = 10.0) -> Plan {
  scale = Scale.new(tree.amounts.sum(), 1.0, max_width)
  Plan { origin: point(0.0, 0.0), scale, tree, courses }
}

// A trunk runs east, and forks at `fork_x`. It's branch 2.
pub fn forked(
  amounts: [Int],
  left: [Knot],
  right: [Knot],
  fork_x: F64 = 50.0,
  max_width: F64 = 10.0,
) -> Plan {
  var tree = Tree.new(amounts)
  _ = tree.join(0, 1)
  plan_of(tree, [left, right, [knot(0.0, 0.0), knot(fork_x, 0.0)]], max_width)
}

pub fn overlaps_of(plan: Plan, terrain: Terrain = Terrain.new([])) -> List<Overlap> {
  overlaps.find(plan, terrain, List.filled_by(plan.courses.size, i => Shape.of(plan, i)))
}
