// The smooth curve from one knot to the next, which is a cubic Bézier curve.
import ./course { Knot }
import ./plane { Point, distance, turn_between }

// The most that a flattened curve turns in one step, in radians. It's about 3 degrees.
const max_step_turn = 0.05

// This is enough to take the longest curve of any map down to the shortest step.
const max_halvings = 50

pub data Curve { a: Point, b: Point, c: Point, d: Point }

pub fn Curve.between(from: Knot, to: Knot) -> Curve {
  handle = distance(from.at, to.at) / 3.0
  Curve { a: from.at, b: from.at + from.heading * handle, c: to.at - to.heading * handle, d: to.at }
}

// `share` goes from 0 at the start to 1 at the end.
pub fn Curve.at(self, share: F64) -> Point {
  rest = 1.0 - share
  @a
    + (
      (@b - @a) * (3.0 * rest * rest) + (@c - @a) * (3.0 * rest * share)
        + (@d - @a) * (share * share)
    ) * share
}

// Returns knots along the curves through `knots`, close enough to be joined by straight lines. A
// curve that doubles back has a cusp, which no amount of halving makes flat, so a step that's no
// longer than `shortest` may turn by any angle.
pub fn flatten(knots: [Knot], shortest: F64) -> List<Knot> {
  require not knots.is_empty()
  claim terminates
  claim never panics except ["deep recursion"]
  claim result.size > 0 and identical(result[0], knots[0])

  var steps: List<Knot> = [knots[0]]
  for i in 1..knots.size {
    curve = Curve.between(knots[i - 1], knots[i])
    curve.add_steps(edit steps, knots[i].heading, shortest, max_halvings)
  }

  steps
}

fn Curve.add_steps(
  self,
  edit steps: List<Knot>,
  last_heading: Point,
  shortest: F64,
  halvings: Int,
) {
  claim terminates
  claim never panics except ["deep recursion"]
  claim steps.size > old steps.size and identical(steps[..old steps.size], old steps[..])

  turn = turn_between(@b - @a, @c - @b).abs() + turn_between(@c - @b, @d - @c).abs()
  if turn <= max_step_turn or @longest_length() <= shortest or halvings <= 0 {
    return steps.push(Knot { at: @d, heading: last_heading })
  }

  (first, second) = @halves()
  heading = (second.b - first.c).normalize() else last_heading

  // allow(deep-input): it goes at most max_halvings deep.
  first.add_steps(edit steps, heading, shortest, halvings - 1)
  second.add_steps(edit steps, last_heading, shortest, halvings - 1)
}

// A curve is no longer than the lines through its control points.
fn Curve.longest_length(self) -> F64 { distance(@a, @b) + distance(@b, @c) + distance(@c, @d) }

fn Curve.halves(self) -> (Curve, Curve) {
  (ab, bc, cd) = (@a.mix(@b, 0.5), @b.mix(@c, 0.5), @c.mix(@d, 0.5))
  (abc, bcd) = (ab.mix(bc, 0.5), bc.mix(cd, 0.5))
  middle = abc.mix(bcd, 0.5)
  (Curve { a: @a, b: ab, c: abc, d: middle }, Curve { a: middle, b: bcd, c: cd, d: @d })
}
