// Merges flows from one origin to many destinations into a branching tree of smooth bands, each as
// wide as the amount that it carries.
//
//     map = flowmap.layout(port, destinations, obstacles, max_width: 30.0)
//     for band in map.bands { fill_polygon(band.outline) }
//
// Points and widths share one flat unit, such as pixels, so project a globe's coordinates first.
// "Left" and "counterclockwise" are as seen with y pointing up.

pub module

import ./layout/course { Plan }
import ./layout/drawing { Drawing, Job }
import ./layout/overlaps
import ./layout/plane
import ./layout/scale as scales { max_length }
import ./layout/shape { Shape }
import ./layout/terrain { Terrain }
import ./layout/tree

pub type Point = plane.Point
pub type Obstacle = terrain.Obstacle
pub type End = tree.End
pub type Scale = scales.Scale
pub type Arrowhead = shape.Arrowhead
pub type Overlap = overlaps.Overlap
pub type Obstruction = overlaps.Obstruction

pub fn point(x: F64, y: F64) -> Point { plane.point(x, y) }

// Amounts are whole numbers so that they add up exactly. For fractions, use a smaller unit.
pub data Destination { at: Point, amount: Int }

pub data Options {
  // A band that would be thinner is widened to this, and marked. The default is `max_width / 20`.
  min_width: F64? = none,
  // Two branches join if neither has to turn more than this from the way that the flow is heading.
  // It's over 0 and under 90. A larger angle gives fewer trunks, which divide later.
  max_turn_degrees: F64 = 45.0,
}

// A stretch of the flow, from the origin or a fork to the next fork or a destination.
pub data Band {
  amount: Int,
  // The band that this one branches from, as an index in `bands`. It's none for a trunk, which
  // starts at the origin.
  parent: Int?,
  // `:tip(destination)`, or `:fork(left, right)` with the two bands that it divides into.
  end: End,
  width: F64,
  // Whether it's drawn wider than its amount, in order to be visible.
  is_widened: Bool,
  // The polygon to fill, which includes the arrowhead. It goes counterclockwise.
  outline: List<Point>,
  // The middle of the band, from its start to its fork or the base of its arrowhead.
  centerline: List<Point>,
  arrowhead: Arrowhead?,
}

// `bands[i]` is the arrow to destination i. The bands that end in forks come after those.
pub data FlowMap { bands: List<Band>, overlaps: List<Overlap>, scale: Scale }

// Why a layout was refused. Each number is an index in the list that was passed.
pub type Problem =
  | bad_origin
  | bad_destination(Int)
  | destination_at_origin(Int)
  | bad_obstacle(Int)
  | empty_obstacle(Int)
  | negative_amount(Int)
  | total_too_large
  | bad_max_width
  | bad_min_width
  | too_thin
  | bad_max_turn

Problem is Shown {
  fn text(self) -> Text {
    match self {
      :bad_origin => "the origin's coordinates must be from -1e50 to 1e50"
      :bad_destination(i) => "destination {i}'s coordinates must be from -1e50 to 1e50"
      :destination_at_origin(i) => "destination {i} is at the origin, so no arrow can lead to it"
      :bad_obstacle(i) => "obstacle {i}'s coordinates must be from -1e50 to 1e50"
      :empty_obstacle(i) => "obstacle {i} needs at least two different points"
      :negative_amount(i) => "destination {i} has a negative amount"
      :total_too_large => "the amounts add up to more than an Int holds"
      :bad_max_width => "max_width must be over 0 and at most 1e50"
      :bad_min_width => "min_width must be over 0 and at most max_width"
      :too_thin =>
        "min_width must be at least 1e-50, and a billionth of max_width and each coordinate"
      :bad_max_turn => "max_turn_degrees must be over 0 and under 90"
    }
  }
}

// Lays out the flows. The total of the amounts is drawn `max_width` wide.
pub fn layout(
  origin: Point,
  destinations: [Destination],
  obstacles: [Obstacle],
  max_width: F64,
  options: Options = Options {},
) -> FlowMap fails Problem {
  min_width = options.min_width else (max_width / 20.0)
  check_places(origin, destinations)
  check_obstacles(obstacles)
  check_widths(min_width, max_width, largest_coordinate(origin, destinations, obstacles))
  if not 0.0 < options.max_turn_degrees < 90.0 { fail :bad_max_turn }

  amounts = destinations.map(destination => destination.amount)
  scale = Scale.new(checked_total(amounts), min_width, max_width)
  Drawing { plan, shapes, overlaps } = drawing.draw(Job {
    origin,
    targets: destinations.map(destination => destination.at),
    amounts,
    terrain: Terrain.new(obstacles),
    scale,
    max_turn: options.max_turn_degrees.to_radians(),
  })

  FlowMap { bands: List.filled_by(shapes.size, i => band(plan, i, shapes[i])), overlaps, scale }
}

fn band(plan: Plan, index: Int, drawn: Shape) -> Band {
  branch = plan.tree.branches[index]
  Band {
    amount: branch.amount,
    parent: branch.parent,
    end: branch.end,
    width: plan.width(index),
    is_widened: plan.scale.needs_widening(branch.amount),
    outline: drawn.outline(),
    centerline: drawn.spine.map(knot => knot.at),
    arrowhead: drawn.arrowhead,
  }
}

fn is_in_range(at: Point) -> Bool { at.x.abs() <= max_length and at.y.abs() <= max_length }

fn check_places(origin: Point, destinations: [Destination]) fails Problem {
  if not is_in_range(origin) { fail :bad_origin }
  for i, destination in destinations {
    if not is_in_range(destination.at) { fail :bad_destination(i) }
    if destination.at == origin { fail :destination_at_origin(i) }
  }
}

fn check_obstacles(obstacles: [Obstacle]) fails Problem {
  for i, Obstacle { outline } in obstacles {
    if not outline.all(is_in_range) { fail :bad_obstacle(i) }
    if outline.all(corner => corner == outline[0]) { fail :empty_obstacle(i) }
  }
}

fn largest_coordinate(origin: Point, destinations: [Destination], obstacles: [Obstacle]) -> F64 {
  var largest = origin.max_abs_component()
  for destination in destinations { largest = max(largest, destination.at.max_abs_component()) }
  for obstacle in obstacles {
    for corner in obstacle.outline { largest = max(largest, corner.max_abs_component()) }
  }

  largest
}

fn check_widths(min_width: F64, max_width: F64, largest_coordinate: F64) fails Problem {
  if not 0.0 < max_width <= max_length { fail :bad_max_width }
  if not 0.0 < min_width <= max_width { fail :bad_min_width }

  // Rounding would distort a thinner band, and could invent or hide its overlaps.
  if min_width < max(1.0 / max_length, 1e-9 * max(max_width, largest_coordinate)) { fail :too_thin }
}

fn checked_total(amounts: [Int]) -> Int fails Problem {
  var total = 0
  for i, amount in amounts {
    if amount < 0 { fail :negative_amount(i) }
    total = total.checked_add(amount) else fail :total_too_large
  }

  total
}
