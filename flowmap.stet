// Merges flows from one origin to many destinations into a branching tree of smooth bands, each as
// wide as the amount that it carries.
//
//     map = flowmap.layout(port, destinations, obstacles, max_width: 30.0)
//     for band in map.bands { fill_polygon(band.outline) }
//
// `layout_with_labels`, in labeling.stet, also places a label for each destination.
//
// Points and widths share one flat unit, such as pixels, so project a globe's coordinates first.
// "Left" and "counterclockwise" are as seen with y pointing up.

pub module

part labeling, rules, series

import ./layout/board
import ./layout/bounds { Bounds }
import ./layout/course { Plan }
import ./layout/drawing { Drawing }
import ./layout/job { Job, is_valid }
import ./layout/label
import ./layout/overlaps
import ./layout/placing { Placement }
import ./layout/plane
import ./layout/scale as scales { max_length, min_length }
import ./layout/shape { Shape }
import ./layout/terrain { Terrain }
import ./layout/tree
import ./layout/tries

// No coordinate may be more than this many times a band's width. Rounding would distort a thinner
// one, and could invent or hide its overlaps. Unlike 1e-9, this is exact in a float.
const max_ratio = 1e9

pub type Point = plane.Point
pub type Obstacle = terrain.Obstacle
pub type End = tree.End
pub type Scale = scales.Scale
pub type Arrowhead = shape.Arrowhead
pub type Overlap = overlaps.Overlap
pub type Obstruction = overlaps.Obstruction

pub fn point(x: F64, y: F64) -> Point { plane.point(x, y) }

// Amounts are whole numbers so that they add up exactly. For fractions, use a smaller unit.
pub data Destination { at: Point, amount: Int }

pub data Options {
  // A band that would be thinner is widened to this, and marked. The default is `max_width / 20`.
  min_width: F64? = none,
  // Two branches join if neither has to turn more than this from the way that the flow is heading.
  // It's over 0 and under 90. A larger angle gives fewer trunks.
  max_turn_degrees: F64 = 45.0,
  // The amount that `max_width` stands for, which is over 0. Give the same one to each map in a
  // series. No band may carry more. The default is the total of the map's amounts.
  full_amount: Int? = none,
}

// A stretch of the flow, from the origin or a fork to the next fork or a destination.
pub data Band {
  amount: Int,
  // The band that this one branches from, as an index in `bands`. It's none for a trunk, which
  // starts at the origin.
  parent: Int?,
  // `:tip(destination)`, or `:fork(left, right)` with the two bands that it divides into.
  end: End,
  width: F64,
  // Whether it's drawn wider than its amount, in order to be visible.
  is_widened: Bool,
  // The polygon to fill, which includes the arrowhead. It goes counterclockwise.
  outline: List<Point>,
  // The middle of the band, from its start to its fork or the base of its arrowhead.
  centerline: List<Point>,
  arrowhead: Arrowhead?,
}

// `bands[i]` is the arrow to destination i. The bands that end in forks come after those.
pub data FlowMap { bands: List<Band>, overlaps: List<Overlap>, scale: Scale }

// Why a layout was refused. Each number is an index in the list that was passed.
pub type Problem =
  | bad_origin
  | bad_destination(Int)
  | destination_at_origin(Int)
  | bad_obstacle(Int)
  | empty_obstacle(Int)
  | negative_amount(Int)
  | total_too_large
  | bad_max_width
  | bad_min_width
  | too_thin
  | bad_max_turn
  | wrong_label_count
  | bad_label_size(Int)
  | bad_label_place(Int)
  | no_such_obstacle(Int)
  | bad_page
  | empty_page
  | bad_full_amount
  | full_amount_too_small

Problem is Shown {
  fn text(self) -> Text {
    match self {
      :bad_origin => "the origin's coordinates must be from -1e50 to 1e50"
      :bad_destination(i) => "destination {i}'s coordinates must be from -1e50 to 1e50"
      :destination_at_origin(i) => "destination {i} is at the origin, so no arrow can lead to it"
      :bad_obstacle(i) => "obstacle {i}'s coordinates must be from -1e50 to 1e50"
      :empty_obstacle(i) => "obstacle {i} needs at least two different points"
      :negative_amount(i) => "destination {i} has a negative amount"
      :total_too_large => "the amounts add up to more than an Int holds"
      :bad_max_width => "max_width must be over 0 and at most 1e50"
      :bad_min_width => "min_width must be over 0 and at most max_width"
      :too_thin =>
        "min_width must be at least 1e-50, and a billionth of max_width and each coordinate"
      :bad_max_turn => "max_turn_degrees must be over 0 and under 90"
      :wrong_label_count => "labels must have one entry for each destination"
      :bad_label_size(i) =>
        "destination {i}'s label must have a width and a height over 0, and {within_range}"
      :bad_label_place(i) => "destination {i}'s label must be pinned at coordinates {within_range}"
      :no_such_obstacle(i) => "there's no obstacle {i} to bar labels"
      :bad_page => "the page's corners must have coordinates {within_range}"
      :empty_page => "the page has no area"
      :bad_full_amount => "full_amount must be over 0"
      :full_amount_too_small =>
        "a band would be wider than max_width, so raise full_amount: the amounts' total is enough"
    }
  }
}

const within_range = "no farther from 0 than 1e50, or than a billion times min_width"

// Lays out the flows. `options.full_amount`, or else the total of the amounts, is drawn `max_width`
// wide. It can't read a clock or anything else, so the same input always gives the same map.
pub fn layout(
  origin: Point,
  destinations: [Destination],
  obstacles: [Obstacle],
  max_width: F64,
  options: Options = Options {},
) -> FlowMap fails Problem uses nothing {
  // The two functions that recurse go at most about 50 calls deep, which the prover doesn't count.
  claim terminates
  claim never panics except ["deep recursion"]
  claim if succeeds or total_fits(destinations, options) {
    succeeds == is_drawable(origin, destinations, obstacles, max_width, options)
  }

  claim if succeeds { conserves_amounts(result.bands, destinations) }
  claim if succeeds { has_one_tip_each(result.bands, destinations) }
  claim if succeeds { has_one_path_each(result.bands) }
  claim if succeeds { joins_its_ends(result.bands, origin, destinations) }
  claim if succeeds { shares_one_scale(result, destinations, max_width, options) }
  claim if succeeds {
    every band in result.bands { 0.0 < band.width <= max_width }
  }

  job = checked_job(origin, destinations, obstacles, max_width, options)
  Drawing { plan, shapes, overlaps, .. } = tries.draw(job) else fail :full_amount_too_small
  FlowMap { bands: bands_of(plan, shapes), overlaps, scale: plan.scale }
}

fn bands_of(plan: Plan, shapes: [Shape]) -> List<Band> {
  require shapes.size == plan.tree.branches.size
  claim result.size == shapes.size
  claim every i, band in result {
    branch = plan.tree.branches[i]
    band.amount == branch.amount and band.parent == branch.parent and band.end == branch.end
  }

  claim every i, band in result { has_ends_of(band, shapes[i]) }
  claim result.sum(from_origin) == plan.tree.amounts.sum()
  claim every band in result { is_to_scale(band, plan.scale) }
  claim if (every branch in plan.tree.branches { branch.amount <= plan.scale.full_amount }) {
    every band in result { 0.0 < band.width <= plan.scale.max_width }
  }

  var bands = List<Band>()
  for i, branch in plan.tree.branches {
    bands.push(Band {
      amount: branch.amount,
      parent: branch.parent,
      end: branch.end,
      width: plan.scale.drawn_width(branch.amount),
      is_widened: plan.scale.needs_widening(branch.amount),
      outline: shapes[i].outline(),
      centerline: shapes[i].spine.map(knot => knot.at),
      arrowhead: shapes[i].arrowhead,
    })
  }

  bands
}

fn checked_job(
  origin: Point,
  destinations: [Destination],
  obstacles: [Obstacle],
  max_width: F64,
  options: Options,
) -> Job fails Problem {
  claim succeeds == is_drawable(origin, destinations, obstacles, max_width, options)
  claim if succeeds {
    result.amounts == destinations.map(each => each.amount)
      and result.scale.total == total_of(destinations)
      and result.scale.full_amount == full_amount_of(destinations, options)
      and result.amounts.sum() == total_of(destinations)
      and has_widths(result.scale, max_width, options)
      and is_valid(result)
      and identical(result.origin, origin)
      and identical(result.targets, destinations.map(each => each.at))
  }

  min_width = options.min_width else (max_width / 20.0)
  if not 0.0 < max_width <= max_length { fail :bad_max_width }
  if not 0.0 < min_width <= max_width { fail :bad_min_width }
  if min_width < min_length or min_width < max_width / max_ratio { fail :too_thin }
  if not 0.0 < options.max_turn_degrees < 90.0 { fail :bad_max_turn }
  if options.full_amount is some(amount) and amount <= 0 { fail :bad_full_amount }

  check_point(origin, min_width, :bad_origin)
  total = checked_total(origin, destinations, min_width)
  check_obstacles(obstacles, min_width)
  Job {
    origin,
    targets: destinations.map(each => each.at),
    amounts: destinations.map(each => each.amount),
    terrain: Terrain.new(obstacles),
    scale: Scale.new(total, min_width, max_width, options.full_amount),
    max_turn: options.max_turn_degrees.to_radians(),
  }
}

fn check_point(at: Point, min_width: F64, take out_of_range: Problem) fails Problem {
  claim succeeds == is_usable(at, min_width)

  (x, y) = (at.x.abs(), at.y.abs())
  if not (x <= max_length and y <= max_length) { fail out_of_range }
  if not (x / max_ratio <= min_width and y / max_ratio <= min_width) { fail :too_thin }
}

// Checks each destination, and returns the total of their amounts.
fn checked_total(origin: Point, destinations: [Destination], min_width: F64) -> Int fails Problem {
  claim succeeds
    == (total_of(destinations) <= Int.max_value()
      and every each in destinations { is_reachable(each, origin, min_width) })
  claim if succeeds { result == total_of(destinations) and result >= 0 }

  for i, destination in destinations {
    check_point(destination.at, min_width, :bad_destination(i))
    if destination.at == origin { fail :destination_at_origin(i) }
    if destination.amount < 0 { fail :negative_amount(i) }
  }

  Int.of(destinations.sum(each => i128(each.amount))) else fail :total_too_large
}

fn check_obstacles(obstacles: [Obstacle], min_width: F64) fails Problem {
  claim succeeds == every obstacle in obstacles { is_solid(obstacle, min_width) }

  for i, obstacle in obstacles {
    for corner in obstacle.outline { check_point(corner, min_width, :bad_obstacle(i)) }
    if obstacle.outline.all(corner => corner == obstacle.outline[0]) { fail :empty_obstacle(i) }
  }
}
