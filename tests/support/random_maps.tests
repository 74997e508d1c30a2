// Maps that are too cramped to draw well, so that they have overlaps of every kind.
import flowmap { Destination, FlowMap, LabeledMap, Labeling, Obstacle, Options, Point, point }
import random { Rng }
import ./flow_rules

pub data Request {
  origin: Point,
  destinations: List<Destination>,
  obstacles: List<Obstacle>,
  max_width: F64,
  options: Options,
}

pub fn Request.layout(self) -> FlowMap {
  flowmap.layout(@origin, @destinations, @obstacles, @max_width, @options)
}

pub fn Request.with_labels(self, labeling: Labeling) -> LabeledMap {
  flowmap.layout_with_labels(@origin, @destinations, @obstacles, labeling, @max_width, @options)
}

pub fn Request.sound_layout(self) -> FlowMap {
  flow_rules.sound_layout(@origin, @destinations, @obstacles, @max_width, @options)
}

// Half of the places are on a grid, so that they often coincide or lie in a line.
fn place(edit rng: Rng, reach: F64) -> Point {
  at = point(rng.float() - 0.5, rng.float() - 0.5) * 8.0
  (if rng.chance(0.5) { at.map(each => each.round()) } else { at }) * (reach / 4.0)
}

// The widths and the amounts each range over several powers of ten.
pub fn crowded(seed: Int) -> Request {
  var rng = random.new(seed)
  destinations = List.filled_by(rng.between(1, 8), _ => Destination {
    at: place(edit rng, 200.0),
    amount: rng.below(10).pow(rng.below(5)),
  })

  obstacles = List.filled_by(rng.below(4), _ => Obstacle {
    outline: List.filled_by(rng.between(2, 5), _ => place(edit rng, 100.0)),
  })

  max_width = 300.0 * (0.01).pow(rng.float())
  Request {
    origin: point(0.0, 25.0),
    destinations,
    obstacles: obstacles.filter(obstacle => obstacle.outline[0] != obstacle.outline[1]),
    max_width,
    options: Options {
      min_width: max_width * (0.001).pow(rng.float()),
      max_turn_degrees: F64(rng.between(1, 89)),
    },
  }
}
