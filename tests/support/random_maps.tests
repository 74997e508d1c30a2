// Maps and labels that are drawn at random.
import flowmap { Destination, Label, Labeling, Obstacle, Options, Point, point }
import math { tau }
import random { Rng }
import ./maps { page, to }
import ./request { Request }

// An island with a few corners, which reaches from half of `radius` to all of it.
pub fn any_island(edit rng: Rng, center: Point, radius: F64) -> Obstacle {
  (count, phase) = (rng.between(4, 9), rng.float())
  outline = List.filled_by(count, i => {
    angle = tau * (F64(i) + phase) / F64(count)
    center + point(angle.cos(), angle.sin()) * (radius * (0.5 + 0.5 * rng.float()))
  })

  Obstacle { outline }
}

// From 3 to 8 destinations, over 100 apart.
pub fn roomy(edit rng: Rng) -> List<Destination> {
  count = rng.between(3, 8)
  var destinations = List<Destination>()
  while destinations.size < count {
    next = to(150.0 + 750.0 * rng.float(), 600.0 * rng.float() - 300.0, rng.between(1, 100))
    if destinations.all(other => (other.at - next.at).length() > 100.0) { destinations.push(next) }
  }

  destinations
}

// Half of the places are on a grid, so that they often coincide or lie in a line.
fn place(edit rng: Rng, reach: F64) -> Point {
  at = point(rng.float() - 0.5, rng.float() - 0.5) * 8.0
  (if rng.chance(0.5) { at.map(each => each.round()) } else { at }) * (reach / 4.0)
}

// It's too cramped to draw well, so that it has overlaps of every kind. The widths and the amounts
// each range over several powers of ten.
pub fn cramped(seed: Int) -> Request {
  var rng = random.new(seed)
  destinations = List.filled_by(rng.between(1, 8), _ => Destination {
    at: place(edit rng, 200.0),
    amount: rng.below(10).pow(rng.below(5)),
  })

  obstacles = List.filled_by(rng.below(4), _ => Obstacle {
    outline: List.filled_by(rng.between(2, 5), _ => place(edit rng, 100.0)),
  })

  max_width = 300.0 * (0.01).pow(rng.float())
  Request {
    origin: point(0.0, 25.0),
    destinations,
    obstacles: obstacles.filter(obstacle => obstacle.outline[0] != obstacle.outline[1]),
    max_width,
    options: Options {
      min_width: max_width * (0.001).pow(rng.float()),
      max_turn_degrees: F64(rng.between(1, 89)),
    },
  }
}

// Labels of many sizes for a cramped map. `pin_chance` of them are pinned, near their destinations
// or anywhere.
pub fn any_labeling(seed: Int, request: Request, pin_chance: F64) -> Labeling {
  var rng = random.new(seed), labels = List<Label?>()
  for destination in request.destinations {
    size = point(150.0 * (0.05).pow(rng.float()), 40.0 * (0.05).pow(rng.float()))
    offset = point(rng.float() - 0.5, rng.float() - 0.5) * (400.0 * (0.05).pow(rng.float()))
    pinned_at = if rng.chance(pin_chance) { destination.at + offset - size / 2.0 } else { none }
    labels.push(
      if rng.chance(0.9) { Label { width: size.x, height: size.y, pinned_at } } else { none }
    )
  }

  edges = List.filled_by(4, _ => 100.0 + 200.0 * rng.float())
  Labeling {
    labels,
    barring_obstacles: List.filled_by(request.obstacles.size, i => i).filter(_ => rng.chance(0.6)),
    page: if rng.chance(0.5) { page(-edges[0], edges[1], edges[2], -edges[3]) } else { none },
  }
}
