// Lays out a thousand destinations among rocks and a detailed coastline, as a built program.
// It also times how long they take to be refused, with a `full_amount` that's far too small.
import flowmap { Destination, Obstacle, Options, point }
import math { tau }
import random

fn detailed_island(corner_count: Size) -> Obstacle {
  Obstacle {
    outline: List.filled_by(corner_count, i => {
      angle = tau * F64(i) / F64(corner_count)
      radius = 300.0 + 40.0 * (7.0 * angle).sin() + 4.0 * (190.0 * angle).sin()
      point(600.0 + radius * angle.cos(), radius * angle.sin())
    }),
  }
}

// This takes a second or two. Steering bands that wide round the coast would take minutes.
fn is_refused_quickly(
  destinations: [Destination],
  obstacles: [Obstacle],
  full_amount: Int,
) -> Bool {
  (options, start) = (Options { full_amount }, Clock.monotonic())
  _ = flowmap.layout(point(0.0, 0.0), destinations, obstacles, 24.0, options) catch e {
    time = Clock.monotonic() - start
    Console.print("a full amount of {full_amount} is refused in {time}")
    return e == :full_amount_too_small and time < 20s
  }

  false
}

fn main() -> u8 {
  var rng = random.new(1), destinations = List<Destination>()
  var obstacles: List<Obstacle> = [detailed_island(5000)]
  for column in 0..40 {
    for row in 0..25 {
      cell = point(1100.0 + 100.0 * F64(column), 100.0 * F64(row) - 1250.0)
      at = cell + point(rng.float(), rng.float()) * 40.0
      destinations.push(Destination { at, amount: rng.between(1, 1000) })
      if rng.below(20) == 0 {
        obstacles.push(Obstacle.circle(cell + point(70.0, 70.0), 15.0))
      }
    }
  }

  // The first is too small for nearly every destination, and the second for most forks.
  if not [1, 1000].all(full => is_refused_quickly(destinations, obstacles, full)) { return 1 }

  map = flowmap.layout(point(0.0, 0.0), destinations, obstacles, max_width: 24.0) catch e {
    Log.line("refused: {e}")
    return 1
  }

  Console.print("{map.bands.size} bands, {map.overlaps.size} overlaps")

  // A trunk passes each side of the island, so there are 998 forks.
  if map.bands.size == 1998 and map.overlaps.is_empty() { 0 } else { 1 }
}
