// Times maps that have one distant destination, as a built program.
import flowmap { Destination, Obstacle, point }
import /tests/support/maps { block, fence, lattice, to }

// What's at the distant destination. Every try crosses a wall that's right round it.
type Place = sea | island | walled

data Run { time: Duration, overlap_count: Int }

fn run(near: [Destination], x: F64, place: Place) -> Run {
  land = block(x - 50.0, -50.0, x + 50.0, 50.0)
  obstacles: List<Obstacle> = match place {
    :sea => []
    :island => [land]
    :walled => fence(land)
  }

  destinations = near + [to(x, 0.0, 10)]
  start = Clock.monotonic()
  map = flowmap.layout(point(0.0, 0.0), destinations, obstacles, 10.0) catch e { panic("{e}") }
  Run { time: Clock.monotonic() - start, overlap_count: map.overlaps.size }
}

// Whether it takes at most three times as long as with the destination nearby, and only that arrow
// has an overlap. The extra second allows for a busy machine.
fn passes(near: [Destination], x: F64, place: Place) -> Bool {
  (nearby, far) = (run(near, -1000.0, place), run(near, x, place))
  Console.print("{near.size} and one at {x}, {place}: {far.time} against {nearby.time}")
  Console.print("  {far.overlap_count} overlaps")
  far.time <= nearby.time * 3 + 1s and far.overlap_count == Int(place != :sea)
}

fn main() -> u8 {
  results = [
    passes(lattice(20, 20), -17_000.0, :sea),
    passes(lattice(20, 20), -100_000.0, :sea),
    passes(lattice(40, 25), -17_000.0, :island),
    passes(lattice(15, 15), -100_000.0, :walled),
  ]

  if results.all(passed => passed) { 0 } else { 1 }
}
