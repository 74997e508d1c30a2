// Times seas of many islands, as a built program.
import flowmap { Obstacle, point }
import /tests/support/maps { to }
import /tests/support/worlds { Sea, grid, world }

fn main() -> u8 {
  small = Sea {
    name: "400 circles",
    destinations: List.filled_by(20, k => to(1150.0, -380.0 + 40.0 * F64(k), k + 1)),
    islands: grid(20, point(100.0, -475.0), 50.0, 3.0),
  }

  large = Sea {
    name: "1,600 circles",
    destinations: List.filled_by(20, k => to(2150.0, -950.0 + 100.0 * F64(k), k + 1)),
    islands: grid(40, point(100.0, -975.0), 50.0, 3.0),
  }

  remote = Sea {
    name: "1,600 circles far off",
    destinations: [to(400.0, 80.0, 60), to(400.0, -80.0, 39), to(380.0, -140.0, 1)],
    islands: grid(40, point(0.0, 1000.0), 30.0, 4.0) + [Obstacle.circle(point(200.0, 0.0), 50.0)],
    max_width: 20.0,
  }

  var results: List<Bool> = [small.passes(2s), large.passes(10s), remote.passes(2s)]

  // The order of the islands breaks ties between routes, and no case should depend on that luck.
  for (sea, limit) in [(small, 2s), (large, 10s)] {
    reversed = Sea { ..sea, name: "{sea.name} in reverse", islands: sea.islands.reversed() }
    results.push(reversed.passes(limit))
  }

  // The time allowed is in proportion to the islands, at the same rate as for 1,600 circles.
  for seed, island_count in [500, 500, 1400, 1400] {
    results.push(world(seed, island_count).passes(10s * island_count / 1600, max_detour: 1.6))
  }

  // This one takes several tries, and about 4 seconds on a quiet machine.
  results.push(world(4, 4000).passes(60s, max_detour: 1.6))

  if results.all(passed => passed) { 0 } else { 1 }
}
