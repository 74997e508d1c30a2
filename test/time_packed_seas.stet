// Times seas that are so packed with islands that they need every try, as a built program.
import flowmap { point }
import random
import /tests/support/maps { to }
import /tests/support/worlds { Sea, continents, grid, world }

// As `stet test` builds this, each takes 10 to 14 seconds on a quiet machine. Finishing every
// search would take three times as long.
const limit = 28s

// A world with wider bands, and ports that are on the islands' own coasts. Some of those are
// too hemmed in to reach, so it needs every try.
fn packed_world(seed: Int) -> Sea {
  var sea = world(seed, 1400), rng = random.new(seed)
  for edit port in sea.destinations {
    port.at = sea.islands[rng.between(continents.size, sea.islands.size - 1)].outline[0]
  }

  Sea { ..sea, name: "packed {sea.name}", max_width: 24.0 }
}

fn main() -> u8 {
  // Three destinations are among circles that are too close for any strait to help the widest.
  packed = Sea {
    name: "1,600 circles close together",
    destinations: List.filled_by(20, k => to(800.0, 40.0 * F64(k) - 380.0, k + 1))
      + [to(505.0, 0.0, 200), to(405.0, 100.0, 5), to(405.0, -100.0, 40)],
    islands: grid(40, point(300.0, -195.0), 10.0, 2.0),
    max_width: 24.0,
  }

  var results: List<Bool> = [packed.passes(limit, max_detour: 2.5, max_overlaps: 31)]
  for (seed, max_overlaps) in [(0, 8), (1, 8), (2, 9)] {
    results.push(packed_world(seed).passes(limit, max_detour: 2.0, max_overlaps))
  }

  if results.all(passed => passed) { 0 } else { 1 }
}
