// A band would steer round a pinned label, so these put labels on a picture that's already drawn.
import ./job { Job }
import ./plane { point }
import ./tries

// Whether a square label lies on an arrow from (0, 0) to (400, 0) that's 20 wide. Its head is 24
// long and 35 wide.
fn lies_on_arrow(low: Point, side: F64) -> Bool {
  job = Job {
    origin: point(0.0, 0.0),
    targets: [point(400.0, 0.0)],
    amounts: [1],
    terrain: Terrain.new([]),
    scale: Scale.new(1, 1.0, 20.0),
    max_turn: 1.0,
  }

  label = PlacedLabel { low, width: side, height: side, leader: none }
  drawn = tries.draw(job) else panic("its one band fits")
  board = Board.new(drawn, job.targets, Terrain.new([]), none)
  board.clashes(0, label).any(clash => clash.other == :band(0))
}

test "a speck of a label can't hide in the middle of a band" {
  expect lies_on_arrow(point(each(5.05, 193.0, 376.0, 376.05), 0.0), 1e-9)
}

test "a label may touch or graze a band's start, its side, or any side of its arrowhead" {
  (depth, is_clash) = each((0.0, false), (0.08, false), (0.12, true))
  slope = point(388.0, 8.75) - point(17.5, 24.0).normalize_or_zero() * depth
  low = each(point(depth - 5.0, 0.0), point(200.0, 10.0 - depth), point(371.0 + depth, 11.0), slope)
  expect lies_on_arrow(low, 5.0) == is_clash
}
