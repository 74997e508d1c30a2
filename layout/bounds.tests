import ./plane { distance_between_segments }

fn box(numbers: [u8; 4]) -> Bounds {
  Bounds.of([point(F64(numbers[0]), F64(numbers[1])), point(F64(numbers[2]), F64(numbers[3]))])
}

test "boxes touch if they share so much as a corner" {
  expect box([0, 0, 2, 2]).touches(box([3, 3, 2, 2]))
  expect not box([0, 0, 2, 2]).touches(box(each([3, 0, 4, 2], [0, 3, 2, 4])))
}

test "the index finds what trying every box does" (all: List<[u8; 4]>, wanted: [u8; 4]) {
  boxes = all.map(box)
  expected = List.filled_by(boxes.size, i => i).filter(i => boxes[i].touches(box(wanted)))
  expect Index.new(boxes).any_touching(box(wanted)) == not expected.is_empty()
  expect Index.new(boxes).touching(box(wanted)).sorted() == expected
}

test "the index misses nothing that's near a segment" (
  all: List<[u8; 4]>,
  ends: [u8; 4],
  reach: u8,
) {
  boxes = all.map(box)
  (from, to) = (point(F64(ends[0]), F64(ends[1])), point(F64(ends[2]), F64(ends[3])))
  found = Index.new(boxes).along(from, to, F64(reach) + 0.001)
  for i, Bounds { low, high } in boxes {
    if distance_between_segments(from, to, low, high) <= F64(reach) { expect found.has(i) }
  }
}

test "the index follows boxes that move" (moves: List<([u8; 4], [u8; 4])>, wanted: [u8; 4]) {
  var index = Index.new(moves.map(((before, _)) => box(before)))
  for i, (_, after) in moves { index.update(i, box(after)) }
  expected = List.filled_by(moves.size, i => i).filter(i => box(moves[i].1).touches(box(wanted)))
  expect index.touching(box(wanted)).sorted() == expected
}

test "going outward visits every box, the nearest first" (all: List<[u8; 4]>, x: u8, y: u8) {
  (boxes, from) = (all.map(box), point(F64(x), F64(y)))
  var visited = List<Int>()
  Index.new(boxes).visit_outward(from, (_, item) => {
    if item is some(i) { visited.push(i) }
    :enter
  })

  expect visited.sorted() == List.filled_by(boxes.size, i => i)
  ranges = visited.map(i => {
    (boxes[i].low - from).max(from - boxes[i].high).max(point(0.0, 0.0)).length()
  })

  expect every i in 1..ranges.size { ranges[i - 1] <= ranges[i] }
}
