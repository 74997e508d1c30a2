import ./plane { point }

const disc = Ground { owner: :origin, obstacles: [0], center: point(0.0, 3.0), radius: 5.0 }

fn parts_between(from: F64, to: F64) -> List<(F64, F64, Bool)> {
  parts = passages([disc], point(from, 0.0), point(to, 0.0))
  parts.map(each => (each.from.x, each.to.x, each.ignored == [0])).sorted_by(each => each.0)
}

test "a stretch is cut where it enters the circle, and where it leaves" {
  expect parts_between(-9.0, 9.0) == [(-9.0, -4.0, false), (-4.0, 4.0, true), (4.0, 9.0, false)]
  expect parts_between(-9.0, 1.0) == [(-9.0, -4.0, false), (-4.0, 1.0, true)]
}

test "a stretch that's all on one side isn't cut" {
  expect parts_between(-9.0, -5.0) == [(-9.0, -5.0, false)]
  expect parts_between(-1.0, 2.0) == [(-1.0, 2.0, true)]
  expect parts_between(1.0, 1.0) == [(1.0, 1.0, true)]
}

test "a stretch may lie on the land of each circle that it's in" {
  end = Ground { ..disc, owner: :destination, obstacles: [1], center: point(6.0, 3.0) }
  parts = passages([end, disc], point(-9.0, 0.0), point(9.0, 0.0)).sorted_by(each => each.from.x)
  expect parts.map(each => (each.to.x, each.ignored.sorted()))
    == [(-4.0, []), (2.0, [0]), (4.0, [0, 1]), (9.0, [1])]
  expect parts.map(each => each.is_near_destination) == [false, false, true, true]
}

test "a stretch of a band that has no ground is left whole" {
  (from, to) = (point(-9.0, 0.0), point(9.0, 0.0))
  expect passages([], from, to) == [Passage { from, to }]
}
