test "the nearest point of a segment may be an end, or between them" {
  (from, to) = (point(0.0, 0.0), point(10.0, 0.0))
  expect distance_to_segment(each(point(-3.0, 4.0), point(6.0, -5.0), point(13.0, 4.0)), from, to)
    == 5.0
  expect distance_to_segment(point(3.0, 4.0), from, from) == 5.0
}

test "segments that cross are no distance apart" {
  (a, b) = (point(0.0, 0.0), point(8.0, 0.0))
  expect crossing(a, b, point(2.0, -1.0), point(2.0, 1.0)) == 0.25
  expect distance_between_segments(a, b, point(2.0, -1.0), point(2.0, 1.0)) == 0.0
  expect distance_between_segments(a, b, point(2.0, 3.0), point(2.0, 1.0)) == 1.0
}

test "a chain that crosses at a joint crosses once" {
  (a, b, joint) = (point(0.0, 0.0), point(8.0, 0.0), point(4.0, 0.0))
  expect (crossing(a, b, point(3.0, 1.0), joint) is none)
    != (crossing(a, b, joint, point(3.0, -1.0)) is none)
}
