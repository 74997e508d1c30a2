// Maps whose overlaps are easy to miss.
import ./support/flow_rules { sound_layout }
import ./support/ink { crossings, is_in, stretches }
import ./support/maps { block, fence, polygon, to }
import ./support/measures { reports }
import ./support/request { Request, due_east }

test "an arrow that crosses a wall at the base of its head is reported" {
  walls = fence(block(each(376.0, 376.02), -300.0, 700.0, 300.0))
  expect reports(sound_layout(Request { ..due_east, obstacles: walls })) == [(0, :obstacle(3))]
}

test "a trunk that crosses a wall where it may first bend is reported" {
  walls = fence(block(-300.0, -300.0, 10.0, 300.0))
  expect reports(sound_layout(Request { ..due_east, obstacles: walls })) == [(0, :obstacle(1))]
}

test "a trunk that starts flush against an obstacle doesn't lie on it" {
  coast = block(-300.0, -300.0, 0.0, 300.0)
  expect sound_layout(Request { ..due_east, obstacles: fence(coast) }).overlaps == []
}

test "a widened branch doesn't cut across the other without a report" {
  obstacles = [block(30.0, -20.0, 70.0, 20.0), block(340.0, 10.0, 430.0, 160.0)]
  map = sound_layout(Request { destinations: [to(390.0, 120.0, 99), to(380.0, 0.0, 1)], obstacles })
  (wide, thin) = (stretches(map.bands[0].centerline), stretches(map.bands[1].centerline))
  expect crossings(wide, thin).is_empty() or reports(map).has((0, :band(1)))
}

test "a star whose outline crosses itself has water in its middle, and land in its points" {
  star = polygon([(0.0, 500.0), (294.0, -405.0), (-476.0, 155.0), (476.0, 155.0), (-294.0, -405.0)])
  expect sound_layout(Request { destinations: [to(100.0, 0.0, 100)], obstacles: [star] }).overlaps
    == []
  expect reports(sound_layout(Request { destinations: [to(0.0, 300.0, 100)], obstacles: [star] }))
    == [(0, :obstacle(0))]
}

test "an arrowhead is reported even within a trunk's first stretch" {
  shores = [block(-20.0, 12.0, 20.0, 40.0), block(-20.0, -40.0, 20.0, -12.0)]
  map = sound_layout(Request { destinations: [to(8.0, 0.0, 100)], obstacles: shores })
  for at in map.bands[0].centerline {
    expect at.length() < 10.0 and not shores.any(shore => is_in(shore.outline, at))
  }

  expect map.overlaps.size == 2 and [0, 1].all(shore => reports(map).has((0, :obstacle(shore))))
}
