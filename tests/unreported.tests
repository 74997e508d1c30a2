// Maps whose overlaps are easy to miss.
import ./helpers { block, fence, home, reports, sound_layout, to }
import ./ink { crossings, stretches }

test "an arrow that crosses a wall at the base of its head is reported" {
  walls = fence(block(each(376.0, 376.02), -300.0, 700.0, 300.0))
  expect reports(sound_layout(home, [to(400.0, 0.0, 1)], walls, 20.0)) == [(0, :obstacle(3))]
}

test "a trunk that crosses a wall where it may first bend is reported" {
  walls = fence(block(-300.0, -300.0, 10.0, 300.0))
  expect reports(sound_layout(home, [to(400.0, 0.0, 1)], walls, 20.0)) == [(0, :obstacle(1))]
}

test "a trunk that starts flush against an obstacle doesn't lie on it" {
  coast = block(-300.0, -300.0, 0.0, 300.0)
  expect sound_layout(home, [to(400.0, 0.0, 1)], fence(coast), 20.0).overlaps == []
}

test "a widened branch doesn't cut across the other without a report" {
  obstacles = [block(30.0, -20.0, 70.0, 20.0), block(340.0, 10.0, 430.0, 160.0)]
  map = sound_layout(home, [to(390.0, 120.0, 99), to(380.0, 0.0, 1)], obstacles, 20.0)
  (wide, thin) = (stretches(map.bands[0].centerline), stretches(map.bands[1].centerline))
  expect crossings(wide, thin).is_empty() or reports(map).has((0, :band(1)))
}
