// A band whose only other way is over land takes a strait that's twice its own width.
import flowmap { Obstacle, Options }
import ./helpers { home, polygon, reports, sound_layout, to }

// A wall round the origin, with a mouth on its east side from y = `low` to y = `high`.
fn harbor(low: F64, high: F64) -> Obstacle {
  inner = [(200.0, -300.0), (-200.0, -300.0), (-200.0, 300.0), (200.0, 300.0)]
  outer = [(210.0, 310.0), (-210.0, 310.0), (-210.0, -310.0), (210.0, -310.0)]
  polygon([(200.0, low)][..] + inner + [(200.0, high), (210.0, high)] + outer + [(210.0, low)])
}

test "a lean year's band takes the harbor's mouth" {
  options = Options { full_amount: 1000 }
  map = sound_layout(home, [to(400.0, 0.0, 100)], [harbor(50.0, 55.0)], 20.0, options)
  expect map.bands[0].width == 2.0 and map.overlaps == []
}

test "a thin band takes the harbor's mouth, while a wide one stays inside" {
  destinations = [to(400.0, 0.0, 10), to(-100.0, 0.0, 90)]
  expect sound_layout(home, destinations, [harbor(50.0, 55.0)], 20.0).overlaps == []
}

test "a band that's too wide for the harbor's mouth is reported on the wall" {
  map = sound_layout(home, [to(400.0, 0.0, 100)], [harbor(50.0, 55.0)], 20.0)
  expect reports(map) == [(0, :obstacle(0))]
}
