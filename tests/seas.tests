// Maps with so many corners that only neighbors' legs are tried. test/time_islands.stet times such
// maps.
import flowmap { Obstacle }
import ./support/flow_rules { clean_layout, sound_layout }
import ./support/maps { block, fan }
import ./support/random_maps { cramped }
import ./support/request { Request, due_east }

// These give 1,200 places for waypoints, if they're several bands' widths apart.
fn rocks(left: F64, bottom: F64, spacing: F64) -> List<Obstacle> {
  List.filled_by(300, i => {
    (x, y) = (left + spacing * F64(i / 15), bottom + spacing * F64(i % 15))
    block(x, y, x + spacing / 20.0, y + spacing / 20.0)
  })
}

test "a trunk still takes a strait that's just wide enough, and goes round one that isn't" {
  width = each(36.0, 24.0)
  shores = [block(200.0, 80.0, 400.0, 900.0), block(200.0, -900.0, 400.0, 80.0 - width)]
  map = clean_layout(Request {
    destinations: fan,
    obstacles: rocks(-3000.0, -700.0, 100.0) + shores,
    max_width: 30.0,
  })

  expect map.bands.any(band => band.centerline.any(at => at.y.abs() > 900.0)) == (width < 30.0)
}

test "a trunk still finds its way out of a bay, and through a channel that doubles back" {
  land = [
    block(80.0, -90.0, 100.0, 90.0),
    block(-100.0, 70.0, 100.0, 90.0),
    block(-100.0, -90.0, 100.0, -70.0),
    block(200.0, -900.0, 220.0, 200.0),
    block(350.0, -200.0, 370.0, 900.0),
  ]

  _ = clean_layout(Request {
    destinations: fan,
    obstacles: rocks(-3000.0, -700.0, 100.0) + land,
    max_width: 30.0,
  })
}

test "bands steer round rocks that are far smaller than they are" {
  _ = clean_layout(Request {
    destinations: fan,
    obstacles: rocks(45.0, -290.0, 40.0),
    max_width: each(8.0, 1.0),
  })
}

// The band is wider than the specks are apart, and they're all round the origin.
test "each speck that a band lies on is reported under its own number, however many there are" {
  specks = List.filled_by(1600, i => {
    (x, y) = (6.0 * F64(i / 40) - 117.0, 6.0 * F64(i % 40) - 117.0)
    block(x, y, x + 0.001, y + 0.001)
  })

  // This checks each speck against the band's outline.
  map = sound_layout(Request { ..due_east, obstacles: specks, max_width: 10.0 })

  expect map.overlaps.size >= 10
}

test "cramped maps keep the rules, with many rocks far off" {
  var request = cramped(each(0..12))
  request.obstacles.append(rocks(30.0 * request.max_width + 300.0, 0.0, 6.0 * request.max_width))
  _ = sound_layout(request)
}
