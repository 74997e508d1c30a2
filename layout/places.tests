import /tests/support/maps { block }

test "for a strait, only the corners that face another shore get places" {
  terrain = Terrain.new([block(90.0, 2.0, 110.0, 99.0), block(90.0, -99.0, 110.0, -2.0)])
  expect corner_places(terrain, 1.0).size == 8
  places = corner_places(terrain, 1.0, strait: 10.0)
  expect places.size == 4 and places.all(at => at.y.abs() < 2.0)
}
