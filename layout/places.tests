import ./plane { point }
import ./terrain { Obstacle }

test "for a strait, only the corners that face another shore get places" {
  terrain = Terrain.new([
    Obstacle.rectangle(point(90.0, 2.0), point(110.0, 99.0)),
    Obstacle.rectangle(point(90.0, -99.0), point(110.0, -2.0)),
  ])

  expect corner_places(terrain, 1.0).size == 8
  places = corner_places(terrain, 1.0, strait: 10.0)
  expect places.size == 4 and places.all(at => at.y.abs() < 2.0)
}
