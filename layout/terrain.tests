test "a point is in each obstacle that surrounds it" {
  terrain = Terrain.new([
    Obstacle.rectangle(point(0.0, 0.0), point(10.0, 10.0)),
    Obstacle.rectangle(point(5.0, 15.0), point(15.0, 5.0)),
  ])

  expect terrain.obstacles_at(point(2.0, 5.0)) == [0]
  expect terrain.obstacles_at(point(7.0, 7.0)).sorted() == [0, 1]
  expect terrain.obstacles_at(point(-1.0, each(0.0, 5.0, 10.0))).is_empty()
}

test "a circle's polygon encloses it closely" (degrees: u16) {
  terrain = Terrain.new([Obstacle.circle(point(0.0, 0.0), 100.0)])
  spoke = turned(point(1.0, 0.0), F64(degrees).to_radians())
  expect terrain.obstacles_at(spoke * 99.99) == [0]
    and terrain.obstacles_at(spoke * 101.0).is_empty()
}

test "a repeated point adds no edge" {
  (a, b, c) = (point(0.0, 0.0), point(4.0, 0.0), point(0.0, 4.0))
  expect Terrain.new([Obstacle { outline: [a, b, b, c, a] }]).edges.size == 3
}
