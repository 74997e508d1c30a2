import ./terrain { Obstacle }

fn neighbors_of_first(places: [Point], obstacles: [Obstacle] = []) -> List<Int> {
  Chart.new(Terrain.new(obstacles), places, few: 0).links[0].sorted()
}

fn row(start: Point, step: Point, count: Size) -> List<Point> {
  List.filled_by(count, i => start + step * F64(i))
}

test "a place is linked to the nearest in each direction, however far off that is" {
  near = row(point(1.0, 0.1), point(1.0, 0.1), 20)
  far = row(point(-5000.0, -100.0), point(-50.0, -1.0), 20)
  expect neighbors_of_first([point(0.0, 0.0)][..] + near + far) == [1, 21]
}

test "the ends of a channel are linked, whatever is behind its shores" {
  shores = [5.0, -5.0].map(y => Obstacle { outline: [point(-9.0, y), point(999.0, y)] })
  hidden =
    row(point(10.0, 6.0), point(10.0, 0.0), 90) + row(point(10.0, -6.0), point(10.0, 0.0), 90)
  expect neighbors_of_first([point(0.0, 0.0), point(990.0, 1.0)][..] + hidden, shores) == [1]
}

test "a few places are all linked" {
  chart = Chart.new(Terrain.new([]), row(point(0.0, 0.0), point(1.0, 0.0), 3))
  expect not chart.is_crowded and chart.links.all(neighbors => neighbors == [0, 1, 2])
}
