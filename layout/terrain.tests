test "a point is in each obstacle that surrounds it" {
  terrain = Terrain.new([
    Obstacle.rectangle(point(0.0, 0.0), point(10.0, 10.0)),
    Obstacle.rectangle(point(5.0, 15.0), point(15.0, 5.0)),
  ])

  expect terrain.obstacles_at(point(2.0, 5.0)) == [0]
  expect terrain.obstacles_at(point(7.0, 7.0)).sorted() == [0, 1]
  expect terrain.obstacles_at(point(-1.0, each(0.0, 5.0, 10.0))).is_empty()
}

test "a circle's polygon encloses it closely" (degrees: u16) {
  terrain = Terrain.new([Obstacle.circle(point(0.0, 0.0), 100.0)])
  spoke = turned(point(1.0, 0.0), F64(degrees).to_radians())
  expect terrain.obstacles_at(spoke * 99.99) == [0]
    and terrain.obstacles_at(spoke * 101.0).is_empty()
}

test "a repeated point adds no edge" {
  (a, b, c) = (point(0.0, 0.0), point(4.0, 0.0), point(0.0, 4.0))
  expect Terrain.new([Obstacle { outline: [a, b, b, c, a] }]).edges.size == 3
}

test "a stretch may pass an obstacle, squeeze by it, cut through it or lie in it" {
  terrain = Terrain.new([Obstacle.rectangle(point(4.0, 0.0), point(8.0, 10.0))])
  expect terrain.fit(point(0.0, 13.0), point(16.0, 13.0), 3.0)
    == Fit { squeeze: 0.0, crossings: 0, buried: 0.0 }
  expect terrain.fit(point(0.0, 11.0), point(16.0, 11.0), 3.0)
    == Fit { squeeze: 2.0, crossings: 0, buried: 0.0 }
  expect terrain.fit(point(0.0, 5.0), point(16.0, 5.0), 3.0)
    == Fit { squeeze: 3.0, crossings: 2, buried: 4.0 }
  expect terrain.fit(point(6.0, 4.0), point(6.0, 6.0), 1.0)
    == Fit { squeeze: 0.0, crossings: 0, buried: 2.0 }
}

test "only a stretch that crosses an edge is blocked" {
  terrain = Terrain.new([Obstacle.rectangle(point(4.0, 0.0), point(8.0, 10.0))])
  expect terrain.blocker(point(0.0, 5.0), point(6.0, 6.0)) == terrain.edges[3]
  expect terrain.blocker(point(0.0, 5.0), point(5.0, 12.0)) is none
}

test "a survey and its findings give the fit for any clearance within reach" (
  ends: [i8; 4],
  clearance: u8,
) {
  terrain = Terrain.new([
    Obstacle.rectangle(point(-40.0, 0.0), point(8.0, 30.0)),
    Obstacle.circle(point(20.0, -30.0), 25.0),
  ])

  (from, to) = (point(F64(ends[0]), F64(ends[1])), point(F64(ends[2]), F64(ends[3])))
  room = 1.0 + F64(clearance) / 8.0
  var squeeze = 0.0, crossings = 0
  survey = terrain.survey(from, to, 40.0, [], found => {
    squeeze += found.fit(room).squeeze
    crossings += found.fit(room).crossings
    false
  })

  fit = terrain.fit(from, to, room)
  expect survey.fit(room) == fit
    and crossings == fit.crossings
    and squeeze.is_near(fit.squeeze, 1e-9)
}
