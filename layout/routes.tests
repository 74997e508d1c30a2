import random
import /tests/support/maps { block, usual_origin }
import ./places { corner_places }
import ./plane { point }
import ./terrain { Obstacle }

const goal = point(200.0, 0.0)

// The way back from the goal, and the waypoints that it passes. Each test is run with a leg between
// every two places, and with legs between neighbors.
fn way_back(obstacles: [Obstacle]) -> (Way, List<Point>) {
  terrain = Terrain.new(obstacles)
  places = corner_places(terrain, 8.0)
  linked = Chart.new(terrain, places, few: each(places.size, 0))
  routes = Routes.new(terrain, usual_origin, [goal], linked, 8.0)
  way = routes.way_from(goal, 8.0)
  var passed = List<Point>(), next = way.next
  while next != origin_waypoint {
    passed.push(routes.waypoints[next].at)
    next = routes.waypoints[next].way.next
  }

  (way, passed)
}

test "with nothing in the way, it's straight" {
  expect way_back([block(90.0, 20.0, 110.0, 60.0)]).0
    == Way { next: origin_waypoint, length: 200.0, toll: 0.0 }
}

test "it goes round the nearer end of an obstacle, whichever way that's drawn" {
  outline = block(80.0, -90.0, 120.0, 40.0).outline
  (way, passed) = way_back([Obstacle { outline: each(outline, outline.reversed()) }])
  expect way.toll == 0.0 and passed.size == 2
  expect distance(passed[0], point(130.0, 50.0)) < 1e-9
    and distance(passed[1], point(70.0, 50.0)) < 1e-9
}

test "it goes round a wall" {
  (way, passed) = way_back([Obstacle { outline: [point(100.0, -90.0), point(100.0, 40.0)] }])
  expect way.toll == 0.0 and passed.all(at => at.y > 40.0)
}

test "it backs out of a bay that opens away from the origin" {
  (way, passed) = way_back([
    block(150.0, -50.0, 160.0, 50.0),
    block(150.0, 40.0, 260.0, 50.0),
    block(150.0, -50.0, 280.0, -40.0),
  ])
  expect way.toll == 0.0 and passed[0].x > 260.0
}

test "it takes a gap that's wide enough, and goes round one that isn't" {
  half = each(9.0, 4.0)
  (way, passed) = way_back([block(90.0, half, 110.0, 99.0), block(90.0, -99.0, 110.0, -half)])
  expect way.toll == 0.0 and passed.is_empty() == (half > 8.0)
}

test "a goal inside an obstacle is reached from its nearer side" {
  (way, passed) = way_back([block(50.0, -20.0, 205.0, 20.0)])
  expect way.toll > 0.0 and passed[0].x > 205.0
}

// Rocks in clusters, and a few long walls.
fn rocky_sea(edit rng: random.Rng) -> Terrain {
  var obstacles = List<Obstacle>()
  for _ in 0..6 {
    center = point(100.0 + 900.0 * rng.float(), 600.0 * rng.float() - 300.0)
    for _ in 0..10 {
      rock = center + point(rng.float(), rng.float()) * 100.0
      outline = List.filled_by(4, _ => rock + point(rng.float(), rng.float()) * 15.0)
      obstacles.push(Obstacle { outline })
    }

    if rng.chance(0.5) {
      obstacles.push(Obstacle { outline: [center, point(center.x + 50.0, -center.y)] })
    }
  }

  Terrain.new(obstacles)
}

test "legs between neighbors give ways that are about as good as legs between every two places" {
  var rng = random.new(each(0..10))
  terrain = rocky_sea(edit rng)
  goals = List.filled_by(20, _ => point(1200.0, 800.0 * rng.float() - 400.0))
  places = corner_places(terrain, 6.0)
  (complete, sparse) =
    (Chart.new(terrain, places, few: places.size), Chart.new(terrain, places, few: 0))
  slow = Routes.new(terrain, usual_origin, goals, complete, 4.0)
  quick = Routes.new(terrain, usual_origin, goals, sparse, 4.0)
  for at in goals {
    (best, way) = (slow.way_from(at, 4.0), quick.way_from(at, 4.0))
    expect best.toll == 0.0 and way.toll == 0.0
    expect best.length - 1e-6 <= way.length <= 1.02 * best.length
  }
}

test "no waypoint has a worse way than the leg straight from the origin, however much that crosses" {
  var rng = random.new(each(0..6))
  terrain = rocky_sea(edit rng)
  sparse = Chart.new(terrain, corner_places(terrain, 6.0), few: 0)

  // The origin is walled in many times over.
  rings = List.filled_by(each(0, 3, 40), i => Obstacle.circle(usual_origin, 20.0 + F64(i)))
  walled =
    Terrain.new(rings + terrain.edges.map(edge => Obstacle { outline: [edge.from, edge.to] }))
  routes = Routes.new(walled, usual_origin, [], sparse, 4.0, each([], [1.0, 9.0]))
  expect routes.waypoints.size == sparse.places.size + 1
  for Waypoint { at, way, .. } in routes.waypoints[1..] {
    expect routes.cost(way) <= routes.cost(routes.way_by(origin_waypoint, at, 4.0))
    expect way == routes.way_by(way.next, at, 4.0)
  }
}

test "no leg from a tight spot has less toll than the spot itself" {
  var rng = random.new(each(0..6))
  terrain = rocky_sea(edit rng)
  sparse = Chart.new(terrain, corner_places(terrain, 2.0), few: 0)
  routes = Routes.new(terrain, usual_origin, [], sparse, 4.0, [9.0])
  for at in sparse.places {
    to = sparse.places[rng.below(sparse.places.size)]
    expect 0.0 < routes.start_at(at, 4.0).least_toll <= routes.tolls.on_leg(at, to, 4.0)
  }
}
