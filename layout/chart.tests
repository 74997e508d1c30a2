import random
import ./terrain { Obstacle }

fn neighbors_of_first(places: [Point], obstacles: [Obstacle] = []) -> List<Int> {
  Chart.new(Terrain.new(obstacles), places, few: 0).links[0].sorted()
}

fn row(start: Point, step: Point, count: Size) -> List<Point> {
  List.filled_by(count, i => start + step * F64(i))
}

test "a place is linked to the nearest in each direction, however far off that is" {
  near = row(point(1.0, 0.1), point(1.0, 0.1), 20)
  far = row(point(-5000.0, -100.0), point(-50.0, -1.0), 20)
  expect neighbors_of_first([point(0.0, 0.0)][..] + near + far) == [1, 21]
}

test "the ends of a channel are linked, whatever is behind its shores" {
  shores = [5.0, -5.0].map(y => Obstacle { outline: [point(-9.0, y), point(999.0, y)] })
  hidden =
    row(point(10.0, 6.0), point(10.0, 0.0), 90) + row(point(10.0, -6.0), point(10.0, 0.0), 90)
  expect neighbors_of_first([point(0.0, 0.0), point(990.0, 1.0)][..] + hidden, shores) == [1]
}

test "a few places are all linked" {
  chart = Chart.new(Terrain.new([]), row(point(0.0, 0.0), point(1.0, 0.0), 3))
  expect not chart.has_many_places and chart.links.all(neighbors => neighbors == [0, 1, 2])
}

// Tries every place in turn, one sector at a time.
fn plain_nearest_around(places: [Point], terrain: Terrain, at: Point) -> List<Int> {
  nearest_first = List.filled_by(places.size, i => i).sorted_by(i => (places[i] - at).length())
  var found = List<Int>()
  for sector in 0..sector_count {
    var blockers = List<Edge>()
    for place in nearest_first {
      offset = places[place] - at
      if bearing(sector).cross(offset) < 0.0 or bearing(sector + 1).cross(offset) >= 0.0 {
        continue
      }

      if blockers.size == max_hidden or blockers.any(edge => edge.blocks(at, places[place])) {
        continue
      }

      edge = terrain.blocker(at, places[place]) else {
        found.push(place)
        break
      }

      blockers.push(edge)
    }
  }

  found
}

test "the neighbors are those that trying every place would find" {
  var rng = random.new(each(0..10))
  places = List.filled_by(200, _ => point(rng.float(), rng.float()) * 100.0)
  rocks = List.filled_by(40, _ => {
    corner = point(rng.float(), rng.float()) * 100.0
    Obstacle {
      outline: List.filled_by(
        rng.between(2, 5),
        _ => corner + point(rng.float(), rng.float()) * 15.0,
      ),
    }
  })

  terrain = Terrain.new(rocks)
  chart = Chart.new(terrain, places)
  for at in places {
    expect chart.around(terrain, at, may_cross: false) == plain_nearest_around(places, terrain, at)
  }
}
