// Generated maps and extreme ones keep the rules in support/flow_rules.tests.
import flowmap { Obstacle, Options, Overlap, layout, point }
import random
import ./support/flow_rules { sound_layout }
import ./support/maps { polygon, to, usual_origin }
import ./support/random_maps { cramped }
import ./support/request { Request }

// Few values, so that destinations often coincide or lie in a line.
type Cell = Int where -4 <= it <= 4
type Stop { column: Cell, row: Cell, amount: u8 }
type Stops = List<Stop> where it.size <= 8
type Outline = List<(Cell, Cell)> where 2 <= it.size <= 5 and it[0] != it[1]
type Outlines = List<Outline> where it.size <= 3
type Width = Int where 1 <= it <= 200
type Degrees = Int where 1 <= it <= 89
type Thinness = Int where 1 <= it <= 1000

test "any layout keeps the rules" (
  stops: Stops,
  outlines: Outlines,
  width: Width,
  degrees: Degrees,
  thinness: Thinness?,
) {
  destinations = stops.map(stop => to(50.0 * F64(stop.column), 50.0 * F64(stop.row), stop.amount))
  obstacles = outlines.map(corners => Obstacle {
    outline: corners.map(((column, row)) => point(25.0 * F64(column), 25.0 * F64(row))),
  })

  min_width = thinness.map(times => F64(width) / F64(times))
  options = Options { min_width, max_turn_degrees: F64(degrees) }
  if destinations.find_where(each => each.at == usual_origin) is some(i) {
    expect layout(
      usual_origin,
      destinations,
      obstacles,
      F64(width),
      options,
    ) fails :destination_at_origin(i)
  }

  _ = sound_layout(Request {
    origin: point(0.0, 25.0),
    destinations,
    obstacles,
    max_width: F64(width),
    options,
  })
}

test "any cramped layout keeps the rules" (seed: Int) { _ = sound_layout(cramped(seed)) }

// It's rare for the two branches of a fork to overlap, but they do in some of the last few.
const seeds = List.filled_by(150, seed => seed) + [211, 494, 541, 752, 946, 960]

test "these cramped layouts keep the rules" { _ = sound_layout(cramped(each(seeds))) }

// Otherwise the checks on overlaps could pass without having any to judge.
test "those layouts have overlaps of every kind" {
  set_time_limit(120s)
  var kinds = Set<Text>()
  for seed in seeds {
    map = cramped(seed).layout()
    for Overlap { band, other, .. } in map.overlaps {
      mine = map.bands[band]
      kinds.add(match other {
        :itself => "itself"
        :obstacle(_) => "obstacle"
        :band(i) if map.bands[i].parent != mine.parent => "stranger"
        :band(_) if mine.parent is none => "trunk"
        :band(i) => if mine.is_widened or map.bands[i].is_widened { "widened" } else { "sibling" }
      })
    }
  }

  expect kinds.keys().sorted() == ["itself", "obstacle", "sibling", "stranger", "trunk", "widened"]
}

test "the least width may be anything from a billionth of the widest to all of it" {
  min_width = each(2000.0 * 1e-9, 0.01, 0.5, 7.0, 400.0, 1999.0, 2000.0)
  destinations = List.filled_by(6, i => to(900.0, 300.0 * F64(i) - 800.0, (100).pow(i)))
  map = sound_layout(Request { destinations, max_width: 2000.0, options: Options { min_width } })
  expect map.bands[0].is_widened and map.bands[0].width == min_width
}

test "a trunk divides among its destinations, and a trickle is widened" {
  map = layout(
    usual_origin,
    [to(400.0, 80.0, 60), to(400.0, -80.0, 39), to(380.0, -140.0, 1)],
    [],
    20.0,
  )
  expect map.bands.map(band => band.amount) == [60, 39, 1, 40, 100]
  expect map.bands.map(band => band.width.to_fixed(1)) == ["12.0", "7.8", "1.0", "8.0", "20.0"]
  expect map.bands.map(band => band.is_widened) == [false, false, true, false, false]
  expect map.bands[3].end == :fork(1, 2) and map.bands[4].end == :fork(0, 3)
}

test "no destinations give no bands" { expect layout(usual_origin, [], [], 20.0).bands.is_empty() }

test "the largest and smallest maps keep the rules" {
  unit = each(1e-49, 1e47)
  destinations = [to(900.0 * unit, 0.0, Int.max_value() - 1), to(800.0 * unit, 300.0 * unit, 1)]
  _ = sound_layout(Request { destinations, max_width: 20.0 * unit })
}

test "a destination right beside the origin keeps the rules" {
  destinations = [to(each(1e-300, 1e-9, 1.0), 0.0, 5), to(100.0, 10.0, 5)]
  _ = sound_layout(Request { destinations })
}

test "bands that are far wider than the map keep the rules" {
  destinations = [to(70.0, 0.0, 1), to(-50.0, 50.0, 1), to(0.0, -90.0, 1)]
  _ = sound_layout(Request {
    destinations,
    max_width: 5000.0,
    options: Options { min_width: 5000.0 },
  })
}

test "a map that's as far out as its widths allow keeps the rules" {
  var rng = random.new(each(0..4))
  (min_width, max_width) = each((1.0, 20.0), (20.0, 20.0), (1e-5, 60.0))
  edge = min_width * 1e9 - 400.0
  places = List.filled_by(10, _ => point(edge + 400.0 * rng.float(), edge + 400.0 * rng.float()))
  destinations = places[4..].map(at => to(at.x, at.y, rng.below(10).pow(rng.below(8))))
  obstacles = [Obstacle { outline: places[1..4] }]
  _ = sound_layout(Request {
    origin: places[0],
    destinations,
    obstacles,
    max_width,
    options: Options { min_width },
  })
}

test "a band isn't pinched where it doubles back from an obstacle's corner" {
  (origin, destinations) = (point(0.0, 25.0), [to(50.0, -150.0, 0), to(50.0, 100.0, 0)])
  obstacles = [polygon([(-50.0, -25.0), (0.0, 25.0), (25.0, 0.0)])]
  _ = sound_layout(Request {
    origin,
    destinations,
    obstacles,
    max_width: 1.0,
    options: Options { max_turn_degrees: 1.0 },
  })
}
