// The calls that are refused, and which `Problem` each gives.
import flowmap { Labeling, Obstacle, Options, layout, point }
import ./support/maps { polygon, to, usual, usual_origin }
import ./support/request { Request }

const one = [to(100.0, 0.0, 1)]

test "a coordinate that's out of range is refused" {
  bad = each(F64.nan(), F64.infinity(), -1e51)
  expect layout(point(0.0, bad), one, [], 10.0) fails :bad_origin
  expect layout(usual_origin, [to(1.0, 1.0, 1), to(bad, 0.0, 1)], [], 10.0) fails :bad_destination(
    1
  )
}

test "amounts that can't be drawn or added are refused" {
  expect layout(usual_origin, [to(1.0, 1.0, 1), to(2.0, 0.0, -1)], [], 10.0) fails :negative_amount(
    1
  )
  expect layout(
    usual_origin,
    [to(1.0, 1.0, Int.max_value()), to(2.0, 0.0, 1)],
    [],
    10.0,
  ) fails :total_too_large
}

test "a width that's out of range is refused" {
  bad = each(0.0, -1.0, F64.nan(), 1e51)
  expect layout(usual_origin, one, [], bad) fails :bad_max_width
  expect layout(usual_origin, one, [], 10.0, Options { min_width: bad }) fails :bad_min_width
}

test "a least width that's over the widest is refused" {
  expect layout(usual_origin, one, [], 10.0, Options { min_width: 10.5 }) fails :bad_min_width
}

test "a band that rounding would distort is refused" {
  expect layout(usual_origin, one, [], 1e6, Options { min_width: 1e-4 }) fails :too_thin
  expect layout(usual_origin, [to(1e-48, 0.0, 1)], [], 1e-50) fails :too_thin
  expect layout(usual_origin, [to(1e12, 0.0, 1)], [], 10.0) fails :too_thin
}

test "a least width of just a billionth of the widest is accepted" {
  expect layout(usual_origin, one, [], 2000.0, Options { min_width: 2e-6 }) succeeds
}

// The limit is read from text, as a caller would write it, so it shares no arithmetic with the
// code.
test "a billionth of any whole width or coordinate is the least width that's accepted" {
  length = each(1..=300)
  billionth = "{length}e-9".to_float() else panic("it's a number")
  (origin, max_width) = each(
    (usual_origin, F64(length)),
    (point(F64(length), 0.0), 0.5),
    (point(0.0, F64(-length)), 0.5),
  )
  expect layout(origin, [], [], max_width, Options { min_width: billionth }) succeeds

  just_under = F64.from_bits(billionth.bits() - 1)
  expect layout(origin, [], [], max_width, Options { min_width: just_under }) fails :too_thin
}

test "an angle that's out of range is refused" {
  options = Options { max_turn_degrees: each(0.0, 90.0, F64.nan()) }
  expect layout(usual_origin, one, [], 10.0, options) fails :bad_max_turn
}

test "an obstacle that's out of range, or has no size, is refused" {
  fine = Obstacle.circle(point(50.0, 50.0), 5.0)
  expect layout(
    usual_origin,
    one,
    [fine, Obstacle.circle(usual_origin, F64.nan())],
    10.0,
  ) fails :bad_obstacle(1)
  expect layout(
    usual_origin,
    one,
    [Obstacle.circle(usual_origin, 0.0)],
    10.0,
  ) fails :empty_obstacle(0)
  expect layout(usual_origin, one, [Obstacle { outline: [] }], 10.0) fails :empty_obstacle(0)
}

fn refusal(request: Request, labeling: Labeling) -> Text {
  _ = request.with_labels(labeling) catch e { return "{e}" }
  panic("it's refused")
}

test "a call with several things wrong is refused for the first" {
  var request = Request {
    destinations: [to(400.0, 0.0, -1), to(0.0, 0.0, 5)],
    obstacles: [polygon([(5.0, 5.0), (5.0, 5.0)])],
  }

  request.options.max_turn_degrees = 90.0
  labeling = Labeling { labels: [usual] }
  expect refusal(request, labeling) == "max_turn_degrees must be over 0 and under 90"

  request.options = Options {}
  expect refusal(request, labeling) == "destination 0 has a negative amount"

  request.destinations[0].amount = 1
  expect refusal(request, labeling) == "destination 1 is at the origin, so no arrow can lead to it"

  request.destinations[1].at = point(0.0, 400.0)
  expect refusal(request, labeling) == "obstacle 0 needs at least two different points"

  request.obstacles[0].outline[1] = point(50.0, 50.0)
  expect refusal(request, labeling) == "labels must have one entry for each destination"
  expect request.with_labels(Labeling { labels: [usual, usual] }) succeeds
}
