import ./plane { point }

const east = point(1.0, 0.0)
const shortest = 1e-4

test "a straight curve takes one step" {
  knots = [Knot { at: point(0.0, 0.0), heading: east }, Knot { at: point(9.0, 0.0), heading: east }]
  expect flatten(knots, shortest) == knots
}

test "a bend keeps its ends, and turns a little at each step" {
  from = Knot { at: point(0.0, 0.0), heading: east }
  to = Knot { at: point(50.0, 30.0), heading: point(0.0, 1.0) }
  steps = flatten([from, to], shortest)
  expect steps.first() == from and steps.last() == to
  for i in 1..steps.size {
    expect 0.0 < turn_between(steps[i - 1].heading, steps[i].heading) <= max_step_turn + 1e-9
  }
}

test "a curve that doubles back still has a heading everywhere" {
  from = Knot { at: point(0.0, 0.0), heading: east }
  to = Knot { at: point(each(-9.0, 0.0), 0.0), heading: east * each(1.0, -1.0) }
  expect flatten([from, to], shortest).all(step => step.heading.length().is_near(1.0, 1e-9))
}

test "a hairpin turns a little at each step too, apart from the shortest" {
  from = Knot { at: point(0.0, 0.0), heading: east }
  to = Knot { at: point(-100.0, each(20.0, 5.0, 2.0)), heading: east }
  steps = flatten([from, to], shortest)
  for i in 1..steps.size {
    if distance(steps[i - 1].at, steps[i].at) <= shortest { continue }
    expect turn_between(steps[i - 1].heading, steps[i].heading).abs() <= max_step_turn + 1e-6
  }
}

test "a cusp takes few steps, however long its curve is" {
  from = Knot { at: point(0.0, 0.0), heading: east }
  to = Knot { at: point(each(-1e-3, -1.0, -1e9), 0.0), heading: east }
  expect flatten([from, to], shortest).size < 100
}
