// What the turning angle does to a whole map, and that nothing but the arguments decides a map.
import flowmap { Destination, FlowMap, Options, layout }
import ./support/flow_rules { sound_layout }
import ./support/maps { to, usual_origin }
import ./support/measures { trunk_count }
import ./support/random_maps { cramped }
import ./support/request { Request }

fn at_bearing(degrees: F64) -> Destination {
  to(800.0 * degrees.to_radians().cos(), 800.0 * degrees.to_radians().sin(), 10)
}

fn turning(destinations: [Destination], max_turn_degrees: F64) -> FlowMap {
  map = sound_layout(Request {
    destinations,
    max_width: 10.0,
    options: Options { max_turn_degrees },
  })

  expect map.overlaps == []
  map
}

test "two branches join just if neither has to turn more than the angle" {
  degrees = each(10.0, 30.0, 45.0, 70.0)
  pair = [at_bearing(degrees), at_bearing(-degrees)]
  expect trunk_count(turning(pair, degrees - 1.0)) == 2
  expect trunk_count(turning(pair, degrees + 3.0)) == 1
}

test "a smaller angle gives more trunks" {
  ring = List.filled_by(24, i => at_bearing(15.0 * F64(i)))
  counts = [5.0, 20.0, 45.0, 85.0].map(degrees => trunk_count(turning(ring, degrees)))
  expect counts[0] == 24 and counts[0] > counts[1] > counts[2] > counts[3]
}

test "the default angle is 45 degrees" {
  degrees = each(44.0, 46.0)
  map = layout(usual_origin, [at_bearing(degrees), at_bearing(-degrees)], [], 10.0)
  expect trunk_count(map) == if degrees < 45.0 { 1 } else { 2 }
}

test "the same input gives the same map, whatever was laid out in between" {
  seed = each(0..30)
  first = cramped(seed).layout()
  _ = cramped(seed + 1).layout()
  expect cramped(seed).layout() == first
}
