// A distant destination makes no difference to flows that are nowhere near it.
// test/time_distant.stet times such maps.
import flowmap { Options, layout }
import random
import ./support/maps { lattice, to, usual_origin }
import ./support/random_maps { roomy }

test "a grid has no overlaps, with one destination far off the other way" {
  expect layout(usual_origin, lattice(10, 10) + [to(-100_000.0, 0.0, 10)], [], 10.0).overlaps == []
}

test "distant destinations bring the near arrows no overlap, and a lone one doesn't move them" {
  var rng = random.new(each(0..8))
  near = roomy(edit rng)
  options = Options { full_amount: 2000 }
  alone = layout(usual_origin, near, [], 40.0, options)

  // They're on the other side of the origin, and may be ever farther apart.
  (count, growth) = each((1, 1.0), (12, 1.05), (6, 2.0))
  range = each(5000.0, 1e6)
  far = List.filled_by(count, i => to(-range * growth.powi(i), range * 0.02 * F64(i), 10))
  map = layout(usual_origin, near + far, [], 40.0, options)
  expect map.overlaps.all(overlap => overlap.at.x < -range / 2.0)

  // Several may get in each other's way, and then the whole map is tried another way.
  if count > 1 { return }
  for i in 0..near.size { expect map.bands[i].outline == alone.bands[i].outline }
}
