test "the total gets the widest width, and its parts get their shares" {
  scale = Scale.new(200, 1.0, 20.0)
  expect scale.drawn_width(200) == 20.0 and scale.drawn_width(50) == 5.0
}

test "only what would be thinner than the least width is widened" {
  scale = Scale.new(16, 2.0, 16.0)
  expect not scale.needs_widening(2)
  expect scale.needs_widening(1) and scale.drawn_width(1) == 2.0 and scale.true_width(1) == 1.0
}

test "a total of nothing is still visible" {
  scale = Scale.new(0, 1.0, 20.0)
  expect scale.needs_widening(0) and scale.drawn_width(0) == 1.0
}

test "a full amount gets the widest width, whatever the total" {
  total = each(0, 50, 200, 900)
  scale = Scale.new(total, 1.0, 20.0, full_amount: 200)
  expect scale.drawn_width(200) == 20.0 and scale.drawn_width(50) == 5.0 and scale.total == total
  expect scale.needs_widening(9) and not scale.needs_widening(10)
}
