test "a map that's planned for wider bands keeps their proportions" {
  wider = wider_scale(Scale.new(50, 0.1, 2.0, full_amount: 100), 20.0)
  expect wider?.true_width(50) == 10.0
}
