import ./plane { point }

fn place(numbers: (i8, i8)) -> Point { point(F64(numbers.0), F64(numbers.1)) }

test "the grid finds what trying every point does" (
  all: List<(i8, i8)>,
  wanted: (i8, i8),
  reach: u8,
) {
  var grid = Grid.new(F64(reach) + each(0.5, 30.0))
  for numbers in all { grid.add(place(numbers)) }
  expect grid.has_within(place(wanted), F64(reach))
    == all.any(numbers => distance(place(wanted), place(numbers)) <= F64(reach))
}
