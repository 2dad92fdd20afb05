import ./tests/support/model

test "the tables give each color's distance" (colors: [Color; 16], color: Color) {
  distances = Tables.new(Palette.new(colors)).distances(color)
  for index, other in colors { expect distances[index] == model.distance(color, other) }
}

test "only the same color is at no distance" {
  tables = Tables.new(Palette.new([0x808080, 0]))
  expect tables.distances(0x808080)[0] == 0
  expect tables.distances(each(0x818080, 0x808081))[0] == 1 and tables.distances(0x807f80)[0] == 2
  expect tables.distances(0xffffff)[1] == 1020
}

test "two cells differ by the sum of their pixels' distances" (
  colors: [Color; 16],
  a: Cell,
  b: Cell,
) {
  var total = 0, others = model.looks(b)
  for at, index in model.looks(a) { total += model.distance(colors[index], colors[others[at]]) }
  expect Tables.new(Palette.new(colors)).difference(a, b) == total
}
