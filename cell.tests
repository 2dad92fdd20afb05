test "a cell costs a byte for each line that differs, and one for its colors" {
  before = Cell { pattern: 0x1100_0000_0000_0022, ink: 1, paper: 2 }
  expect before.pattern_byte(0) == 0x11 and before.pattern_byte(7) == 0x22
  expect before.colors_byte() == 0x21
  expect before.cost_from(before) == 0
  expect Cell { ..before, ink: 3, paper: 4 }.cost_from(before) == 1
  expect Cell { ..before, pattern: 0x1100_8000_0100_0022 }.cost_from(before) == 2
  expect before.inverted().cost_from(before) == 9
}
