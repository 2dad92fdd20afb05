// Two cells, one above the other. Their patterns are at 0 to 15, and their colors at 16 and 17.
fn small_unit() -> VideoUnit {
  VideoUnit.new(Machine.new(8, 16, blank_lines: 2, writes_per_line: 10))
}

fn Picture.line(self, y: Int) -> List<ColorIndex> { copy @pixels[y * @width..][..@width] }

test "a pattern chooses between its cell's ink and paper" {
  var unit = small_unit()
  during = unit.scan([
    Write { tick: 160, address: 9, value: 0b1100_0001 },
    Write { tick: 161, address: 17, value: 0x2f },
  ])

  expect during.pixels.all(index => index == 0)
  after = unit.scan([])
  expect after.line(7) == [0, 0, 0, 0, 0, 0, 0, 0] and after.line(8) == [2, 2, 2, 2, 2, 2, 2, 2]
  expect after.line(9) == [15, 15, 2, 2, 2, 2, 2, 15]
  expect after.colors(Palette.cga())[9 * 8 + 2] == 0x00aa00
}

test "a write under the beam tears its cell" {
  var unit = small_unit()
  early = unit.scan([Write { tick: 29, address: 16, value: 0x10 }])
  expect early.at(0, 2) == 0 and early.at(0, 3) == 1
  late = unit.scan([Write { tick: 30, address: 16, value: 0x20 }])
  expect late.at(0, 3) == 1 and late.at(0, 4) == 2
}

test "an impossible write is refused, and the others aren't made" {
  var unit = small_unit()
  good = Write { tick: 5, address: 17, value: 1 }
  expect unit.scan([good, good]) fails :out_of_order(1)
  expect unit.scan([good, Write { ..good, tick: 180 }]) fails :outside_frame(1)
  expect unit.scan([Write { ..good, tick: -1 }]) fails :outside_frame(0)
  expect unit.scan([good, Write { tick: 6, address: 18, value: 1 }]) fails :outside_memory(1)
  expect unit.memory.all(byte => byte == 0)
  expect unit.scan([Write { ..good, tick: 179 }]) succeeds
  expect unit.memory[17] == 1
}
